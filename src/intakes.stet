// The lawyer's routes. Nothing here reads a matter or a review.
import json { Json }
import settings
import server/http { Request, Response, SignedIn }
import server/verbs { Verbs }
import ./answers { Answer, NamedParty, Refusal }
import ./docket { Intake, Status }
import ./fraction { Fraction }
import ./ids
import ./intake_views
import ./interview { Answers, Interview }
import ./names
import ./paging { Page, PageSize }
import ./register { Title }
import ./reuse
import ./state { database, State }
import ./access

// The smallest significant stake for new intakes, which main provides.
pub data Threshold { stake: Fraction }

pub fn add_routes(edit router: http.Router<Text>) {
  router.read("GET /intakes", list)
  router.read("GET /intakes/:id", show)

  // These redraw the map, which has a budget of its own (ownership.stet).
  router.with(http.Options { cpu: 2s }, group => {
    group.write("PUT /intakes/:id/parties", set_parties)
    group.write("POST /intakes/:id/answers", answer)
  })

  // Reusing answers redraws it for each link of the longest chain. That's a read, so writers don't
  // wait for it.
  router.with(http.Options { cpu: 60s, time_limit: 60s }, group => {
    group.write("POST /intakes", open)
  })
}

// Each handler hands its work to a function of the State, which privacy.stet has a proof about.

pub data Wanted is http.Query { status: Status?, from: Text = "", limit: PageSize = 50 }

fn list(caller: SignedIn<Text>, request: Request, wanted: Wanted) -> Response {
  database.read(request, state => reply_to_list(state, caller.id, wanted))
}

pub fn reply_to_list(state: State, user_id: Str, wanted: Wanted) -> Response {
  page = state.docket.page(access.viewer(state, user_id), wanted.status, wanted.from, wanted.limit)
  items = page.items.map(((id, intake)) => intake_views.summary(id, intake))
  http.json_of(200, Page { items, next: page.next })
}

fn show(caller: SignedIn<Text>, request: Request, id: Str) -> Response {
  database.read(request, state => reply_to_show(state, caller.id, id))
}

pub fn reply_to_show(state: State, user_id: Str, id: Str) -> Response {
  http.json_of(200, intake_views.whole(id, access.intake(state, user_id, id)))
}

pub data NewIntake is Json { title: Title, parties: List<NamedParty>, reuse_answers: Bool = false }

fn open(caller: SignedIn<Text>, request: Request, new: NewIntake) -> Response {
  threshold = settings.Given<Threshold>.get().stake
  ahead = if new.reuse_answers {
    database.read(request, state => reused_for(state, caller.id, threshold, new))
  } else {
    none
  }

  database.write(request, caller, (state, tx) => {
    reply_to_open(edit state, tx.user_id, ids.new(), tx.now, threshold, new, ahead)
  })
}

// The answers that a new intake opens with, and the earlier intake that they're from.
pub data Reused { from: Text, answers: Answers }

pub fn earlier_intake(state: State, user_id: Str, new: NewIntake) -> Text? {
  if not new.reuse_answers { return none }
  client = try new.parties.first_where(party => party.side is :client)
  state.docket.last_cleared(access.lawyer(state, user_id), client.name)
}

pub fn reused_for(state: State, user_id: Str, threshold: Fraction, new: NewIntake) -> Reused? {
  from = try earlier_intake(state, user_id, new)
  earlier = access.intake(state, user_id, from).interview
  Reused { from, answers: reuse.answers_for(new.parties, threshold, earlier.answers) }
}

// `ahead` is what `reused_for` gave before this change began.
pub fn reply_to_open(
  edit state: State,
  user_id: Str,
  id: Str,
  now: Moment,
  threshold: Fraction,
  new: NewIntake,
  ahead: Reused? = none,
) -> Response {
  claim if succeeds and result.status == 201 {
    state.docket.row(id)?.interview is some(saved)
      and saved.parties == new.parties
      and saved.threshold == threshold
      and saved.is_mapped()
  }

  // Whatever was found ahead, the earlier intake is one that her present team had cleared.
  claim if succeeds and result.status == 201 and state.docket.row(id)?.reused_from is some(from) {
    new.reuse_answers
      and state.posts.row(user_id) is some(:lawyer(team))
      and state.docket.row(from) is some(earlier)
      and earlier.team == team
      and earlier.decision?.outcome is some(:cleared)
  }

  // No other intake changes, no verdict is carried over, and a refusal opens nothing.
  claim identical(state.reviews, old state.reviews)
  claim every other: Text {
    if other != id or fails or result.status != 201 {
      identical(state.docket.row(other), (old state).docket.row(other))
    }
  }

  lawyer = access.lawyer(state, user_id)

  // A cleared intake never changes. But another may have cleared since, or she may have moved.
  is_current = ahead?.from == earlier_intake(state, user_id, new)
  reused = if is_current { ahead } else { reused_for(state, user_id, threshold, new) }
  answers = reused?.answers else Map()
  interview = Interview(new.parties, threshold, answers) catch refusal { return refuse(refusal) }
  intake = Intake {
    title: new.title,
    team: lawyer.team,
    opened_by: user_id,
    opened_at: now,
    interview,
    reused_from: reused?.from,
  }

  state.docket.add(lawyer, id, intake)
  http.json_of(201, intake_views.progress(id, intake))
}

pub type Revision = parties(List<NamedParty>) | answer(Answer)

data Parties is Json { parties: List<NamedParty> }

fn set_parties(caller: SignedIn<Text>, request: Request, id: Str, given: Parties) -> Response {
  database.write(request, caller, (state, tx) => {
    reply_to_revise(edit state, tx.user_id, id, :parties(given.parties))
  })
}

fn answer(caller: SignedIn<Text>, request: Request, id: Str, given: Answer) -> Response {
  database.write(request, caller, (state, tx) => {
    reply_to_revise(edit state, tx.user_id, id, :answer(given))
  })
}

pub fn reply_to_revise(edit state: State, user_id: Str, id: Str, revision: Revision) -> Response {
  claim if succeeds and result.status == 200 {
    state.docket.row(id) is some(saved) and has_taken(saved.interview, revision)
  }

  lawyer = access.lawyer(state, user_id)
  var intake = access.undecided_intake(state, user_id, id)
  intake.interview = revised(intake.interview, revision) catch refusal { return refuse(refusal) }
  state.docket.put(lawyer, id, intake)
  http.json_of(200, intake_views.progress(id, intake))
}

spec fn has_taken(interview: Interview, revision: Revision) -> Bool {
  opaque

  interview.is_mapped() and match revision {
    :parties(parties) => interview.parties == parties
    :answer(given) =>
      interview.answers.get((names.identity(given.about()), given.topic())) == some(given)
  }
}

fn revised(interview: Interview, revision: Revision) -> Interview {
  claim if succeeds { has_taken(result, revision) }

  match revision {
    :parties(parties) => interview.with_parties(parties)
    :answer(given) => interview.with_answer(given)
  }
}

// It looks like the library's errors. It isn't one, because those are logged and this has names.
data RefusalView is Json { error: Text, message: Text }

fn refuse(refusal: Refusal) -> Response {
  (status, code, message): (u16, Text, Text) = match refusal {
    :no_client => (400, "no_client", "at least one party has to be a client")
    :named_twice(name) => (400, "named_twice", "{name} is in the list twice")
    :not_asked => (409, "not_asked", "the interview hasn't asked that")
    :over_owned(name) => (409, "over_owned", "the shares in {name} would add up to more than 100%")
    :contradiction(owner, company) =>
      (409, "contradiction", "another answer gives {owner} a different share of {company}")
    :too_large => (422, "too_large", "the intake would have too many names or stakes")
    :too_tangled => (422, "too_tangled", "the exact stakes would take too long to work out")
  }

  http.json(status, json.encode(RefusalView { error: code, message }))
}
