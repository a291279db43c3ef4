// The lawyer's routes. Nothing here reads a matter or a review.
import json { Json }
import settings
import server/http { Created, Reply, Request, Response, SignedIn }
import server/verbs { Verbs }
import ./answers { Answer, NamedParty, Refusal }
import ./docket { Intake, Status }
import ./fraction { Fraction }
import ./ids
import ./intake_views { IntakeSummary, IntakeView }
import ./interview { Interview }
import ./paging { Page, PageSize }
import ./register { Title }
import ./state { database, State }
import ./access

// The smallest significant stake for new intakes, which main provides.
pub data Threshold { stake: Fraction }

pub fn add_routes(edit router: http.Router<Text>) {
  router.read("GET /intakes", list)
  router.read("GET /intakes/:id", show)

  // These redraw the map, which has a budget of its own (ownership.stet).
  router.with(http.Options { cpu: 2s }, group => {
    group.write("POST /intakes", open)
    group.write("PUT /intakes/:id/parties", set_parties)
    group.write("POST /intakes/:id/answers", answer)
  })
}

data Wanted is http.Query { status: Status?, from: Text = "", limit: PageSize = 50 }

fn list(caller: SignedIn<Text>, request: Request, wanted: Wanted) -> Page<IntakeSummary> {
  database.read(request, state => {
    viewer = access.viewer(state, caller.id)
    page = state.docket.page(viewer, wanted.status, wanted.from, wanted.limit)
    Page {
      items: page.items.map(((id, intake)) => intake_views.summary(id, intake)),
      next: page.next,
    }
  })
}

fn show(caller: SignedIn<Text>, request: Request, id: Str) -> IntakeView {
  database.read(request, state => { intake_views.whole(id, access.intake(state, caller.id, id)) })
}

data NewIntake is Json { title: Title, parties: List<NamedParty> }

fn open(caller: SignedIn<Text>, request: Request, new: NewIntake) -> Response {
  threshold = settings.Given<Threshold>.get().stake
  database.write(request, caller, (state, tx) => {
    lawyer = access.lawyer(state, tx.user_id)
    interview = Interview(new.parties, threshold) catch refusal { return refuse(refusal) }
    intake = Intake {
      title: new.title,
      team: lawyer.team,
      opened_by: tx.user_id,
      opened_at: tx.now,
      interview,
    }

    id = ids.new()
    state.docket.put(lawyer, id, intake)
    Created(intake_views.progress(id, intake)).respond()
  })
}

data Parties is Json { parties: List<NamedParty> }

fn set_parties(caller: SignedIn<Text>, request: Request, id: Str, given: Parties) -> Response {
  database.write(request, caller, (state, tx) => {
    revise(edit state, tx.user_id, id, interview => interview.with_parties(given.parties))
  })
}

fn answer(caller: SignedIn<Text>, request: Request, id: Str, given: Answer) -> Response {
  database.write(request, caller, (state, tx) => {
    revise(edit state, tx.user_id, id, interview => interview.with_answer(given))
  })
}

fn revise(
  edit state: State,
  user_id: Str,
  id: Str,
  step: fn(Interview) -> Interview fails Refusal,
) -> Response {
  lawyer = access.lawyer(state, user_id)
  var intake = access.undecided_intake(state, user_id, id)
  intake.interview = step(intake.interview) catch refusal { return refuse(refusal) }
  state.docket.put(lawyer, id, intake)
  http.json_of(200, intake_views.progress(id, intake))
}

// It looks like the library's errors. It isn't one, because those are logged and this has names.
data RefusalView is Json { error: Text, message: Text }

fn refuse(refusal: Refusal) -> Response {
  (status, code, message): (u16, Text, Text) = match refusal {
    :no_client => (400, "no_client", "at least one party has to be a client")
    :named_twice(name) => (400, "named_twice", "{name} is in the list twice")
    :not_asked => (409, "not_asked", "the interview hasn't asked that")
    :over_owned(name) => (409, "over_owned", "the shares in {name} would add up to more than 100%")
    :contradiction(owner, company) =>
      (409, "contradiction", "another answer gives {owner} a different share of {company}")
    :too_large => (422, "too_large", "the intake would have too many names or stakes")
    :too_tangled => (422, "too_tangled", "the exact stakes would take too long to work out")
  }

  http.json(status, json.encode(RefusalView { error: code, message }))
}
