// The intakes. The table is private, so each way to an intake says who is asking. A lawyer sees all
// of her team's intakes, so nothing about matches or reviews may be stored here.
import server/store
import ./access { Lawyer, Officer, Post, Team, Viewer }
import ./answers { NamedParty }
import ./interview { Interview }
import ./names
import ./prospects { Facts, Prospect }
import ./register { Title }

pub data Intake {
  title: Title,
  team: Team,
  opened_by: Text,
  opened_at: Moment,
  interview: Interview,
  decision: Decision? = none,
  // The id of the team's earlier intake whose answers this one opened with.
  reused_from: Text? = none,
}

pub type Outcome = cleared | declined
pub type Message = Text where it.char_count() <= 2_000

// `message` is all that the officer chooses to tell the lawyer.
pub data Decision {
  outcome: Outcome,
  message: Message,
  officer: Text,
  at: Moment,
  // As it was then, so that the intake's matches keep their ids. It's 0 if there was none yet.
  likeness_version: Int = 0,
  // Whether a declined intake still counts against others. A clearance ignores it.
  keep_prospect: Bool = true,
}

pub type Status = interviewing | awaiting_decision | cleared | declined

// An intake with no matches waits for an officer too, or the wait would give the others away.
pub fn Intake.status(self) -> Status {
  match @decision?.outcome {
    some(:cleared) => :cleared
    some(:declined) => :declined
    none => if @interview.is_complete() { :awaiting_decision } else { :interviewing }
  }
}

spec fn names_client(parties: [NamedParty], identity: Text) -> Bool {
  any party in parties {
    party.side is :client and names.identity(party.name) == identity
  }
}

spec fn Intake.was_cleared_for(self, team: Text, identity: Text) -> Bool {
  @team == team
    and @decision?.outcome is some(:cleared)
    and names_client(@interview.parties, identity)
}

data IntakeIndexes {
  // By team, status and age. An empty team or status lists them all.
  lists: store.Index<(Text, Text, Moment)>,
  // The cleared ones, by team and by the identity of each named client.
  clients: store.Index<(Text, Text)>,
}

IntakeIndexes is store.Indexes<Text, Intake> {
  fn add_keys(edit self, _id: Text, intake: Intake) {
    claim every key: (Text, Text) {
      @clients.has(key) == ((old @clients).has(key) or intake.was_cleared_for(key.0, key.1))
    }

    for status in ["", intake.status().name] {
      @lists.add(("", status, intake.opened_at))
      @lists.add((intake.team, status, intake.opened_at))
    }

    if intake.decision?.outcome is not some(:cleared) { return }
    for done, party in intake.interview.parties {
      invariant every key: (Text, Text) {
        @clients.has(key)
          == ((old @clients).has(key)
            or (key.0 == intake.team and names_client(intake.interview.parties[..done], key.1)))
      }

      if party.side is :client { @clients.add((intake.team, names.identity(party.name))) }
    }
  }
}

pub type Docket {
  intakes: store.Table<Text, Intake, store.InMemory, IntakeIndexes> = store.Table(),
}

pub Docket is store.Tables

pub fn Docket.new() -> Docket { Docket {} }

pub spec fn Docket.row(self, id: Text) -> Intake? { @intakes.contents().get(id) }

pub fn Docket.get(self, viewer: Viewer, id: Str) -> Intake? {
  claim if result is some(intake) and viewer.team is some(team) { intake.team == team }

  intake = try @intakes.get(id)
  if viewer.may_see(intake.team) { intake } else { none }
}

// The oldest come first.
pub fn Docket.page(
  self,
  viewer: Viewer,
  status: Status?,
  from: Str,
  limit: Int,
) -> store.Page<(Text, Intake)> {
  claim if viewer.team is some(team) {
    every (id, intake) in result.items { intake.team == team and identical(@row(id), some(intake)) }
  }

  list: (Text, Text) = (viewer.team else "", status?.name else "")
  @intakes.all_by(it => it.lists).under(list).page(from, limit, (id, intake) => {
    if viewer.may_see(intake.team) { some((id, intake)) } else { none }
  })
}

// The id of the intake that her team last had cleared for this client. Another team's never counts,
// since even its id would tell her whom that team acts for.
pub fn Docket.last_cleared(self, lawyer: Lawyer, client: Str) -> Text? {
  claim if result is some(id) {
    @row(id) is some(found) and found.was_cleared_for(lawyer.team, names.identity(client))
  }

  // No such intake is missed, and none cleared later, or at the same time with a greater id.
  claim every other_id: Text {
    if @row(other_id) is some(other)
        and other.was_cleared_for(lawyer.team, names.identity(client)) {
      result is some(id)
        and @row(id)?.decision is some(last)
        and other.decision is some(decision)
        and (decision.at < last.at or (decision.at == last.at and other_id <= id))
    }
  }

  ids = @intakes.all_with_key(it => it.clients, (lawyer.team, names.identity(client))).keys()
  ids.max_by(id => (@cleared_at(id), id[..]))
}

fn Docket.cleared_at(self, id: Str) -> Moment {
  at = @intakes.read(id, intake => intake.decision?.at) else panic("the id came from the index")
  at else panic("only cleared intakes are in the index")
}

pub fn Docket.ids(self, _officer: Officer) -> List<Text> {
  claim every id: Text { result.has(id) == (@row(id) is not none) }

  @intakes.all().keys()
}

pub spec fn Docket.prospect_at(self, id: Text) -> Prospect? { prospects.of(try @row(id)) }

pub fn Docket.prospect(self, _officer: Officer, id: Str) -> Prospect? {
  claim result == @prospect_at(id)

  try @intakes.read(id, intake => prospects.of(intake))
}

// The intakes that are another prospect than they were, or have begun or ceased to be one.
pub fn Docket.prospects_changed_since(self, officer: Officer, earlier: Docket) -> Set<Text> {
  claim every id: Text {
    result.has(id) == (@prospect_at(id) != earlier.prospect_at(id))
  }

  ids = @ids(officer) + earlier.ids(officer).filter(id => not @intakes.has(id))
  Set.of(ids.filter(id => {
    not @has_same_facts(earlier, id) and @prospect(officer, id) != earlier.prospect(officer, id)
  }))
}

fn Docket.has_same_facts(self, other: Docket, id: Str) -> Bool {
  claim if result {
    @row(id) is some(ours)
      and other.row(id) is some(theirs)
      and identical(Facts(ours), Facts(theirs))
  }

  @intakes.read(id, ours => {
    other.intakes.read(id, theirs => Facts(ours) == Facts(theirs)) == true
  }) == true
}

pub fn Docket.add(edit self, _lawyer: Lawyer, new_id: Str, take intake: Intake) {
  @intakes.insert(new_id, intake)
}

pub fn Docket.put(edit self, _lawyer: Lawyer, id: Str, take intake: Intake) {
  @intakes.put(id, intake)
}

pub fn Docket.decide(edit self, _officer: Officer, id: Str, decision: Decision) {
  if not @intakes.update(id, intake => { intake.decision = decision }) { panic("no such intake") }
}

pub inline fn Docket.keeps_decisions_of(self, before: Docket) -> Bool {
  @intakes.all_old_rows(before.intakes, intake => intake.decision is none)
}

// `post` is that of whoever makes the change.
pub inline fn Docket.may_follow(self, before: Docket, post: Post?) -> Bool {
  @intakes.all_changes(before.intakes, (_, earlier, later) => {
    intake = later else return false
    match post {
      some(:lawyer(team)) =>
        intake.team == team and (earlier?.team else team) == team and intake.decision is none
      some(:officer) => earlier == Intake { ..intake, decision: none }
      none => false
    }
  })
}

pub inline fn Docket.clears_only_finished_since(self, before: Docket) -> Bool {
  @intakes.all_changes(before.intakes, (_, _, later) => {
    intake = later else return true
    intake.decision?.outcome is not some(:cleared) or intake.interview.is_complete()
  })
}
