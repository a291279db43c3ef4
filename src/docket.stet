// The intakes. The table is private, so each way to an intake says who is asking. A lawyer sees all
// of her team's intakes, so nothing about matches or reviews may be stored here.
import server/saved_state { Tx }
import server/store
import ./access { Lawyer, Post, Team, Viewer }
import ./interview { Interview }
import ./register { Title }

pub data Intake {
  title: Title,
  team: Team,
  opened_by: Text,
  opened_at: Moment,
  interview: Interview,
}

pub type Status = interviewing | awaiting_decision

pub fn Intake.status(self) -> Status {
  if @interview.is_complete() { :awaiting_decision } else { :interviewing }
}

// By team, status and age. An empty team or status lists them all.
data IntakeIndexes { lists: store.Index<(Text, Text, Moment)> }

IntakeIndexes is store.Indexes<Text, Intake> {
  fn add_keys(edit self, _id: Text, intake: Intake) {
    for status in ["", intake.status().name] {
      @lists.add(("", status, intake.opened_at))
      @lists.add((intake.team, status, intake.opened_at))
    }
  }
}

pub type Docket {
  intakes: store.Table<Text, Intake, store.InMemory, IntakeIndexes> = store.Table(),
}

pub Docket is store.Tables

pub fn Docket.new() -> Docket { Docket {} }

pub fn Docket.get(self, viewer: Viewer, id: Str) -> Intake? {
  claim if result is some(intake) and viewer.team is some(team) { intake.team == team }

  intake = try @intakes.get(id)
  if viewer.may_see(intake.team) { intake } else { none }
}

// The oldest come first.
pub fn Docket.page(
  self,
  viewer: Viewer,
  status: Status?,
  from: Str,
  limit: Int,
) -> store.Page<(Text, Intake)> {
  list: (Text, Text) = (viewer.team else "", status?.name else "")
  @intakes.all_by(it => it.lists).under(list).page(from, limit, (id, intake) => (id, intake))
}

pub fn Docket.put(edit self, _lawyer: Lawyer, id: Str, take intake: Intake) {
  @intakes.put(id, intake)
}

// `post` is that of whoever makes the change.
pub fn Docket.guard_rules(self, before: Docket, edit tx: Tx, post: Post?) {
  by_team = @intakes.all_changes(before.intakes, (_, earlier, later) => {
    later is some(intake)
      and post is some(:lawyer(team))
      and intake.team == team
      and (earlier is not some(was) or was.team == team)
  })

  tx.guard_rule("only its team's lawyers change an intake, and nobody removes one", by_team)
}
