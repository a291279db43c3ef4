// The firm's matters. The table is private, so each way to a matter says who is asking.
import json { Json }
import server/store
import ./access { Officer, Team, Viewer }
import ./names { Name }

pub type Title = Text where 1 <= it.char_count() <= 200

pub type Role = client | client_affiliate | opponent | opponent_affiliate | other

pub data Party { name: Name, role: Role, former_names: List<Name> = [] }
pub Party is Json

// `revision` starts at 1, and goes up with each edit.
pub data Matter { title: Title, team: Team, parties: List<Party>, revision: Int = 1 }

data MatterIndexes { team: store.Index<Text> }

MatterIndexes is store.Indexes<Text, Matter> {
  fn add_keys(edit self, _id: Text, matter: Matter) { @team.add(matter.team) }
}

pub type Register {
  matters: store.Table<Text, Matter, store.InMemory, MatterIndexes> = store.Table(),
  // This goes up whenever a matter is added or changed.
  pub readonly version: Int = 0,
}

pub Register is store.Tables

pub fn Register.new() -> Register { Register {} }

pub spec fn Register.row(self, id: Text) -> Matter? { @matters.contents().get(id) }

pub fn Register.get(self, viewer: Viewer, id: Str) -> Matter? {
  claim if result is some(matter) and viewer.team is some(team) { matter.team == team }

  matter = try @matters.get(id)
  if viewer.may_see(matter.team) { matter } else { none }
}

// A lawyer's pages come from her team's index, so that their cursors say nothing of other teams.
pub fn Register.page(self, viewer: Viewer, from: Str, limit: Int) -> store.Page<(Text, Matter)> {
  claim if viewer.team is some(team) {
    every (id, matter) in result.items { matter.team == team and @row(id) == some(matter) }
  }

  if viewer.team is some(team) {
    @matters.all_with_key(it => it.team, team).page(from, limit, (id, matter) => (id, matter))
  } else {
    @matters.all().page(from, limit, (id, matter) => (id, matter))
  }
}

pub fn Register.ids(self, _officer: Officer) -> List<Text> {
  claim every id: Text {
    if @row(id) is not none { result.has(id) }
  }

  @matters.all().keys()
}

pub fn Register.listed(self, _officer: Officer, id: Str) -> Matter {
  claim @row(id) == some(result)

  @matters.get(id) else panic("the id came from this register")
}

// The versions alone would tell, but a proof can't know that two registers share a history.
pub fn Register.is_same_as(self, other: Register) -> Bool {
  claim result == (@version == other.version and every id: Text { @row(id) == other.row(id) })

  @version == other.version and @is_within(other) and other.is_within(self)
}

fn Register.is_within(self, other: Register) -> Bool {
  claim result == every id: Text { @row(id) is none or @row(id) == other.row(id) }

  for row in @matters.all() {
    if other.matters.read(row.key(), matter => matter == row.value()) != true { return false }
  }

  true
}

pub fn Register.add(edit self, _officer: Officer, new_id: Str, take matter: Matter) {
  @matters.insert(new_id, matter)
  @version += 1
}

pub fn Register.put(edit self, _officer: Officer, id: Str, take matter: Matter) {
  @matters.put(id, matter)
  @version += 1
}

pub inline fn Register.may_follow(self, before: Register, is_by_officer: Bool) -> Bool {
  @matters.all_changes(before.matters, (_, _, new) => is_by_officer and new is not none)
}

pub inline fn Register.counts_amendments_since(self, before: Register) -> Bool {
  @matters.all_changes(before.matters, (_, earlier, later) => match (earlier, later) {
    (some(was), some(amended)) => amended.revision > was.revision
    else => true
  })
}

pub inline fn Register.counts_changes_since(self, before: Register) -> Bool {
  @matters.all_changes(before.matters, (_, _, _) => @version > before.version)
}
