// Officers' verdicts on matches. The table is private, and only an officer can get at it.
import server/store
import ./access { Officer }
import ./prospects { Source }

pub type Verdict = no_conflict | waived | conflict
pub type Note = Text where 1 <= it.char_count() <= 2_000

// It names the entity and the matter, so that it still makes sense once its match has gone.
pub data Review {
  entity: Text,
  // The match's `case_id`, which is an intake's id unless `source` is a matter.
  matter_id: Text,
  verdict: Verdict,
  note: Note,
  officer: Text,
  at: Moment,
  // A bare withdrawal ends a conflict whose match had changed or gone, and says nothing of that
  // match.
  only_withdraws: Bool = false,
  source: Source = :matter,
}

// The conflicts by intake, whether they stand or not.
data ReviewIndexes { conflicts: store.Index<Text> }

ReviewIndexes is store.Indexes<(Text, Text, Int), Review> {
  fn add_keys(edit self, key: (Text, Text, Int), review: Review) {
    if review.verdict is :conflict { @conflicts.add(key.0) }
  }
}

// By intake, match and turn. A match's turns count from 0.
pub type Reviews {
  rows: store.Table<(Text, Text, Int), Review, store.InMemory, ReviewIndexes> = store.Table(),
}

pub Reviews is store.Tables { rows as store.key_version(2, by: first_turn) }

// A match used to have only one review.
fn first_turn(key: (Text, Text)) -> (Text, Text, Int)? { (key.0, key.1, 0) }

pub fn Reviews.new() -> Reviews { Reviews {} }

fn Reviews.turns(self, intake_id: Str, match_id: Str) -> Int {
  @rows.count_under((intake_id, match_id))
}

pub spec fn Reviews.latest(self, intake_id: Text, match_id: Text) -> Review? {
  @rows.contents().get((intake_id, match_id, @rows.count_in(:under((intake_id, match_id))) - 1))
}

// Whether a conflict stands under this id, whatever has become of its match.
pub spec fn Reviews.stands(self, intake_id: Text, match_id: Text) -> Bool {
  @latest(intake_id, match_id)?.verdict is some(:conflict)
}

fn Reviews.last_turn(self, intake_id: Str, match_id: Str) -> Review? {
  @rows.get((intake_id, match_id, @turns(intake_id, match_id) - 1))
}

// The review that counts for the match with this id. A bare withdrawal leaves it unreviewed.
pub fn Reviews.latest_unless_bare_withdrawal(
  self,
  _officer: Officer,
  intake_id: Str,
  match_id: Str,
) -> Review? {
  claim if result is some(review) { @latest(intake_id, match_id) == some(review) }
  claim (result is not none) == (@latest(intake_id, match_id)?.only_withdraws == some(false))

  review = try @last_turn(intake_id, match_id)
  if review.only_withdraws { none } else { review }
}

pub fn Reviews.standing_conflict(
  self,
  _officer: Officer,
  intake_id: Str,
  match_id: Str,
) -> Review? {
  claim (result is not none) == @stands(intake_id, match_id)

  review = try @last_turn(intake_id, match_id)
  if review.verdict is :conflict { review } else { none }
}

pub fn Reviews.count_standing(self, _officer: Officer, intake_id: Str) -> Int {
  claim (result == 0) == every match_id: Text { not @stands(intake_id, match_id) }

  conflicts = @rows.all_with_key(it => it.conflicts, intake_id).keys()
  prove every key in conflicts {
    key.0 == intake_id and @rows.contents().get(key)?.verdict is some(:conflict)
  }

  prove every key in conflicts {
    if @is_latest(key) { @stands(intake_id, key.1) }
  }

  conflicts.count(key => @is_latest(key))
}

fn Reviews.is_latest(self, key: (Text, Text, Int)) -> Bool {
  (intake_id, match_id, turn) = key
  turn == @turns(intake_id, match_id) - 1
}

pub data Entry { match_id: Text, review: Review, is_standing: Bool }

pub fn Reviews.page(
  self,
  _officer: Officer,
  intake_id: Str,
  only_standing: Bool,
  from: Str,
  limit: Int,
) -> store.Page<Entry> {
  @rows.all().under(intake_id).page(from, limit, (key, review) => {
    is_standing = review.verdict is :conflict and @is_latest(key)
    if only_standing and not is_standing { return none }
    some(Entry { match_id: key.1, review, is_standing })
  })
}

pub fn Reviews.add(
  edit self,
  _officer: Officer,
  intake_id: Str,
  match_id: Str,
  take review: Review,
) {
  claim every intake: Text {
    every found: Text {
      @latest(intake, found)
        == if intake == intake_id and found == match_id {
          some(review)
        } else {
          (old self).latest(intake, found)
        }
    }
  }

  @rows.insert((intake_id, match_id, @turns(intake_id, match_id)), review)
}

// `given` goes by match id.
pub fn Reviews.add_all(edit self, officer: Officer, intake_id: Str, given: Map<Text, Review>) {
  claim every intake: Text {
    every found: Text {
      @latest(intake, found)
        == if intake == intake_id and given.has(found) {
          given.get(found)
        } else {
          (old self).latest(intake, found)
        }
    }
  }

  for match_id, review in given {
    invariant every intake: Text {
      every found: Text {
        @latest(intake, found)
          == if intake == intake_id and given.has(found) and not _rest.has(found) {
            given.get(found)
          } else {
            (old self).latest(intake, found)
          }
      }
    }

    @add(officer, intake_id, match_id, review)
  }
}

pub inline fn Reviews.may_follow(self, before: Reviews, user_id: Str, is_officer: Bool) -> Bool {
  @rows.all_changes(before.rows, (_, earlier, later) => {
    is_officer and earlier is none and later is some(review) and review.officer == user_id
  })
}
