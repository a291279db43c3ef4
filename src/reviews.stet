// Officers' verdicts on matches. The table is private, and only an officer can get at it.
import server/store
import ./access { Officer }

pub type Verdict = no_conflict | waived | conflict
pub type Note = Text where 1 <= it.char_count() <= 2_000

// It names the entity and the matter, so that it still makes sense once its match has gone.
pub data Review {
  entity: Text,
  matter_id: Text,
  verdict: Verdict,
  note: Note,
  officer: Text,
  at: Moment,
  // It withdrew a conflict whose match had changed or gone, so it says nothing of that match.
  only_withdraws: Bool = false,
}

// By intake and match.
pub type Reviews { rows: store.Table<(Text, Text), Review> = store.Table() }
pub Reviews is store.Tables

pub fn Reviews.new() -> Reviews { Reviews {} }

pub spec fn Reviews.row(self, intake_id: Text, match_id: Text) -> Review? {
  @rows.contents().get((intake_id, match_id))
}

// The review that counts for this match.
pub fn Reviews.get(self, _officer: Officer, intake_id: Str, match_id: Str) -> Review? {
  review = try @rows.get((intake_id, match_id))
  if review.only_withdraws { none } else { review }
}

// Whether a conflict stands under this id, whatever has become of its match.
pub spec fn Reviews.stands(self, intake_id: Text, match_id: Text) -> Bool {
  @row(intake_id, match_id)?.verdict is some(:conflict)
}

pub fn Reviews.standing_conflict(
  self,
  _officer: Officer,
  intake_id: Str,
  match_id: Str,
) -> Review? {
  claim (result is not none) == @stands(intake_id, match_id)

  review = try @rows.get((intake_id, match_id))
  if review.verdict is :conflict { review } else { none }
}

pub fn Reviews.count_standing(self, officer: Officer, intake_id: Str) -> Int {
  claim (result == 0) == every match_id: Text { not @stands(intake_id, match_id) }

  keys = @rows.all().under(intake_id).keys()
  keys.count(((_, match_id)) => @standing_conflict(officer, intake_id, match_id) is not none)
}

// Each comes with its match's id.
pub fn Reviews.page(
  self,
  _officer: Officer,
  intake_id: Str,
  from: Str,
  limit: Int,
) -> store.Page<(Text, Review)> {
  @rows.all().under(intake_id).page(from, limit, ((_, match_id), review) => (match_id, review))
}

pub fn Reviews.put(
  edit self,
  _officer: Officer,
  intake_id: Str,
  match_id: Str,
  take review: Review,
) {
  @rows.put((intake_id, match_id), review)
}

pub inline fn Reviews.may_follow(self, before: Reviews, user_id: Str, is_officer: Bool) -> Bool {
  @rows.all_changes(before.rows, (_, earlier, later) => {
    is_officer and earlier is none and later is some(review) and review.officer == user_id
  })
}
