// Officers' verdicts on matches. The table is private, and only an officer can get at it.
import server/store
import ./access { Officer }

pub type Verdict = no_conflict | waived | conflict
pub type Note = Text where 1 <= it.char_count() <= 2_000

// It names the entity and the matter, so that it still makes sense once its match has gone.
pub data Review {
  entity: Text,
  matter_id: Text,
  verdict: Verdict,
  note: Note,
  officer: Text,
  at: Moment,
}

// By intake and match.
pub type Reviews { rows: store.Table<(Text, Text), Review> = store.Table() }
pub Reviews is store.Tables

pub fn Reviews.new() -> Reviews { Reviews {} }

pub spec fn Reviews.row(self, intake_id: Text, match_id: Text) -> Review? {
  @rows.contents().get((intake_id, match_id))
}

pub fn Reviews.get(self, _officer: Officer, intake_id: Str, match_id: Str) -> Review? {
  @rows.get((intake_id, match_id))
}

// Each comes with its match's id.
pub fn Reviews.page(
  self,
  _officer: Officer,
  intake_id: Str,
  from: Str,
  limit: Int,
) -> store.Page<(Text, Review)> {
  @rows.all().under(intake_id).page(from, limit, ((_, match_id), review) => (match_id, review))
}

pub fn Reviews.put(
  edit self,
  _officer: Officer,
  intake_id: Str,
  match_id: Str,
  take review: Review,
) {
  @rows.put((intake_id, match_id), review)
}

pub inline fn Reviews.may_follow(self, before: Reviews, user_id: Str, is_officer: Bool) -> Bool {
  @rows.all_changes(before.rows, (_, _, later) => {
    is_officer and later is some(review) and review.officer == user_id
  })
}
