// The stored data, and the rules that every change follows.
import server/saved_state { Tx }
import server/store
import ./access { Post }
import ./clearing
import ./docket { Docket }
import ./register { Register }
import ./reviews { Reviews }

pub type State {
  // By member id. A member who has no post can sign in, and do nothing else.
  pub posts: store.Table<Text, Post> = store.Table(),
  pub register: Register = Register.new(),
  pub docket: Docket = Docket.new(),
  pub reviews: Reviews = Reviews.new(),
}

pub State is store.Tables

pub const database = saved_state.Database<State>.new()

pub State is saved_state.Stored {
  keeps_members = true

  // This runs after every change, whichever route made it. If a rule is broken, nothing is saved.
  fn rules(before: State, after: State, edit tx: Tx) {
    // A new table won't compile until it's listed here.
    State { posts, register, docket, reviews } = after

    by_admin = posts.all_changes(before.posts, (id, _, _) => {
      access.is_administrator(tx.user_id, tx.role) and id != tx.user_id
    })

    kept_by_admin =
      tx.keeps_rule("only the present administrator changes a post, and never their own", by_admin)
    proved require kept_by_admin

    is_officer = access.is_officer(before, tx.user_id)
    by_officer = register.may_follow(before.register, is_officer)
    kept_by_officer =
      tx.keeps_rule("only an officer records a matter, and nobody removes one", by_officer)
    proved require kept_by_officer

    is_signed = reviews.may_follow(before.reviews, tx.user_id, is_officer)
    kept_is_signed = tx.keeps_rule(
      "a review is signed by the officer who made it, and nobody alters or removes one",
      is_signed,
    )
    proved require kept_is_signed

    is_final = docket.keeps_decisions_of(before.docket)
    kept_is_final = tx.keeps_rule("a decided intake never changes", is_final)
    proved require kept_is_final

    by_right_person = docket.may_follow(before.docket, before.posts.get(tx.user_id))
    kept_by_right_person = tx.keeps_rule(
      "only its team changes an intake, and only an officer decides it",
      by_right_person,
    )
    proved require kept_by_right_person

    // A match's id covers the revision, so this is what makes its review lapse.
    is_revised = register.counts_amendments_since(before.register)
    kept_is_revised = tx.keeps_rule("each amendment raises its matter's revision", is_revised)
    proved require kept_is_revised

    // A decision relies on this to tell that its screening is stale.
    is_counted = register.counts_changes_since(before.register)
    kept_is_counted =
      tx.keeps_rule("each change to a matter raises the register's version", is_counted)
    proved require kept_is_counted

    is_finished = docket.clears_only_finished_since(before.docket)
    kept_is_finished = tx.keeps_rule("no intake clears while a question is open", is_finished)
    proved require kept_is_finished

    // This one is only proved, since testing it would mean screening while other writers wait.
    if not tx.skips_proof {
      proved require clearing.clears_rightly(before, after)
    }
  }
}
