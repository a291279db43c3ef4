// The stored data, and the rules that every change follows.
import server/saved_state { Tx }
import server/store
import ./access { Post }
import ./clearing
import ./docket { Docket }
import ./register { Register }
import ./reviews { Reviews }

pub type State {
  // By member id. A member who has no post can sign in, and do nothing else.
  pub posts: store.Table<Text, Post> = store.Table(),
  pub register: Register = Register.new(),
  pub docket: Docket = Docket.new(),
  pub reviews: Reviews = Reviews.new(),
}

pub State is store.Tables

pub const database = saved_state.Database<State>.new()

pub State is saved_state.Stored {
  keeps_members = true

  // This runs after every change, whichever route made it. If a rule is broken, nothing is saved.
  fn rules(before: State, after: State, edit tx: Tx) {
    // A new table won't compile until it's listed here.
    State { posts, register, docket, reviews } = after

    by_admin = posts.all_changes(before.posts, (id, _, _) => {
      tx.role >= access.admin_role and id != tx.user_id
    })

    tx.guard_rule("only an administrator changes a post, and never their own", by_admin)

    is_by_officer = access.is_officer(before, tx.user_id)
    register.guard_rules(before.register, edit tx, is_by_officer)
    reviews.guard_rules(before.reviews, edit tx, is_by_officer)
    docket.guard_rules(before.docket, edit tx, before.posts.get(tx.user_id))

    // A decision relies on this to tell that its screening is stale.
    is_counted = register.counts_changes_since(before.register)
    kept_is_counted =
      tx.keeps_rule("each change to a matter raises the register's version", is_counted)
    proved require kept_is_counted

    is_finished = docket.clears_only_finished_since(before.docket)
    kept_is_finished = tx.keeps_rule("no intake clears while a question is open", is_finished)
    proved require kept_is_finished

    // This one is only proved, since testing it would mean screening while other writers wait.
    if not tx.skips_proof {
      proved require clearing.clears_rightly(before, after)
    }
  }
}
