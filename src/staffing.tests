// A State that has people in it, for the tests that don't run the server.
import ./access { Lawyer, Officer }
import ./state { State }

// Olga is an officer, and Ann is a lawyer in the tax team.
pub fn staffed() -> State {
  var state = State {}
  state.posts.put("olga", :officer)
  state.posts.put("ann", :lawyer("tax"))
  state
}

pub fn olga() -> Officer {
  access.officer(staffed(), "olga") catch _ { panic("she's an officer") }
}

pub fn ann() -> Lawyer {
  access.lawyer(staffed(), "ann") catch _ { panic("she's a lawyer") }
}
