// Who may do what.

// The server library's role for an administrator, who gives people their posts and sees no cases.
pub const admin_role = 1

// One spelling for each team, so that "Tax" and "tax " can't be two teams.
pub type Team = Text where is_team(it), "must be 1 to 60 lower-case letters, digits or hyphens"

fn is_team(name: Str) -> Bool {
  1 <= name.size <= 60 and name.bytes.all(byte => byte is 'a'..='z' | '0'..='9' | '-')
}

// A person has one post, so nobody is both a lawyer and the officer who clears her intakes.
pub type Post = lawyer(Team) | officer
