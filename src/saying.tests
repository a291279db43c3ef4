// Short ways to write a lawyer's answers.
import ./answers { Answer, NamedParty, Names, Stake, Stakes }
import ./fraction { Share }

pub fn client(name: Str) -> NamedParty { NamedParty { name, side: :client } }
pub fn opponent(name: Str) -> NamedParty { NamedParty { name, side: :opponent } }

pub fn former_names(about: Str, names: [Str]) -> Answer {
  :former_names(Names { about, names: names.map(name => copy name) })
}

pub fn owners(about: Str, held: [(Str, Str)]) -> Answer { :owners(stakes(about, held)) }
pub fn subsidiaries(about: Str, held: [(Str, Str)]) -> Answer { :subsidiaries(stakes(about, held)) }

fn stakes(about: Str, held: [(Str, Str)]) -> Stakes {
  Stakes {
    about,
    stakes: held.map(((name, share)) => Stake {
      name,
      share: Share.read(share) else panic("a bad share"),
    }),
  }
}
