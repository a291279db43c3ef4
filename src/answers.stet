// What a lawyer tells the interview. These types are sent, and stored, just as they are here.
import json { Json }
import ./fraction { Share }
import ./names { Name }

pub type Side = client | opponent

pub data NamedParty { name: Name, side: Side }
pub NamedParty is Json

// It's equal for two lists just if they have the same entities on the same sides, in any order.
pub fn roster(parties: [NamedParty]) -> List<Text> {
  parties.map(party => "{party.side.name} {names.identity(party.name)}").sorted()
}

pub type Topic = former_names | owners | subsidiaries

// An empty list says that there are none.
pub type Answer = former_names(Names) | owners(Stakes) | subsidiaries(Stakes)
pub Answer is Json { tag = :member("topic") }

pub data Names { about: Name, names: List<Name> }
pub data Stakes { about: Name, stakes: List<Stake> }
pub data Stake { name: Name, share: Share }

pub fn Answer.about(self) -> Name {
  match self {
    :former_names(given) => given.about
    :owners(given) | :subsidiaries(given) => given.about
  }
}

pub fn Answer.topic(self) -> Topic {
  match self {
    :former_names(_) => :former_names
    :owners(_) => :owners
    :subsidiaries(_) => :subsidiaries
  }
}

// Why the interview can't accept something. Each holds only what the lawyer herself has said.
pub type Refusal =
  | no_client
  | not_asked
  | named_twice(Text)
  | over_owned(Text)
  | contradiction(owner: Text, company: Text)
  | too_large
  | too_tangled
