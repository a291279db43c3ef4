// The interview: what has been said, and what's still to ask. It's given nothing but the lawyer's
// own words and the firm's threshold, so no question can depend on a matter.
import server/store
import ./answers { Answer, NamedParty, Refusal, Topic, roster }
import ./fraction { Fraction }
import ./names { Name }
import ./party_map { Entity, PartyMap }

// By the identity of whom it's about, so an entity that's reached again isn't asked about again.
pub type Answers = Map<(Text, Topic), Answer>

pub type Interview {
  // The smallest stake that's significant.
  pub readonly threshold: Fraction,
  pub readonly parties: List<NamedParty>,
  pub readonly answers: Answers,
  // This is drawn from the rest. It's kept, so that a decided intake shows just what was checked.
  pub readonly map: PartyMap,
  // If the same parties have been sent again, where each of them stood at first, by identity.
  first_places: Map<Text, Size> = Map(),
}

pub Interview is store.Row

pub data Question { about: Name, identity: Text, topic: Topic }

// Whether the map has every name and former name that the lawyer has given.
pub spec fn Interview.is_mapped(self) -> Bool {
  opaque

  (every party in @parties { @map.has_name(party.name) })
    and every answer in @answers.values() { @map.reflects(answer) }
}

pub fn Interview.has_whole_map(self) -> Bool {
  claim result == @is_mapped()

  @map.covers(@parties, @answers.values())
}

pub fn Interview.new(
  parties: [NamedParty],
  threshold: Fraction,
  take answers: Answers = Map(),
) -> Interview {
  claim if succeeds { result.answers == old answers }
  claim if succeeds {
    result.is_mapped() and result.parties == parties and result.threshold == threshold
  }

  drawn(threshold, parties, answers)
}

fn drawn(threshold: Fraction, parties: [NamedParty], take answers: Answers) -> Interview {
  if not parties.any(party => party.side is :client) { fail Refusal.no_client }
  map = party_map.draw(parties, answers.values())
  Interview { threshold: copy threshold, parties: copy parties, answers, map }
}

// Adds or corrects parties, and keeps the answers.
pub fn Interview.with_parties(self, parties: [NamedParty]) -> Interview {
  claim if succeeds { result.answers == @answers }
  claim if succeeds {
    result.is_mapped() and result.parties == parties and result.threshold == @threshold
  }

  var first_places = Map<Text, Size>()
  if roster(parties) == roster(@parties) {
    for place, party in @parties_in_first_order() {
      first_places[names.identity(party.name)] = place
    }
  }

  Interview { ..drawn(@threshold, parties, copy @answers), first_places }
}

pub fn Interview.parties_in_first_order(self) -> List<NamedParty> {
  var parties = copy @parties
  if not @first_places.is_empty() {
    parties.sort_by(party => {
      @first_places.get(names.identity(party.name)) else panic("these are the same parties")
    })
  }

  parties
}

// Answers an open question, or corrects an earlier answer.
pub fn Interview.with_answer(self, answer: Answer) -> Interview {
  claim terminates
  claim if succeeds {
    result.is_mapped() and result.parties == @parties and result.threshold == @threshold
  }

  claim if succeeds {
    every key: (Text, Topic) {
      result.answers.get(key)
        == if key == (names.identity(answer.about()), answer.topic()) {
          some(answer)
        } else {
          @answers.get(key)
        }
    }
  }

  (identity, topic) = (names.identity(answer.about()), answer.topic())
  is_open = @questions().any(question => question.identity == identity and question.topic == topic)
  if not is_open and not @answers.has((identity, topic)) { fail Refusal.not_asked }

  var answers = copy @answers
  answers[(identity, topic)] = answer
  Interview { ..drawn(@threshold, @parties, answers), first_places: copy @first_places }
}

// A chain goes up from a party through its owners, and down from any of those. It doesn't turn
// upward again, so a subsidiary isn't asked about its other owners.
fn Interview.is_due(self, entity: Entity, topic: Topic) -> Bool {
  match topic {
    :owners => entity.stake_in_a_party.is_at_least(@threshold)
    :former_names | :subsidiaries => entity.ties.any(tie => tie.stake.is_at_least(@threshold))
  }
}

pub fn Interview.questions(self) -> List<Question> {
  // No question is asked twice, so a circle can't keep the interview going.
  claim every question in result { not @answers.has((question.identity, question.topic)) }

  // No significant chain is dropped.
  claim every entity in @map.entities {
    every topic: Topic {
      if @is_due(entity, topic) and not @answers.has((entity.identity, topic)) {
        result.has(Question { about: entity.name, identity: entity.identity, topic })
      }
    }
  }

  // Nothing else is asked.
  claim every question in result {
    any entity in @map.entities {
      entity.identity == question.identity and @is_due(entity, question.topic)
    }
  }

  var open = List<Question>()
  for entity in @map.entities {
    for topic in Topic.all {
      if @is_due(entity, topic) and not @answers.has((entity.identity, topic)) {
        open.push(Question { about: entity.name, identity: entity.identity, topic })
      }
    }
  }

  open
}

pub fn Interview.is_complete(self) -> Bool {
  claim result == every entity in @map.entities {
    every topic: Topic {
      if @is_due(entity, topic) { @answers.has((entity.identity, topic)) }
    }
  }

  @questions().is_empty()
}

pub fn Question.wording(self) -> Text {
  match @topic {
    :former_names => "What other names has {@about} gone by?"
    :owners => "Who owns {@about}, and what share does each hold?"
    :subsidiaries => "Which companies does {@about} own, and what share of each?"
  }
}
