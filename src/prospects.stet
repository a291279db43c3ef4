// What the firm's other intakes count as, when one is screened.
import ./answers { NamedParty }
import ./clearing { records }
import ./docket { Intake }
import ./party_map { Entity }
import ./register { Matter, Party, Role }

// What a match is with: a matter, an undecided intake or a declined one.
pub type Source = matter | pending | declined

// `matter` has just the entities that count.
pub data Prospect { source: Source, named: List<NamedParty>, matter: Matter }

pub fn of(intake: Intake) -> Prospect? {
  named = intake.interview.parties
  decision = intake.decision
    else return Prospect { source: :pending, named, matter: matter_from(intake) }
  if decision.outcome is :cleared or not decision.keep_prospect { return none }

  // The firm never opposed the others.
  var matter = matter_from(intake)
  matter.parties.retain(party => party.role is :client | :client_affiliate)
  Prospect { source: :declined, named, matter }
}

// Whether they agree on all that a prospect is made from. That's quicker than making both.
pub fn have_same_facts(a: Intake, b: Intake) -> Bool {
  claim if result { of(a) == of(b) }

  a.title == b.title
    and a.team == b.team
    and a.decision == b.decision
    and a.interview.threshold == b.interview.threshold
    and a.interview.parties == b.interview.parties
    and a.interview.map.entities == b.interview.map.entities
}

// The matter that the intake would become if it cleared now.
pub fn matter_from(intake: Intake) -> Matter {
  claim records(result, intake)

  entities = intake.interview.map.entities
  parties = List.filled_by(entities.size, position => {
    Entity { name, former_names, .. } = entities[position]
    Party { name, former_names, role: role_of(intake, position) }
  })

  Matter { title: intake.title, team: intake.team, parties }
}

fn role_of(intake: Intake, position: Size) -> Role {
  interview = intake.interview
  if interview.parties.get(position) is some(named) {
    return if named.side is :client { :client } else { :opponent }
  }

  // An affiliate of both sides counts as the client's, whom the firm mustn't oppose.
  ties =
    interview.map.entities[position].ties.filter(tie => tie.stake.is_at_least(interview.threshold))
  if ties.is_empty() { return :other }
  if ties.any(tie => tie.side is :client) { :client_affiliate } else { :opponent_affiliate }
}
