// What the firm's other intakes count as, when one is screened.
import ./access { Team }
import ./answers { NamedParty }
import ./clearing { records }
import ./docket { Decision, Intake }
import ./fraction { Fraction }
import ./party_map { Entity }
import ./register { Matter, Party, Role, Title }

// What a match is with: a matter, an undecided intake or a declined one.
pub type Source = matter | pending | declined

// `matter` has just the entities that count.
pub data Prospect { source: Source, named: List<NamedParty>, matter: Matter }

pub fn of(intake: Intake) -> Prospect? { Facts(intake).prospect() }

pub proof fn just_these_count(intake: Intake) {
  spec counted = of(intake)

  // An undecided intake counts with every name and former name on its map.
  claim if intake.decision is none {
    counted is some(prospect) and prospect.source is :pending and records(prospect.matter, intake)
  }

  // A decided one counts only if it was declined and kept, and then with just its client's side.
  claim if intake.decision is some(decision) {
    (counted is not none) == (decision.outcome is :declined and decision.keep_prospect)
  }

  claim if intake.decision is not none and counted is some(prospect) {
    prospect.source is :declined and every party: Party {
      prospect.matter.parties.has(party)
        == (matter_from(intake).parties.has(party) and party.role is :client | :client_affiliate)
    }
  }
}

// The matter that the intake would become if it cleared now.
pub fn matter_from(intake: Intake) -> Matter {
  claim records(result, intake)

  Facts(intake).matter()
}

// All that a prospect is made from. Comparing these is quicker than making it.
pub data Facts {
  title: read Title,
  team: read Team,
  decision: read Decision?,
  threshold: read Fraction,
  named: [NamedParty],
  entities: [Entity],
}

pub fn Facts.new(intake: Intake) -> Facts {
  Facts {
    title: intake.title,
    team: intake.team,
    decision: intake.decision,
    threshold: intake.interview.threshold,
    named: intake.interview.parties,
    entities: intake.interview.map.entities,
  }
}

fn Facts.prospect(self) -> Prospect? {
  decision = @decision else return Prospect { source: :pending, named: @named, matter: @matter() }
  if decision.outcome is :cleared or not decision.keep_prospect { return none }

  // The firm never opposed the others.
  var matter = @matter()
  matter.parties.retain(party => party.role is :client | :client_affiliate)
  Prospect { source: :declined, named: @named, matter }
}

fn Facts.matter(self) -> Matter {
  parties = List.filled_by(@entities.size, position => {
    Entity { name, former_names, .. } = @entities[position]
    Party { name, former_names, role: @role_of(position) }
  })

  Matter { title: @title, team: @team, parties }
}

fn Facts.role_of(self, position: Size) -> Role {
  if @named.get(position) is some(named) {
    return if named.side is :client { :client } else { :opponent }
  }

  // An affiliate of both sides counts as the client's, whom the firm mustn't oppose.
  ties = @entities[position].ties.filter(tie => tie.stake.is_at_least(@threshold))
  if ties.is_empty() { return :other }
  if ties.any(tie => tie.side is :client) { :client_affiliate } else { :opponent_affiliate }
}
