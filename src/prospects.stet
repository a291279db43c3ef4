// What the firm's other intakes count as, when one is screened.
import ./clearing { records }
import ./docket { Intake }
import ./party_map { Entity }
import ./register { Matter, Party, Role }

// What a match is with: a matter, an undecided intake or a declined one.
pub type Source = matter | pending | declined

// The matter that the intake would become if it cleared now.
pub fn matter_from(intake: Intake) -> Matter {
  claim records(result, intake)

  entities = intake.interview.map.entities
  parties = List.filled_by(entities.size, position => {
    Entity { name, former_names, .. } = entities[position]
    Party { name, former_names, role: role_of(intake, position) }
  })

  Matter { title: intake.title, team: intake.team, parties }
}

fn role_of(intake: Intake, position: Size) -> Role {
  interview = intake.interview
  if interview.parties.get(position) is some(named) {
    return if named.side is :client { :client } else { :opponent }
  }

  // An affiliate of both sides counts as the client's, whom the firm mustn't oppose.
  ties =
    interview.map.entities[position].ties.filter(tie => tie.stake.is_at_least(interview.threshold))
  if ties.is_empty() { return :other }
  if ties.any(tie => tie.side is :client) { :client_affiliate } else { :opponent_affiliate }
}
