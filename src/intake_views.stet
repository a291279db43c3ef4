// An intake as its team sees it. Officers see the same, and matches come from other routes.
import json { Json }
import ./answers { Answer, NamedParty, Side, Topic }
import ./docket { Decision, Intake, Outcome, Status }
import ./ownership { Holding }
import ./party_map { PartyMap, Tie }

pub data IntakeSummary { id: Text, title: Text, team: Text, opened_at: Moment, status: Status }
pub IntakeSummary is Json

pub fn summary(id: Str, intake: Intake) -> IntakeSummary {
  Intake { title, team, opened_at, .. } = intake
  IntakeSummary { id, title, team, opened_at, status: intake.status() }
}

// The reply to each step of the interview.
pub data Progress { id: Text, status: Status, reused_from: Text?, questions: List<QuestionView> }
pub Progress is Json

pub data QuestionView { about: Text, topic: Topic, text: Text }

pub fn progress(id: Str, intake: Intake) -> Progress {
  open = if intake.decision is none { intake.interview.questions() } else { [] }
  questions = open.map(question => {
    QuestionView { about: question.about, topic: question.topic, text: question.wording() }
  })

  Progress { id, status: intake.status(), reused_from: intake.reused_from, questions }
}

pub data IntakeView {
  id: Text,
  title: Text,
  team: Text,
  opened_by: Text,
  opened_at: Moment,
  status: Status,
  decision: DecisionView?,
  threshold: Text,
  parties: List<NamedParty>,
  reused_from: Text?,
  questions: List<QuestionView>,
  answers: List<Answer>,
  entities: List<EntityView>,
  holdings: List<HoldingView>,
}

pub IntakeView is Json

pub data DecisionView {
  outcome: Outcome,
  message: Text,
  officer: Text,
  at: Moment,
  keep_prospect: Bool?,
}

pub DecisionView is Json

pub data EntityView { name: Text, former_names: List<Text>, ties: List<TieView> }
pub data HoldingView { owner: Text, company: Text, share: Text }

pub type Relation = party | owner | subsidiary | sister
pub data TieView { side: Side, party: Text, relation: Relation, common_owner: Text?, stake: Text }

pub fn whole(id: Str, intake: Intake) -> IntakeView {
  Intake { title, team, opened_by, opened_at, interview, .. } = intake
  map = interview.map
  entities = List.filled_by(map.entities.size, position => entity_view(map, position))
  Progress { status, reused_from, questions, .. } = progress(id, intake)
  IntakeView {
    id,
    title,
    team,
    opened_by,
    opened_at,
    status,
    decision: intake.decision.map(decision_view),
    threshold: "{interview.threshold}",
    parties: interview.parties,
    reused_from,
    questions,
    answers: interview.answers.values(),
    entities,
    holdings: map.holdings.map(holding => holding_view(map, holding)),
  }
}

pub fn decision_view(decision: Decision) -> DecisionView {
  Decision { outcome, message, officer, at, keep_prospect, likeness_version: _ } = decision
  DecisionView {
    outcome,
    message,
    officer,
    at,
    keep_prospect: if outcome is :declined { keep_prospect } else { none },
  }
}

pub fn entity_view(map: PartyMap, position: Size) -> EntityView {
  entity = map.entities[position]
  EntityView {
    name: entity.name,
    former_names: entity.former_names.map(name => "{name}"),
    ties: entity.ties.map(tie => tie_view(map, position, tie)),
  }
}

fn tie_view(map: PartyMap, position: Size, tie: Tie) -> TieView {
  relation = relation_of(position, tie)
  TieView {
    side: tie.side,
    party: map.entities[tie.party].name,
    relation,
    common_owner: if relation is :sister { map.entities[tie.through].name } else { none },
    stake: "{tie.stake}",
  }
}

fn relation_of(position: Size, tie: Tie) -> Relation {
  match (tie.through == position, tie.through == tie.party) {
    (true, true) => :party
    (true, false) => :owner
    (false, true) => :subsidiary
    (false, false) => :sister
  }
}

pub fn holding_view(map: PartyMap, holding: Holding) -> HoldingView {
  HoldingView {
    owner: map.entities[holding.owner].name,
    company: map.entities[holding.company].name,
    share: "{holding.share}",
  }
}
