// A possible conflict as an officer sees it.
import format { Flat }
import json { Json }
import ./answers { Side }
import ./connections { Connection, Connections, PathView }
import ./intake_views { EntityView }
import ./party_map { Entity, PartyMap }
import ./prospects { Source }
import ./register { Matter, Role }
import ./reviews { Entry, Review, Verdict }
import ./screening { Match }

pub data MatchView {
  id: Text,
  // The two seem to be on opposite sides. It's only a hint, and every match needs a review.
  is_adverse: Bool,
  entity: EntityView,
  paths: List<PathView>,
  source: Source,
  matter: MatterView,
  likenesses: List<Likeness>,
  review: ReviewView?,
}

pub MatchView is Json

pub data MatterView { id: Text, title: Text, team: Text }

// One of the matter's parties, and the two names that were alike. Either may be a former name.
pub data Likeness { party: Text, role: Role, in_intake: Text, in_matter: Text }

pub fn view(
  map: PartyMap,
  connections: Connections,
  found: Match,
  matter: Matter,
  review: Review?,
) -> MatchView {
  Connection { entity, paths: connecting } = connections.of(map.entities[found.entity])
  alike = likenesses(map.entities[found.entity], matter)
  MatchView {
    id: found.id,
    is_adverse: alike.any(likeness => entity.ties.any(tie => are_opposed(tie.side, likeness.role))),
    entity,
    paths: connecting,
    source: found.source,
    matter: MatterView { id: found.case_id, title: matter.title, team: matter.team },
    likenesses: alike,
    review: review.map(given => review_view(found.id, given)),
  }
}

table are_opposed(side: Side, role: Role) -> Bool {
  :opponent | :client or :client_affiliate     => true
  :client   | :opponent or :opponent_affiliate => true
  _         | _                                => false
}

fn likenesses(entity: Entity, matter: Matter) -> List<Likeness> {
  ours = screening.spellings(entity.name, entity.former_names)
  matter.parties.filter_map(party => {
    for their in screening.spellings(party.name, party.former_names) {
      our = ours.first_where(our => our.resembles(their)) else continue
      return Likeness {
        party: party.name,
        role: party.role,
        in_intake: our.name,
        in_matter: their.name,
      }
    }

    none
  })
}

// About how many names it has.
pub fn MatchView.weight(self) -> Int {
  @entity.former_names.size + @likenesses.size + @paths.sum(path => path.steps.size)
}

pub data ReviewView {
  match_id: Text,
  entity: Text,
  source: Source,
  matter_id: Text,
  verdict: Verdict,
  note: Text,
  officer: Text,
  at: Moment,
}

pub ReviewView is Json

pub fn review_view(match_id: Str, review: Review) -> ReviewView {
  Review { entity, source, matter_id, verdict, note, officer, at, only_withdraws: _ } = review
  ReviewView { match_id, entity, source, matter_id, verdict, note, officer, at }
}

pub data EntryView { review: Flat<ReviewView>, standing: Bool }
pub EntryView is Json

pub fn entry_view(entry: Entry) -> EntryView {
  EntryView { review: Flat(review_view(entry.match_id, entry.review)), standing: entry.is_standing }
}
