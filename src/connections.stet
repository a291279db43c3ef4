// How an entity on the map is tied to the named parties, as an officer is shown it. A match's id
// covers this, so a change to these types lapses verdicts.
import json { Json }
import ./answers { Answer, NamedParty, Side }
import ./intake_views { EntityView, HoldingView }
import ./party_map { Entity, PartyMap }
import ./paths { Paths }

// Who it is, and a path to each side that it's tied to.
pub data Connection { entity: EntityView, paths: List<PathView> }
pub Connection is Json

pub data PathView { side: Side, steps: List<HoldingView> }

// The parties' order decides among equal ties and paths, and it mustn't change a match. So these
// come from the map that their first order draws.
pub type Connections { map: PartyMap, paths: Paths }

// `parties` are in their first order, and `saved` was drawn in their present one.
pub fn Connections.new(parties: [NamedParty], answers: [Answer], saved: PartyMap) -> Connections {
  named = saved.entities.first_items(parties.size)
  map = if named.map(entity => entity.name) == parties.map(party => party.name) {
    copy saved
  } else {
    // That order may take more arithmetic than the budget allows. A verdict may then lapse.
    party_map.draw(parties, answers) catch _ { copy saved }
  }

  Connections { paths: Paths(map), map }
}

pub fn Connections.of(self, entity: Entity) -> Connection {
  position = @map.entities.find_where(each => each.identity == entity.identity)
    else panic("any order draws the same entities")
  Connection {
    entity: intake_views.entity_view(@map, position),
    paths: @map.entities[position].ties.map(tie => {
      steps = @paths.connecting(position, tie).map(step => intake_views.holding_view(@map, step))
      PathView { side: tie.side, steps }
    }),
  }
}
