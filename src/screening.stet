// Comparing an intake's map with the register. It's done afresh whenever an officer asks, and never
// in a lawyer's request, whose time or failure could otherwise tell her something.
import codec
import json { Json }
import sha256
import ./access { Officer }
import ./answers { Side }
import ./intake_views { EntityView, HoldingView }
import ./names { Name, Spelling }
import ./party_map { PartyMap }
import ./paths { Paths }
import ./register { Matter, Register }

// A matter in which an entity on the map may be involved. The id covers all that an officer is
// shown of both, so a review stops counting if the entity's ties or the matter change.
pub data Match { id: Text, entity: Size, matter_id: Text }

// Only `screen` makes one. It holds what was compared, so that a decision can tell if it's stale.
pub type Screening {
  pub readonly intake_id: Text,
  pub readonly map: PartyMap,
  pub readonly register_version: Int,
  pub readonly matches: List<Match>,
}

pub fn screen(officer: Officer, register: Register, intake_id: Str, map: PartyMap) -> Screening {
  sought = map.entities.map(entity => spellings(entity.name, entity.former_names))
  paths = Paths(map)
  digests =
    List.filled_by(map.entities.size, entity => digest(json.encode(connection(map, paths, entity))))

  var matches = List<Match>()
  for matter_id in register.ids(officer) {
    // A cleared intake becomes a matter with the same id.
    if matter_id == intake_id { continue }
    matter = register.listed(officer, matter_id)
    for entity in entities_in(matter, sought) {
      id = "{matter_id}-{digest("{matter.revision} {digests[entity]}")}"
      matches.push(Match { id, entity, matter_id })
    }
  }

  Screening { intake_id, map, register_version: register.version, matches }
}

pub fn spellings(name: Str, former_names: [Name]) -> List<Spelling> {
  [Spelling(name)] + former_names.map(former => Spelling(former))
}

// `sought` has each entity's spellings. Returns the entities that are like one of the parties.
fn entities_in(matter: Matter, sought: [List<Spelling>]) -> List<Size> {
  theirs = matter.parties.flat_map(party => spellings(party.name, party.former_names))
  var found = List<Size>()
  for entity, ours in sought {
    if ours.any(our => theirs.any(their => our.resembles(their))) { found.push(entity) }
  }

  found
}

fn digest(text: Str) -> Text { codec.hex(sha256.sha256(text)[..16]) }

// What an officer is shown of an entity: who it is, and a path to each side that it's tied to.
pub data Connection { entity: EntityView, paths: List<PathView> }
pub Connection is Json

pub data PathView { side: Side, steps: List<HoldingView> }

pub fn connection(map: PartyMap, paths: Paths, entity: Size) -> Connection {
  Connection {
    entity: intake_views.entity_view(map, entity),
    paths: map.entities[entity].ties.map(tie => {
      steps = paths.connecting(entity, tie).map(step => intake_views.holding_view(map, step))
      PathView { side: tie.side, steps }
    }),
  }
}
