// Matches with prospects, which lawyers keep changing while officers work on them.
part of screening

spec fn is_prospect_match(found: Match, docket: Docket, subject: Subject) -> Bool {
  found.matter_id != subject.intake_id
    and is_with(found, docket.prospect_at(found.matter_id), sought_for(subject))
}

spec fn is_with(found: Match, other: Prospect?, sought: [Sought]) -> Bool {
  other is some(prospect)
    and found.source == prospect.source
    and sought.get(found.entity) is some(entity)
    and may_be_in(entity.spellings, prospect.matter)
    and found.id == Outline(prospect).match_id(found.matter_id, entity)
}

fn matches_with(officer: Officer, docket: Docket, id: Str, sought: [Sought]) -> List<Match> {
  prospect = docket.prospect(officer, id) else return []
  is_found = find_in(prospect.matter, sought)
  if not is_found.has(true) { return [] }

  outline = Outline(prospect)
  var matches = List<Match>()
  for position, entity in sought {
    if is_found[position] {
      matches.push(Match {
        id: outline.match_id(id, entity),
        entity: position,
        source: prospect.source,
        matter_id: id,
      })
    }
  }

  matches
}

// All of a prospect that can lapse a verdict. Nothing here goes by the order that names came in.
type Outline { terms: Text, parties: List<OutlinedParty> }
type OutlinedParty { spellings: List<Spelling>, digest: Text }

fn Outline.new(prospect: Prospect) -> Outline {
  var parties = prospect.matter.parties.map(party => {
    former_names = Set.of(party.former_names).keys().sorted()
    OutlinedParty {
      spellings: spellings(party.name, former_names),
      digest: digest(json.encode(Party { ..party, former_names })),
    }
  })

  parties.sort_by(party => party.digest[..])
  Outline { terms: digest("{prospect.source.name} {json.encode(roster(prospect.named))}"), parties }
}

// Only the parties that are like this entity count, so the rest of that interview lapses nothing.
fn Outline.match_id(self, prospect_id: Str, entity: Sought) -> Text {
  var covered = "{@terms} {entity.digest}"
  for party in @parties {
    if entity.is_like(party.spellings) { covered.add(party.digest) }
  }

  "{prospect_id}-{digest(covered)}"
}

spec fn Screening.has_prospect_matches_of(self, docket: Docket) -> Bool {
  every found: Match {
    is_prospect_match(found, docket, @subject) == is_prospect_match(found, @docket, @subject)
  }
}

// Other writers wait for this, so it only screens the prospects that have changed.
fn Screening.holds_for(self, officer: Officer, docket: Docket) -> Bool {
  claim result == @has_prospect_matches_of(docket)

  changed = docket.prospects_changed_since(officer, @docket)
  listed = @matches.filter(each => each.source is not :matter and changed.has(each.matter_id))
  var current = List<Match>()
  for id in changed {
    if id == @subject.intake_id { continue }
    (earlier, later) = (@docket.prospect(officer, id), docket.prospect(officer, id))
    if listed.any(each => each.matter_id == id) or adds_likeness(earlier, later, @sought) {
      current.append(matches_with(officer, docket, id, @sought))
    }
  }

  Set.of(current) == Set.of(listed)
}

// One answer seldom adds many names, however large its map is.
fn adds_likeness(earlier: Prospect?, later: Prospect?, sought: [Sought]) -> Bool {
  var added = later?.matter else return false
  if earlier is some(prospect) {
    known = Set.of(prospect.matter.parties)
    added.parties.retain(party => not known.has(party))
  }

  find_in(added, sought).has(true)
}
