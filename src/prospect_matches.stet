// Matches with prospects, which lawyers keep changing while officers work on them.
part of screening

spec fn is_prospect_match(found: Match, docket: Docket, subject: Subject) -> Bool {
  opaque

  found.case_id != subject.intake_id
    and is_with_prospect(found, docket.prospect_at(found.case_id), sought_for(subject))
}

pub proof fn own_intake_is_no_prospect(
  found: Match,
  register: Register,
  a: Docket,
  b: Docket,
  subject: Subject,
) {
  require found.case_id == subject.intake_id
    or identical(a.row(found.case_id), b.row(found.case_id))
  claim is_match(found, register, a, subject) == is_match(found, register, b, subject)
}

spec fn is_with_prospect(found: Match, other: Prospect?, sought: [Sought]) -> Bool {
  other is some(prospect)
    and found.source == prospect.source
    and sought.get(found.entity) is some(entity)
    and may_be_in(entity.spellings, prospect.matter)
    and found.id == id_with_prospect(found.case_id, prospect, sought, found.entity)
}

spec fn id_with_prospect(
  prospect_id: Text,
  prospect: Prospect,
  sought: [Sought],
  position: Size,
) -> Text {
  entity = sought.get(position) else return ""
  alike = alike_parties_in(prospect.matter, sought).get(position) else return ""
  Outline(prospect).prospect_match_id(prospect_id, entity, alike)
}

fn add_prospect_matches(
  edit matches: List<Match>,
  officer: Officer,
  docket: Docket,
  subject: Subject,
  sought: [Sought],
) {
  proved require sought == sought_for(subject)
  claim every found: Match {
    matches.has(found) == ((old matches).has(found) or is_prospect_match(found, docket, subject))
  }

  ids = docket.ids(officer)
  for done, id in ids {
    invariant every found: Match {
      matches.has(found)
        == ((old matches).has(found)
          or (ids[..done].has(found.case_id) and is_prospect_match(found, docket, subject)))
    }

    if id != subject.intake_id {
      matches.append(matches_with_prospect(officer, docket, id, sought))
    }
  }
}

fn matches_with_prospect(
  officer: Officer,
  docket: Docket,
  id: Str,
  sought: [Sought],
) -> List<Match> {
  claim every found: Match {
    result.has(found)
      == (found.case_id == id and is_with_prospect(found, docket.prospect_at(id), sought))
  }

  prospect = docket.prospect(officer, id) else return []
  alike = alike_parties_in(prospect.matter, sought)
  if alike.all(parties => parties.is_empty()) { return [] }

  outline = Outline(prospect)
  var matches = List<Match>()
  for position, entity in sought {
    invariant every found: Match {
      matches.has(found)
        == (found.case_id == id
          and found.entity < position
          and is_with_prospect(found, prospect, sought))
    }

    if not alike[position].is_empty() {
      matches.push(Match {
        id: outline.prospect_match_id(id, entity, alike[position]),
        entity: position,
        source: prospect.source,
        case_id: id,
      })
    }
  }

  matches
}

// For each entity, the positions of the parties that are like it. A prospect's match id needs them
// all, whereas `which_may_be_in` can stop at the first.
fn alike_parties_in(matter: Matter, sought: [Sought]) -> List<List<Size>> {
  claim result.size == sought.size
  claim every i, entity in sought { result[i].is_empty() != may_be_in(entity.spellings, matter) }

  var alike = List.filled(sought.size, List<Size>())
  for done, party in matter.parties {
    invariant alike.size == sought.size
    invariant every i, entity in sought {
      alike[i].is_empty() != any k in 0..done { may_be(entity.spellings, matter.parties[k]) }
    }

    theirs = spellings(party.name, party.former_names)
    spec before = alike
    for position, entity in sought {
      invariant every i, each in sought {
        alike[i].is_empty()
          == (before[i].is_empty() and not (i < position and may_be(each.spellings, party)))
      }

      if entity.is_like(theirs) { alike[position].push(done) }
    }
  }

  alike
}

// Digests of all in a prospect that can lapse a verdict. None goes by the order that names came in.
type Outline { terms: Text, parties: List<Text> }

fn Outline.new(prospect: Prospect) -> Outline {
  Outline {
    terms: digest("{prospect.source.name} {json.encode(roster(prospect.named))}"),
    parties: prospect.matter.parties.map(party => {
      digest(json.encode(Party {
        ..party,
        former_names: Set.of(party.former_names).keys().sorted(),
      }))
    }),
  }
}

// Only the parties that are like this entity count, so the rest of that interview lapses nothing.
fn Outline.prospect_match_id(self, prospect_id: Str, entity: Sought, alike: [Size]) -> Text {
  parties = alike.map(position => @parties[position][..]).sorted().join(" ")
  "{prospect_id}-{digest("{@terms} {entity.digest} {parties}")}"
}

spec fn Screening.has_prospect_matches_of(self, docket: Docket) -> Bool {
  opaque

  every found: Match {
    is_prospect_match(found, docket, @subject) == is_prospect_match(found, @docket, @subject)
  }
}

// Other writers wait for this, so it only screens the prospects that have changed.
fn Screening.holds_for(self, officer: Officer, docket: Docket) -> Bool {
  claim result == @has_prospect_matches_of(docket)

  changed = docket.prospects_changed_since(officer, @docket)
  listed = @matches.filter(each => each.source is not :matter and changed.has(each.case_id))
  var current = List<Match>()
  for id in changed {
    invariant every found: Match {
      current.has(found)
        == (changed.has(found.case_id)
          and not _rest.has(found.case_id)
          and is_prospect_match(found, docket, @subject))
    }

    if id == @subject.intake_id { continue }
    (earlier, later) = (@docket.prospect(officer, id), docket.prospect(officer, id))
    if listed.any(each => each.case_id == id) or adds_likeness(earlier, later, @sought) {
      more = matches_with_prospect(officer, docket, id, @sought)
      prove every found: Match {
        more.has(found) == (found.case_id == id and is_prospect_match(found, docket, @subject))
      }

      current.append(more)
    } else {
      prove every found: Match {
        if found.case_id == id {
          listed.has(found) == is_prospect_match(found, @docket, @subject)
        }
      }

      prove every found: Match {
        not (found.case_id == id and is_with_prospect(found, earlier, @sought))
      }

      prove every found: Match { not is_with_prospect(found, later, @sought) } by {
        likeness_is_a_match(id, earlier, @sought, found.entity)
      }
    }
  }

  // The two dockets can differ only in these matches.
  prove every found: Match {
    (current.has(found) == listed.has(found))
      == (is_prospect_match(found, docket, @subject) == is_prospect_match(found, @docket, @subject))
  }

  Set.of(current) == Set.of(listed)
}

proof fn likeness_is_a_match(id: Text, other: Prospect?, sought: [Sought], position: Size) {
  claim if other is some(prospect)
      and sought.get(position) is some(entity)
      and may_be_in(entity.spellings, prospect.matter) {
    is_with_prospect(
      Match {
        id: id_with_prospect(id, prospect, sought, position),
        entity: position,
        source: prospect.source,
        case_id: id,
      },
      other,
      sought,
    )
  }
}

// One answer seldom adds many names, however large its map is.
fn adds_likeness(earlier: Prospect?, later: Prospect?, sought: [Sought]) -> Bool {
  claim if not result and later is some(prospect) {
    every entity in sought {
      if may_be_in(entity.spellings, prospect.matter) {
        earlier is some(before) and may_be_in(entity.spellings, before.matter)
      }
    }
  }

  var added = later?.matter else return false
  if earlier is some(prospect) {
    known = Set.of(prospect.matter.parties)
    added.parties.retain(party => not known.has(party))
  }

  which_may_be_in(added, sought).has(true)
}
