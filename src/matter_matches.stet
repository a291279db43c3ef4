// Matches with the firm's matters.
part of screening

// A cleared intake becomes a matter with the same id, which doesn't count.
spec fn is_matter_match(found: Match, register: Register, subject: Subject) -> Bool {
  found.case_id != subject.intake_id
    and found.source is :matter
    and register.row(found.case_id) is some(matter)
    and subject.map.entities.get(found.entity) is some(entity)
    and may_be_in(spellings(entity.name, entity.former_names), matter)
    and found.id == matter_match_id(
      found.case_id,
      matter,
      digest_of(subject.terms(), subject.connections().of(entity)),
    )
}

spec fn is_with_matter(found: Match, matter: Matter, sought: [Sought]) -> Bool {
  found.source is :matter
    and sought.get(found.entity) is some(entity)
    and may_be_in(entity.spellings, matter)
    and found.id == matter_match_id(found.case_id, matter, entity.digest)
}

fn matches_with_matter(matter_id: Str, matter: Matter, sought: [Sought]) -> List<Match> {
  claim every found: Match {
    result.has(found) == (found.case_id == matter_id and is_with_matter(found, matter, sought))
  }

  is_found = which_may_be_in(matter, sought)
  var matches = List<Match>()
  for position, entity in sought {
    invariant every found: Match {
      matches.has(found)
        == (found.case_id == matter_id
          and found.entity < position
          and is_with_matter(found, matter, sought))
    }

    if is_found[position] {
      id = matter_match_id(matter_id, matter, entity.digest)
      matches.push(Match { id, entity: position, source: :matter, case_id: matter_id })
    }
  }

  matches
}

fn matter_match_id(matter_id: Str, matter: Matter, entity_digest: Str) -> Text {
  "{matter_id}-{digest("{matter.revision} {entity_digest}")}"
}
