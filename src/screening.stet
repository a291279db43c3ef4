// Comparing an intake's map with the register and the prospects. It's done afresh whenever an
// officer asks, and never in a lawyer's request, whose time or failure could otherwise tell her
// something.
part matter_matches, prospect_matches

import codec
import json
import sha256
import ./access { Officer }
import ./answers { Answer, NamedParty, roster }
import ./connections { Connection, Connections }
import ./docket { Docket }
import ./interview { Interview }
import ./likeness { Spelling }
import ./names { Name }
import ./party_map { PartyMap }
import ./prospects { Prospect, Source }
import ./register { Matter, Party, Register }

// All that a screening takes from an intake.
pub data Subject {
  intake_id: Text,
  // In the order that they were first given in, which may not be the map's.
  parties: List<NamedParty>,
  answers: List<Answer>,
  map: PartyMap,
  likeness_version: Int,
}

pub fn Subject.new(intake_id: Str, interview: Interview) -> Subject {
  Subject {
    intake_id,
    parties: interview.parties_in_first_order(),
    answers: interview.answers.values(),
    map: interview.map,
    likeness_version: likeness.likeness_version,
  }
}

pub fn Subject.connections(self) -> Connections { Connections(@parties, @answers, @map) }

// A matter or a prospect in which an entity on the map may be involved. `case_id` is that matter's
// id or that intake's, as `source` says. `id` covers the subject's `terms`, the entity's
// `Connection`, and the matter's revision or the prospect's `Outline`. So a review stops counting
// if any of them changes.
pub data Match { id: Text, entity: Size, source: Source, case_id: Text }

// Only `screen` makes one. It holds what was compared, so that a decision can tell if it's stale.
pub type Screening {
  pub readonly subject: Subject,
  sought: List<Sought>,
  register: Register,
  docket: Docket,
  pub readonly matches: List<Match>,
}
  claim @sought == sought_for(@subject)
  claim every found: Match {
    @matches.has(found) == is_match(found, @register, @docket, @subject)
  }

// Other intakes may have changed in any way that leaves this one's matches as they were.
pub spec fn Screening.is_of(self, register: Register, docket: Docket, subject: Subject) -> Bool {
  @subject == subject
    and @register.version == register.version
    and (every matter_id: Text { @register.row(matter_id) == register.row(matter_id) })
    and @has_prospect_matches_of(docket)
}

pub fn Screening.is_current(
  self,
  officer: Officer,
  register: Register,
  docket: Docket,
  subject: Subject,
) -> Bool {
  claim result == @is_of(register, docket, subject)
  claim if result {
    every found: Match {
      @matches.has(found) == is_match(found, register, docket, subject)
    }
  }

  @subject == subject and @register.is_same_as(register) and @holds_for(officer, docket)
}

// Whether one of these spellings is like any name of one of the matter's parties.
spec fn may_be_in(ours: [Spelling], matter: Matter) -> Bool {
  any party in matter.parties { may_be(ours, party) }
}

spec fn may_be(ours: [Spelling], party: Party) -> Bool {
  any our in ours {
    any their in spellings(party.name, party.former_names) { our.resembles(their) }
  }
}

// Whether this is one of the intake's possible matches.
pub spec fn is_match(found: Match, register: Register, docket: Docket, subject: Subject) -> Bool {
  is_matter_match(found, register, subject) or is_prospect_match(found, docket, subject)
}

pub fn screen(officer: Officer, register: Register, docket: Docket, subject: Subject) -> Screening {
  claim result.is_of(register, docket, subject)

  // No matter, prospect, entity or former name is passed over, and nothing else is listed. Each
  // match has the id that its review is kept under.
  claim every found: Match {
    result.matches.has(found) == is_match(found, register, docket, subject)
  }

  sought = sought_for(subject)
  ids = register.ids(officer).filter(matter_id => matter_id != subject.intake_id)
  var matches = List<Match>()
  for done, matter_id in ids {
    invariant every found: Match {
      matches.has(found)
        == (ids[..done].has(found.case_id) and is_matter_match(found, register, subject))
    }

    more = matches_with_matter(matter_id, register.listed(officer, matter_id), sought)
    prove every found: Match {
      more.has(found) == (found.case_id == matter_id and is_matter_match(found, register, subject))
    }

    matches.append(more)
  }

  add_prospect_matches(edit matches, officer, docket, subject, sought)
  Screening { subject, sought, register: copy register, docket: copy docket, matches }
}

// What's worked out once for each entity. `digest` stands for its `Connection`.
type Sought { spellings: List<Spelling>, digest: Text }

fn sought_for(subject: Subject) -> List<Sought> {
  claim result.size == subject.map.entities.size
  claim every i, entity in subject.map.entities {
    result[i].spellings == spellings(entity.name, entity.former_names)
  }

  (terms, connections) = (subject.terms(), subject.connections())
  List.filled_by(subject.map.entities.size, position => {
    entity = subject.map.entities[position]
    Sought {
      spellings: spellings(entity.name, entity.former_names),
      digest: digest_of(terms, connections.of(entity)),
    }
  })
}

pub fn spellings(name: Str, former_names: [Name]) -> List<Spelling> {
  claim result.has(Spelling(name))
  claim every former in former_names { result.has(Spelling(former)) }

  [Spelling(name)] + former_names.map(former => Spelling(former))
}

// Whether each entity may be in the matter. A large matter's spellings wouldn't fit in the
// processor's cache, so this takes one party at a time.
fn which_may_be_in(matter: Matter, sought: [Sought]) -> List<Bool> {
  claim result.size == sought.size
  claim every i, entity in sought { result[i] == may_be_in(entity.spellings, matter) }

  var is_found = List.filled(sought.size, false)
  for done, party in matter.parties {
    invariant every i, entity in sought {
      is_found[i] == any k in 0..done { may_be(entity.spellings, matter.parties[k]) }
    }

    theirs = spellings(party.name, party.former_names)
    is_found = List.filled_by(sought.size, i => is_found[i] or sought[i].is_like(theirs))
  }

  is_found
}

inline fn Sought.is_like(self, theirs: [Spelling]) -> Bool {
  @spellings.any(our => theirs.any(their => our.resembles(their)))
}

// Stands for what every verdict on the intake depends on. An intake that was decided before these
// counted has none, so its matches keep their ids.
fn Subject.terms(self) -> Text {
  if @likeness_version == 0 { return "" }
  digest("{@likeness_version} {json.encode(roster(@parties))}")
}

fn digest_of(terms: Str, shown: Connection) -> Text { digest(terms + json.encode(shown)) }

fn digest(text: Str) -> Text { codec.hex(sha256.sha256(text)[..16]) }
