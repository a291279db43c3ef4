// The map that a lawyer's answers draw: who is tied to the named parties, and how strongly.
import ./answers { Answer, NamedParty, Refusal, Side, Stakes }
import ./fraction { Fraction }
import ./names { Name }
import ./ownership { Budget, Holding, OverOwned, Ownership, TooTangled }

// Quotas for one intake. Former names count as names.
const max_names = 1_000
const max_stakes = 4_000

// The named parties come first. Holdings and ties refer to entities by position.
pub data PartyMap { entities: List<Entity>, holdings: List<Holding> }

// A company or a person.
pub data Entity {
  name: Name,
  identity: Text,
  former_names: List<Name> = [],
  // The strongest tie to each side that it has one to.
  ties: List<Tie> = [],
  // The most that it holds of any named party, directly or not.
  stake_in_a_party: Fraction,
}

// `through` has a stake in both the party and the entity, and `stake` is the product of the two.
// So `through` is the party itself for its subsidiary, and the entity itself for an owner.
pub data Tie { side: Side, party: Size, through: Size, stake: Fraction }

pub fn draw(parties: [NamedParty], given: [Answer]) -> PartyMap {
  var sketch = Sketch {}
  for party in parties {
    if sketch.positions.has(names.identity(party.name)) { fail Refusal.named_twice(party.name) }
    _ = sketch.place(party.name)
  }

  for answer in given { sketch.add(answer) }

  var map = PartyMap { entities: sketch.entities, holdings: sketch.holdings.values() }
  map.measure_ties(parties) catch problem {
    fail match problem {
      OverOwned(over) => Refusal.over_owned(map.entities[over.company].name)
      TooTangled(_) => Refusal.too_tangled
    }
  }

  map.without_untied()
}

// The names and direct holdings in the answers so far.
type Sketch {
  entities: List<Entity> = [],
  positions: Map<Text, Size> = Map(),
  // By owner and company, since a holding may be given from both of its ends.
  holdings: Map<(Size, Size), Holding> = Map(),
  name_count: Int = 0,
  stake_count: Int = 0,
}

// Returns the position of the entity with this name, which is added if it's new.
fn Sketch.place(edit self, name: Name) -> Size {
  identity = names.identity(name)
  if @positions.get(identity) is some(position) { return position }

  @count_names(1)
  @positions[identity] = @entities.size
  @entities.push(Entity { name, identity, stake_in_a_party: Fraction.zero() })
  @entities.size - 1
}

// Another way of writing an entity's name may be like a client whom the first way isn't like.
fn Sketch.keep_spelling(edit self, position: Size, name: Name) {
  entity = @entities[position]
  if names.read_the_same(entity.name, name) or entity.former_names.has(name) { return }
  @count_names(1)
  @entities[position].former_names.push(name)
}

fn Sketch.count_names(edit self, more: Size) {
  @name_count += more
  if @name_count > max_names { fail Refusal.too_large }
}

fn Sketch.add(edit self, answer: Answer) {
  subject = @place(answer.about())
  match answer {
    :former_names(given) => {
      @count_names(given.names.size)
      @entities[subject].former_names.extend(given.names)
    }
    :owners(given) => for (owner, share) in @place_all(given) {
      @hold(Holding { owner, company: subject, share })
    }
    :subsidiaries(given) => for (company, share) in @place_all(given) {
      @hold(Holding { owner: subject, company, share })
    }
  }
}

fn Sketch.place_all(edit self, given: Stakes) -> List<(Size, Fraction)> {
  @stake_count += given.stakes.size
  if @stake_count > max_stakes { fail Refusal.too_large }

  var seen = Set<Size>(), placed = List<(Size, Fraction)>()
  for stake in given.stakes {
    position = @place(stake.name)
    if not seen.add(position) { fail Refusal.named_twice(stake.name) }
    @keep_spelling(position, stake.name)
    placed.push((position, stake.share.fraction))
  }

  placed
}

fn Sketch.hold(edit self, holding: Holding) {
  Holding { owner, company, share } = holding
  if @holdings.get_or_insert((owner, company), holding).share != share {
    fail Refusal.contradiction(@entities[owner].name, @entities[company].name)
  }
}

fn PartyMap.measure_ties(edit self, parties: [NamedParty]) {
  for position, party in parties {
    tie = Tie { side: party.side, party: position, through: position, stake: Fraction.one() }
    @entities[position].ties.push(tie)
  }

  var budget = Budget()
  structure = Ownership(@entities.size, @holdings, edit budget)
  for holder in structure.holders_of(List.filled_by(parties.size, position => position)) {
    stakes = structure.stakes_of(holder, edit budget)
    for side in Side.all {
      (party, held) = largest_stake(parties, side, stakes) else continue
      if held.exceeds(@entities[holder].stake_in_a_party) {
        @entities[holder].stake_in_a_party = held
      }

      for company, stake in stakes {
        @entities[company].offer(Tie {
          side,
          party,
          through: holder,
          stake: budget.times(held, stake),
        })
      }
    }
  }
}

// Returns the party on this side in which the stake is largest, and that stake.
fn largest_stake(
  parties: [NamedParty],
  side: Side,
  stakes: Map<Int, Fraction>,
) -> (Size, Fraction)? {
  var largest: (Size, Fraction)? = none
  for position, party in parties {
    stake = stakes.get(position) else continue
    if party.side == side and (largest is not some((_, most)) or stake.exceeds(most)) {
      largest = (position, stake)
    }
  }

  largest
}

// Of two equal ties the first stays, which goes through the nearer holder.
fn Entity.offer(edit self, take tie: Tie) {
  at = @ties.find_where(known => known.side == tie.side) else return @ties.push(tie)
  if tie.stake.exceeds(@ties[at].stake) { @ties[at] = tie }
}

// A corrected answer can leave others that are about someone who is no longer tied to any party.
fn PartyMap.without_untied(take self) -> PartyMap {
  var entities = List<Entity>(), moved_to = List<Size?>()
  for entity in take @entities {
    moved_to.push(if entity.ties.is_empty() { none } else { entities.size })
    if not entity.ties.is_empty() { entities.push(entity) }
  }

  for edit entity in entities {
    for edit tie in entity.ties {
      tie.through = moved_to[tie.through] else panic("a party's holder is tied to it")
    }
  }

  holdings = @holdings.filter_map(holding => {
    Holding {
      ..holding,
      owner: try moved_to[holding.owner],
      company: try moved_to[holding.company],
    }
  })

  PartyMap { entities, holdings }
}
