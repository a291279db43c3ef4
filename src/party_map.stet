// The map that a lawyer's answers draw: who is tied to the named parties, and how strongly.
part proofs/party_map

import ./answers { Answer, NamedParty, Refusal, Side, Stakes }
import ./fraction { Fraction }
import ./likeness
import ./names { Name }
import ./ownership { Budget, Holding, OverOwned, Ownership, TooTangled }

// Quotas for one intake. Former names count as names.
const max_names = 1_000
const max_stakes = 4_000

// The named parties come first. Holdings and ties refer to entities by position.
pub data PartyMap { entities: List<Entity>, holdings: List<Holding> }

// A company or a person.
pub data Entity {
  name: Name,
  identity: Text,
  former_names: List<Name> = [],
  // The strongest tie to each side that it has one to.
  ties: List<Tie> = [],
  // The most that it holds of any named party, directly or not.
  stake_in_a_party: Fraction,
}

// `through` has a stake in both the party and the entity, and `stake` is the product of the two.
// So `through` is the party itself for its subsidiary, and the entity itself for an owner.
pub data Tie { side: Side, party: Size, through: Size, stake: Fraction }

// Whether screening this entity compares the name.
pub spec fn Entity.goes_by(self, name: Name) -> Bool {
  @name == name or likeness.read_the_same(@name, name) or @former_names.has(name)
}

pub spec fn PartyMap.has_name(self, name: Name) -> Bool {
  any entity in @entities {
    entity.identity == names.identity(name) and entity.goes_by(name)
  }
}

// Whether the map has each name in the answer. Only a correction can excuse one, by cutting off
// whomever the answer is about, or leaving them no stake in a party for their owners to share in.
pub spec fn PartyMap.reflects(self, answer: Answer) -> Bool {
  every subject in @entities {
    if subject.identity == names.identity(answer.about()) {
      subject.goes_by(answer.about()) and match answer {
        :former_names(given) => every name in given.names { subject.former_names.has(name) }
        :owners(given) => subject.stake_in_a_party.top() == 0
          or every stake in given.stakes { @has_name(stake.name) }
        :subsidiaries(given) => every stake in given.stakes { @has_name(stake.name) }
      }
    }
  }
}

// Whether the map has every name that was given. One that an earlier release drew may not.
pub fn PartyMap.covers(self, parties: [NamedParty], given: [Answer]) -> Bool {
  claim result
    == ((every party in parties { @has_name(party.name) })
      and every answer in given { @reflects(answer) })

  parties.all(party => @lists(party.name)) and given.all(answer => @covers_answer(answer))
}

fn PartyMap.covers_answer(self, answer: Answer) -> Bool {
  claim result == @reflects(answer)

  identity = names.identity(answer.about())
  for subject in @entities {
    if subject.identity != identity { continue }
    has_the_rest = match answer {
      :former_names(given) => given.names.all(name => subject.former_names.has(name))
      :owners(given) =>
        subject.stake_in_a_party.is_zero() or given.stakes.all(stake => @lists(stake.name))
      :subsidiaries(given) => given.stakes.all(stake => @lists(stake.name))
    }

    if not (subject.has_spelling(answer.about()) and has_the_rest) { return false }
  }

  true
}

fn PartyMap.lists(self, name: Name) -> Bool {
  claim result == @has_name(name)

  identity = names.identity(name)
  @entities.any(entity => entity.identity == identity and entity.has_spelling(name))
}

fn Entity.has_spelling(self, name: Name) -> Bool {
  claim result == @goes_by(name)

  likeness.read_the_same(@name, name) or @former_names.has(name)
}

pub fn draw(parties: [NamedParty], given: [Answer]) -> PartyMap {
  claim if succeeds {
    every party in parties { result.has_name(party.name) }
  }

  claim if succeeds {
    every answer in given { result.reflects(answer) }
  }

  var sketch = Sketch {}
  for done, party in parties {
    invariant sketch.is_valid() and sketch.entities.size == done
    invariant every i in 0..done {
      sketch.entities[i].name == parties[i].name
        and sketch.entities[i].identity == names.identity(parties[i].name)
    }

    if sketch.positions.has(names.identity(party.name)) { fail Refusal.named_twice(party.name) }
    _ = sketch.place(party.name)
  }

  spec named = sketch
  for done, answer in given {
    invariant sketch.is_valid() and sketch.extends(named)
    invariant every earlier in given[..done] { sketch.reflects(earlier) }

    spec before = sketch
    sketch.add(answer)
    prove every earlier in given[..done] { sketch.reflects(earlier) } by {
      stays_reflected(before, sketch, earlier)
    }
  }

  spec sketched = sketch
  var map = PartyMap { entities: sketch.entities, holdings: sketch.holdings.values() }
  map.measure_ties(parties) catch problem {
    fail match problem {
      OverOwned(over) => Refusal.over_owned(map.entities[over.company].name)
      TooTangled(_) => Refusal.too_tangled
    }
  }

  spec measured = map
  tied = map.without_untied()
  prove every answer in given { tied.reflects(answer) } by {
    reaches_the_map(sketched, measured, tied, answer)
  }

  tied
}

// The names and direct holdings in the answers so far.
type Sketch {
  entities: List<Entity> = [],
  positions: Map<Text, Size> = Map(),
  // By owner and company, since a holding may be given from both of its ends.
  holdings: Map<(Size, Size), Holding> = Map(),
  name_count: Int = 0,
  stake_count: Int = 0,
}

// Returns the position of the entity with this name, which is added if it's new.
fn Sketch.place(edit self, name: Name) -> Size {
  proved require @is_valid()
  claim if succeeds { @is_valid() and @extends(old self) }
  claim if succeeds { @positions.get(names.identity(name)) == some(result) }
  claim if succeeds and not (old @positions).has(names.identity(name)) {
    result == (old @entities).size
      and @entities.size == result + 1
      and @entities[result].name == name
  }

  identity = names.identity(name)
  if @positions.get(identity) is some(position) { return position }

  @count_names(1)
  @positions[identity] = @entities.size
  @entities.push(Entity { name, identity, stake_in_a_party: Fraction.zero() })
  @entities.size - 1
}

// Another way of writing an entity's name may be like a client whom the first way isn't like.
fn Sketch.keep_spelling(edit self, position: Size, name: Name) {
  proved require @is_valid()
  claim if succeeds { @is_valid() and @extends(old self) }
  claim if succeeds {
    @entities.get(position) is some(entity) and entity.goes_by(name)
  }

  if @entities[position].has_spelling(name) { return }
  @count_names(1)
  @entities[position].former_names.push(name)
}

fn Sketch.count_names(edit self, more: Size) {
  @name_count += more
  if @name_count > max_names { fail Refusal.too_large }
}

fn Sketch.add(edit self, answer: Answer) {
  proved require @is_valid()
  claim if succeeds { @is_valid() and @extends(old self) }
  claim if succeeds { @reflects(answer) }

  subject = @place(answer.about())
  @keep_spelling(subject, answer.about())
  match answer {
    :former_names(given) => {
      @count_names(given.names.size)
      @entities[subject].former_names.extend(given.names)
    }
    :owners(given) => @add_stakes(subject, given, are_owners: true)
    :subsidiaries(given) => @add_stakes(subject, given, are_owners: false)
  }
}

fn Sketch.add_stakes(edit self, subject: Size, given: Stakes, are_owners: Bool) {
  proved require subject < @entities.size
  proved require @is_valid()
  claim if succeeds { @is_valid() and @extends(old self) }
  claim if succeeds { @has_stakes(subject, given, are_owners) }

  placed = @place_all(given)
  for done, (other, share) in placed {
    invariant every i in 0..done { @holdings.has(ends(subject, placed[i].0, are_owners)) }

    (owner, company) = if are_owners { (other, subject) } else { (subject, other) }
    @hold(Holding { owner, company, share })
  }
}

fn Sketch.place_all(edit self, given: Stakes) -> List<(Size, Fraction)> {
  proved require @is_valid()
  claim if succeeds { @is_valid() and @extends(old self) }
  claim if succeeds {
    result.size == given.stakes.size
      and every i, stake in given.stakes { @has_at(result[i].0, stake.name) }
  }

  @stake_count += given.stakes.size
  if @stake_count > max_stakes { fail Refusal.too_large }

  var seen = Set<Size>(), placed = List<(Size, Fraction)>()
  for done, stake in given.stakes {
    invariant @is_valid() and @extends(old self) and placed.size == done
    invariant every i in 0..done { @has_at(placed[i].0, given.stakes[i].name) }

    position = @place(stake.name)
    if not seen.add(position) { fail Refusal.named_twice(stake.name) }
    @keep_spelling(position, stake.name)
    placed.push((position, stake.share.fraction))
  }

  placed
}

fn Sketch.hold(edit self, holding: Holding) {
  proved require holding.owner < @entities.size and holding.company < @entities.size
  proved require @is_valid()
  claim if succeeds { @is_valid() and @extends(old self) }
  claim if succeeds { @holdings.has((holding.owner, holding.company)) }

  Holding { owner, company, share } = holding
  if @holdings.get_or_insert((owner, company), holding).share != share {
    fail Refusal.contradiction(@entities[owner].name, @entities[company].name)
  }
}

fn PartyMap.measure_ties(edit self, parties: [NamedParty]) {
  proved require parties.size <= @entities.size and are_between(@holdings, @entities.size)
  proved require every entity in @entities { entity.is_unmeasured() }
  claim if succeeds { @has_same_names(old self) and @ties_follow_holdings() }
  claim if succeeds {
    every party in 0..parties.size { @is_tied(party) }
  }

  for position, party in parties {
    tie = Tie { side: party.side, party: position, through: position, stake: Fraction.one() }
    @entities[position].ties.push(tie)
  }

  var budget = Budget()
  named = List.filled_by(parties.size, position => position)
  structure = Ownership(@entities.size, @holdings, named, edit budget)
  holders = structure.holders_of(named)
  prove every party in 0..parties.size { named[party] == party and holders.has(party) }
  for done, holder in holders {
    invariant every earlier in holders[..done] { @is_tied(earlier) }
    invariant every i in 0..@entities.size {
      if @has_stake(i) { holders.has(i) }
    }

    invariant every held in @holdings {
      if @is_tied(held.owner) { @is_tied(held.company) or holders[done..].has(held.owner) }
    }

    stakes = structure.stakes_of(holder, edit budget)
    proof reaches_a_party(holders, done, stakes, named, @holdings)
    @tie_through(holder, stakes, parties, edit budget)
  }
}

// Ties everything that this holder has a stake in to the parties among them.
fn PartyMap.tie_through(
  edit self,
  holder: Size,
  stakes: Map<Int, Fraction>,
  parties: [NamedParty],
  edit budget: Budget,
) {
  proved require any party in 0..parties.size { stakes.has(party) }
  claim if succeeds { @has_same_names(old self) }
  claim if succeeds {
    every i in 0..@entities.size {
      @is_tied(i) == ((old self).is_tied(i) or stakes.has(i))
        and (i == holder or @has_stake(i) == (old self).has_stake(i))
    }
  }

  for sides_done, side in Side.all {
    invariant every i in 0..@entities.size {
      @is_tied(i)
        == ((old self).is_tied(i)
          or (stakes.has(i)
            and any p, party in parties { stakes.has(p) and Int(party.side) < sides_done }))
    }

    (party, held) = largest_stake(parties, side, stakes) else continue
    if held.exceeds(@entities[holder].stake_in_a_party) {
      @entities[holder].stake_in_a_party = held
    }

    spec before = self
    for company, stake in stakes {
      invariant every i in 0..@entities.size {
        @is_tied(i) == (before.is_tied(i) or (stakes.has(i) and not _rest.has(i)))
          and @has_stake(i) == before.has_stake(i)
      }

      tie = Tie { side, party, through: holder, stake: budget.times(held, stake) }
      @entities[company].offer(tie)
    }
  }
}

// Returns the party on this side in which the stake is largest, and that stake.
fn largest_stake(
  parties: [NamedParty],
  side: Side,
  stakes: Map<Int, Fraction>,
) -> (Size, Fraction)? {
  claim (result is not none) == any i, party in parties { party.side == side and stakes.has(i) }

  var largest: (Size, Fraction)? = none
  for position, party in parties {
    stake = stakes.get(position) else continue
    if party.side == side and (largest is not some((_, most)) or stake.exceeds(most)) {
      largest = (position, stake)
    }
  }

  largest
}

// Of two equal ties the first stays, which goes through the nearer holder.
fn Entity.offer(edit self, take tie: Tie) {
  at = @ties.find_where(known => known.side == tie.side) else return @ties.push(tie)
  if tie.stake.exceeds(@ties[at].stake) { @ties[at] = tie }
}

// A corrected answer can leave others that are about someone who is no longer tied to any party.
fn PartyMap.without_untied(take self) -> PartyMap {
  claim result.is_tied_part_of(old self)

  var entities = List<Entity>(), moved_to = List<Size?>()
  for entity in take @entities {
    moved_to.push(if entity.ties.is_empty() { none } else { entities.size })
    if not entity.ties.is_empty() { entities.push(entity) }
  }

  for edit entity in entities {
    for edit tie in entity.ties {
      tie.through = moved_to[tie.through] else panic("a party's holder is tied to it")
    }
  }

  holdings = @holdings.filter_map(holding => {
    Holding {
      ..holding,
      owner: try moved_to[holding.owner],
      company: try moved_to[holding.company],
    }
  })

  PartyMap { entities, holdings }
}
