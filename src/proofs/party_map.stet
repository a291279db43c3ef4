// Why every name in the answers reaches the map. The sketch gets them all and only grows, ties
// spread along its holdings, and only those who have no tie are dropped.
part of party_map

spec fn Entity.is_unmeasured(self) -> Bool { @ties.is_empty() and @stake_in_a_party.top() == 0 }

spec fn Entity.has_same_names(self, other: Entity) -> Bool {
  @name == other.name and @identity == other.identity and @former_names == other.former_names
}

spec fn are_between(holdings: [Holding], count: Int) -> Bool {
  every held in holdings { held.owner < count and held.company < count }
}

spec fn Sketch.is_valid(self) -> Bool {
  (every identity, position in @positions { @entities.get(position)?.identity == some(identity) })
    and (every i, entity in @entities {
      @positions.get(entity.identity) == some(i) and entity.is_unmeasured()
    })
    and every key, held in @holdings {
      key == (held.owner, held.company)
        and held.owner < @entities.size
        and held.company < @entities.size
    }
}

spec fn Sketch.extends(self, earlier: Sketch) -> Bool {
  earlier.entities.size <= @entities.size
    and (every identity, position in earlier.positions {
      @positions.get(identity) == some(position)
    })
    and (every key, _ in earlier.holdings { @holdings.has(key) })
    and every i, entity in earlier.entities {
      @entities[i].name == entity.name
        and @entities[i].identity == entity.identity
        and every name in entity.former_names { @entities[i].former_names.has(name) }
    }
}

spec fn Sketch.has_at(self, position: Size, name: Name) -> Bool {
  @positions.get(names.identity(name)) == some(position)
    and @entities.get(position) is some(entity)
    and entity.goes_by(name)
}

// A holding's owner and company.
spec fn ends(subject: Size, other: Size, is_owner: Bool) -> (Size, Size) {
  if is_owner { (other, subject) } else { (subject, other) }
}

spec fn Sketch.has_stakes(self, subject: Size, given: Stakes, are_owners: Bool) -> Bool {
  every stake in given.stakes {
    @positions.get(names.identity(stake.name)) is some(other)
      and @has_at(other, stake.name)
      and @holdings.has(ends(subject, other, are_owners))
  }
}

spec fn Sketch.reflects(self, answer: Answer) -> Bool {
  subject = @positions.get(names.identity(answer.about())) else return false
  entity = @entities.get(subject) else return false
  entity.goes_by(answer.about()) and match answer {
    :former_names(given) => every name in given.names { entity.former_names.has(name) }
    :owners(given) => @has_stakes(subject, given, true)
    :subsidiaries(given) => @has_stakes(subject, given, false)
  }
}

proof fn stays_reflected(earlier: Sketch, later: Sketch, answer: Answer) {
  require earlier.reflects(answer), later.extends(earlier)
  claim later.reflects(answer)
}

spec fn PartyMap.is_tied(self, position: Int) -> Bool {
  @entities.get(position) is some(entity) and not entity.ties.is_empty()
}

spec fn PartyMap.has_stake(self, position: Int) -> Bool {
  @entities.get(position) is some(entity) and entity.stake_in_a_party.top() != 0
}

spec fn PartyMap.has_same_names(self, other: PartyMap) -> Bool {
  @holdings == other.holdings
    and @entities.size == other.entities.size
    and every i, entity in @entities { entity.has_same_names(other.entities[i]) }
}

spec fn PartyMap.ties_follow_holdings(self) -> Bool {
  every held in @holdings {
    (if @is_tied(held.owner) { @is_tied(held.company) })
      and (if @has_stake(held.company) { @is_tied(held.owner) })
  }
}

proof fn reaches_a_party(
  holders: [Int],
  i: Int,
  stakes: Map<Int, Fraction>,
  parties: [Int],
  holdings: [Holding],
) {
  require ownership.leads_to(holders, parties, holdings), ownership.goes_down(stakes, holdings)
  require 0 <= i < holders.size, stakes.has(holders[i])
  claim any party in parties { stakes.has(party) }
  decreases i

  prove every j in 0..i {
    if stakes.has(holders[j]) {
      any party in parties { stakes.has(party) }
    }
  } by {
    reaches_a_party(holders, j, stakes, parties, holdings)
  }
}

spec fn Entity.is_kept_as(self, kept: Entity) -> Bool {
  kept.has_same_names(self) and kept.stake_in_a_party == @stake_in_a_party
}

spec fn PartyMap.is_tied_part_of(self, all: PartyMap) -> Bool {
  (every entity in all.entities {
    entity.ties.is_empty() or any kept in @entities { entity.is_kept_as(kept) }
  })
    and every kept in @entities {
      any entity in all.entities { not entity.ties.is_empty() and entity.is_kept_as(kept) }
    }
}

proof fn reaches_the_map(sketch: Sketch, measured: PartyMap, tied: PartyMap, answer: Answer) {
  require sketch.is_valid(), sketch.reflects(answer)
  require measured.entities.size == sketch.entities.size
  require every i, entity in measured.entities { entity.has_same_names(sketch.entities[i]) }
  require measured.holdings == sketch.holdings.values(), measured.ties_follow_holdings()
  require tied.is_tied_part_of(measured)
  claim tied.reflects(answer)
}
