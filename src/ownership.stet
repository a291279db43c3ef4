// Indirect stakes. Companies and people are numbered from 0.
//
// A holder's stake in itself is the whole. Its stake in another company is the sum, over that
// company's owners, of the owner's share times the holder's stake in that owner. Without circles,
// that multiplies along each chain and adds the chains. With circles it's a system of equations,
// which is solved exactly, so nothing ever goes round and round.
import graph { Components, Graph }
import ./fraction { Fraction }

pub data Holding { owner: Size, company: Size, share: Fraction }

// The arithmetic on one map needed more than its budget.
pub data TooTangled {}

// The shares in this company add up to more than the whole.
pub data OverOwned { company: Size }

// Exact fractions can grow without limit. This counts work and not time, so that whether a map is
// accepted depends on that map alone.
pub type Budget { left: Int }

// This is a few tenths of a second, and other writers wait meanwhile.
pub fn Budget.new() -> Budget { Budget { left: 30_000_000 } }

pub fn Budget.times(edit self, a: Fraction, b: Fraction) -> Fraction {
  @spend_on(a, b)
  a.times(b)
}

fn Budget.plus(edit self, a: Fraction, b: Fraction) -> Fraction {
  @spend_on(a, b)
  a.plus(b)
}

// Adds `a` times `b` to `total`.
fn Budget.accumulate(edit self, edit total: Fraction, a: Fraction, b: Fraction) {
  product = @times(a, b)
  total = @plus(total, product)
}

fn Budget.spend_on(edit self, a: Fraction, b: Fraction) {
  words = (a.bit_length() + b.bit_length()) / 64
  @left -= (words + 1) * (words + 50)
  if @left < 0 { fail TooTangled {} }
}

pub type Ownership {
  // For each company, the holdings in it.
  owners: List<List<Holding>>,
  // Its edges go from an owner to a company.
  downward: Graph,
  upward: Graph,
  circles: Components,
  pub readonly holdings: ProofOnly<List<Holding>>,
}
  claim every held in @holdings {
    @downward.has_edge(held.owner, u32.wrap(held.company))
      and @upward.has_edge(held.company, u32.wrap(held.owner))
  }
  claim @upward.has_edges_among(@holdings.map(held => (Int(held.company), Int(held.owner))))

// Whoever has a stake in an owner has one in its companies.
pub spec fn goes_down(stakes: Map<Int, Fraction>, holdings: [Holding]) -> Bool {
  every held in holdings {
    if stakes.has(held.owner) { stakes.has(held.company) }
  }
}

// Each holder is one of the companies, or an owner of an earlier holder.
pub spec fn leads_to(holders: [Int], companies: [Int], holdings: [Holding]) -> Bool {
  every i, holder in holders {
    companies.has(holder) or any j in 0..i {
      any held in holdings { held.owner == holder and held.company == holders[j] }
    }
  }
}

// Only ask it about those who have a stake in one of the parties, since other shares aren't
// checked.
pub fn Ownership.new(
  count: Size,
  holdings: [Holding],
  parties: [Int],
  edit budget: Budget,
) -> Ownership {
  claim if succeeds { result.holdings == holdings }

  var owners = List.filled(count, List<Holding>())
  for holding in holdings { owners[holding.company].push(holding) }

  down = holdings.map(held => (Int(held.owner), Int(held.company))).sorted()
  up = holdings.map(held => (Int(held.company), Int(held.owner)))
  downward = Graph.from_edges(count, down) else panic("holdings are between entities")
  upward = Graph.from_edges(count, up) else panic("holdings are between entities")
  circles = upward.strongly_connected_components()
  structure = Ownership { owners, circles, downward, upward, holdings: proof_only(holdings) }
  structure.check_shares(parties, edit budget)
  structure
}

// An owner who is tied to no party has been cut off by a correction, so its shares don't count.
fn Ownership.check_shares(self, parties: [Int], edit budget: Budget) {
  // allow(slow-guard): it's one pass over the holders, for a whole map.
  tied = Set.of(@downward.reachable(@holders_of(parties)).map(company => Int(company)))
  for company, held in @owners {
    var total = Fraction.zero()
    for holding in held {
      if tied.has(holding.owner) { total = budget.plus(total, holding.share) }
    }

    if total.exceeds(Fraction.one()) { fail OverOwned { company } }
  }
}

// Returns these companies and then everyone who has a stake in one of them, nearest first.
pub fn Ownership.holders_of(self, companies: [Int]) -> List<Int> {
  claim every company in companies { result.has(company) }
  claim every held in @holdings {
    if result.has(held.company) { result.has(held.owner) }
  }

  claim leads_to(result, companies, @holdings)

  // allow(slow-guard): it's one pass over the companies, for a whole map.
  @upward.reachable(companies).map(holder => Int(holder))
}

// Returns the holder's stake in each company where it has one, including itself.
pub fn Ownership.stakes_of(self, holder: Size, edit budget: Budget) -> Map<Int, Fraction> {
  claim if succeeds { result.has(holder) and goes_down(result, @holdings) }

  var stakes = Map<Int, Fraction>()
  stakes[holder] = Fraction.one()

  // allow(slow-guard): the list has one item.
  reached = @downward.reachable([holder])

  // A company that's in no circle is a circle of one here. Its owners' circles come before its own.
  held = reached[1..].sorted_by(company => @circles.labels[company])
  circles = held.chunks_by(company => @circles.labels[company])
  for done, circle in circles {
    invariant every company: Int {
      stakes.has(company) == (company == holder or any i in 0..done { lists(circles[i], company) })
    }

    @solve_circle(circle, edit stakes, edit budget)
  }

  prove every company in held {
    any circle in circles { circle.has(company) }
  }

  prove every company: Int {
    stakes.has(company) == (company == holder or lists(held, company))
  }

  prove every company: Int { stakes.has(company) == lists(reached, company) }
  stakes
}

spec fn lists(companies: [u32], company: Int) -> Bool {
  any listed in companies { listed == company }
}

// Says that a stake is `known`, plus a multiple of the stake in each of some members of its circle.
// Those go by their position in the circle.
type Equation { known: Fraction, unknown: Map<Int, Fraction> = Map() }

fn Equation.add(edit self, weight: Fraction, other: Equation, edit budget: Budget) {
  budget.accumulate(edit @known, weight, other.known)
  for position, multiple in other.unknown {
    budget.accumulate(edit @unknown.get_or_insert(position, Fraction.zero()), weight, multiple)
  }
}

// Adds the circle's members to `stakes`, by Gaussian elimination.
fn Ownership.solve_circle(
  self,
  circle: [u32],
  edit stakes: Map<Int, Fraction>,
  edit budget: Budget,
) {
  claim if succeeds {
    every company: Int {
      stakes.has(company) == ((old stakes).has(company) or lists(circle, company))
    }
  }

  var positions = Map<Int, Int>(), reduced = List<Equation>()
  for position, company in circle { positions[company] = position }

  for company in circle {
    var equation = Equation { known: Fraction.zero() }
    for holding in @owners[company] {
      if stakes.get(holding.owner) is some(stake) {
        budget.accumulate(edit equation.known, holding.share, stake)
      } else if positions.get(holding.owner) is some(position) {
        edit multiple = equation.unknown.get_or_insert(position, Fraction.zero())
        multiple = budget.plus(multiple, holding.share)
      }
    }

    reduced.push(equation.reduced_by(reduced, edit budget))
  }

  for position, equation in reverse reduced {
    var stake = copy equation.known
    for later, multiple in equation.unknown {
      solved = stakes.get(circle[later]) else panic("later members are solved first")
      budget.accumulate(edit stake, multiple, solved)
    }

    stakes[circle[position]] = stake
  }
}

// Rewrites the equation of the member who comes after `earlier`, so that it names only later ones.
fn Equation.reduced_by(take self, earlier: [Equation], edit budget: Budget) -> Equation {
  while @unknown.keys().min() is some(position) and position < earlier.size {
    weight = @unknown.swap_remove(position) else panic("it's one of the keys")
    @add(weight, earlier[position], edit budget)
  }

  // The part of itself that the company owns. It's never all, since nobody is more than wholly
  // owned, and a chain comes in from the holder.
  own_part = @unknown.swap_remove(earlier.size) else return self
  var scaled = Equation { known: Fraction.zero() }
  scaled.add(own_part.geometric_sum() else panic("a circle has a way in"), self, edit budget)
  scaled
}
