// Each row is an owner, a company and a percentage.
fn holdings_from(rows: [(Size, Size, u64)]) -> List<Holding> {
  rows.map(((owner, company, percent)) => Holding { owner, company, share: Fraction(percent, 100) })
}

fn stake(holdings: [Holding], holder: Size, company: Size) -> Fraction {
  var budget = Budget()
  ownership = Ownership(6, holdings, [0, 1, 2, 3, 4, 5], edit budget)
  ownership.stakes_of(holder, edit budget).get(company) else Fraction.zero()
}

test "stakes multiply along a chain, and add across chains" {
  holdings = holdings_from([(0, 1, 50), (0, 2, 30), (1, 3, 30), (2, 3, 40), (0, 3, 1)])
  expect stake(holdings, 0, 3) == Fraction(28, 100)
  expect stake(holdings, 3, 0) == Fraction.zero()
}

test "what a company owns of itself belongs to its outside owners" {
  // 1 owns half of 2, which owns 40% of 1. So 0's 20% is a quarter of the 80% that's left.
  holdings = holdings_from([(0, 1, 20), (1, 2, 50), (2, 1, 40)])
  expect stake(holdings, 0, 1) == Fraction(1, 4)
  expect stake(holdings, 0, 2) == Fraction(1, 8)
  expect stake(holdings, 1, 2) == Fraction(1, 2)
}

test "companies that wholly own each other have whole stakes, and no more" {
  holdings = holdings_from([(0, 1, 100), (1, 2, 100), (2, 0, 100)])
  expect stake(holdings, each(0..3), each(0..3)) == Fraction.one()
}

test "a company can't be more than wholly owned" {
  expect stake(holdings_from([(0, 2, 60), (1, 2, 41)]), 0, 2) fails OverOwned { company: 2 }
}

test "the arithmetic stops when its budget is spent" {
  var budget = Budget { left: 1_000 }
  chain = List.filled_by(5, i => Holding {
    owner: i,
    company: i + 1,
    share: Fraction(1, u64.max_value()),
  })

  expect Ownership(6, chain, [0], edit budget).stakes_of(0, edit budget) fails TooTangled {}
}

type Node = Int where 0 <= it < 6
type Twelfths = u64 where 1 <= it <= 12

// Leaves out each holding that would make a company more than wholly owned.
fn possible(rows: [(Node, Node, Twelfths)]) -> List<Holding> {
  var taken: [u64; 6] = [0; 6], holdings = List<Holding>()
  for (owner, company, twelfths) in rows {
    if taken[company] + twelfths > 12 { continue }
    taken[company] += twelfths
    holdings.push(Holding { owner, company, share: Fraction(twelfths, 12) })
  }

  holdings
}

// The plain version, which follows every chain of at most `steps` holdings.
fn sum_of_chains(holdings: [Holding], holder: Size, company: Size, steps: Int) -> Fraction {
  if company == holder { return Fraction.one() }
  var sum = Fraction.zero()
  for holding in holdings {
    if steps > 0 and holding.company == company {
      sum = sum.plus(holding.share.times(sum_of_chains(holdings, holder, holding.owner, steps - 1)))
    }
  }

  sum
}

test "without circles, a stake is the sum of its chains" (
  rows: [(Node, Node, Twelfths)],
  holder: Node,
) {
  holdings = possible(rows.filter(row => row.0 < row.1))
  for company in 0..6 {
    expect stake(holdings, holder, company) == sum_of_chains(holdings, holder, company, 6)
  }
}

// Only one set of stakes meets the equations and is zero wherever no chain leads.
test "with circles, stakes meet their definition" (rows: [(Node, Node, Twelfths)], holder: Node) {
  holdings = possible(rows)
  stakes = List.filled_by(6, company => stake(holdings, holder, company))
  for company, found in stakes {
    var sum = Fraction.zero()
    for holding in holdings.filter(holding => holding.company == company) {
      sum = sum.plus(holding.share.times(stakes[holding.owner]))
    }

    expect found == if company == holder { Fraction.one() } else { sum }
    expect not found.exceeds(Fraction.one())
    has_chain = sum_of_chains(holdings, holder, company, 5) != Fraction.zero()
    expect has_chain == (found != Fraction.zero())
  }
}
