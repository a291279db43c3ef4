// A slow model of an interview about six companies, from the rules in NOTES.md. It uses none of the
// program's code, not even its fractions.
import ./answers { Side, Topic }

pub const company_count = 6

// Every share is a number of twelfths.
pub const whole = 12

pub data Ratio { top: Int, bottom: Int }

pub fn Ratio.times(self, other: Ratio) -> Ratio {
  Ratio { top: @top * other.top, bottom: @bottom * other.bottom }
}

fn Ratio.is_at_least(self, other: Ratio) -> Bool {
  i128(@top) * i128(other.bottom) >= i128(other.top) * i128(@bottom)
}

pub fn Ratio.written(self) -> Text {
  divisor = @top.gcd(@bottom)
  if divisor == @bottom { "{@top / divisor}" } else { "{@top / divisor}/{@bottom / divisor}" }
}

fn largest(ratios: [Ratio]) -> Ratio {
  var most = Ratio { top: 0, bottom: 1 }
  for ratio in ratios {
    if ratio.is_at_least(most) { most = ratio }
  }

  most
}

pub fn companies() -> List<Int> { List.filled_by(company_count, company => company) }

// Each answer is a list of companies and shares. In one about former names, those just make names.
pub data Told { parties: List<(Int, Side)>, answers: Map<(Int, Topic), List<(Int, Int)>> = Map() }

pub data Held { owner: Int, company: Int, share: Int }

pub fn Told.holdings(self) -> List<Held> {
  var all = List<Held>()
  for (about, topic), listed in @answers {
    for (other, share) in listed {
      if topic is :owners {
        all.push_unique(Held { owner: other, company: about, share })
      }

      if topic is :subsidiaries {
        all.push_unique(Held { owner: about, company: other, share })
      }
    }
  }

  all
}

pub fn Told.can_be_true(self) -> Bool {
  holdings = @holdings()
  @parties.any(((_, side)) => side is :client)
    and Set.of(@parties.map(party => party.0)).size == @parties.size
    and @answers.all(((_, topic), listed) => {
      topic is :former_names or Set.of(listed.map(item => item.0)).size == listed.size
    })
    and Set.of(holdings.map(held => (held.owner, held.company))).size == holdings.size
    and companies().all(company => {
      holdings
          .filter(held => held.company == company and @is_on_the_map(held.owner))
          .sum(held => held.share)
        <= whole
    })
}

fn Told.is_on_the_map(self, company: Int) -> Bool {
  holdings = @holdings()
  companies().any(holder => {
    strongest_chain(holdings, holder, company).top > 0
      and @parties.any(((party, _)) => strongest_chain(holdings, holder, party).top > 0)
  })
}

// The most that one chain of at most `steps` holdings gives the holder.
pub fn strongest_chain(
  holdings: [Held],
  holder: Int,
  company: Int,
  steps: Int = company_count - 1,
) -> Ratio {
  if holder == company { return Ratio { top: 1, bottom: 1 } }
  largest(holdings.filter(held => steps > 0 and held.company == company).map(held => {
    strongest_chain(holdings, holder, held.owner, steps - 1)
      .times(Ratio { top: held.share, bottom: whole })
  }))
}

// The holder's stake in each company is the sum of its stakes in that company's owners, each times
// that owner's share. This solves those equations by Cramer's rule.
fn stakes_of(holdings: [Held], holder: Int) -> List<Ratio> {
  var weights = List.filled(company_count, List.filled(company_count, 0))
  for company in companies() {
    weights[company][company] = whole
    if company == holder or strongest_chain(holdings, holder, company).top == 0 { continue }
    for held in holdings {
      if held.company == company { weights[company][held.owner] -= held.share }
    }
  }

  bottom = determinant(weights)
  companies().map(company => {
    var swapped = copy weights
    for row in companies() {
      swapped[row][company] = if row == holder { whole } else { 0 }
    }

    Ratio { top: determinant(swapped), bottom }
  })
}

fn determinant(rows: [List<Int>]) -> Int {
  first = rows.first() else return 1
  var sum = 0
  for column, weight in first {
    if weight == 0 { continue }
    minor = determinant(rows[1..].map(row => row[..column] + row[column + 1..]))
    sum += if column % 2 == 0 { weight * minor } else { -weight * minor }
  }

  sum
}

// What follows from the answers. `stakes` goes by holder, and then by company.
pub data Web { told: Told, stakes: List<List<Ratio>> }

pub fn Web.new(told: Told) -> Web {
  // Cut-off owners' shares may pass the whole, and then their equations have no solution.
  mapped = companies().filter(company => told.is_on_the_map(company))
  holdings = told.holdings().filter(held => mapped.has(held.owner))
  Web { told, stakes: companies().map(holder => stakes_of(holdings, holder)) }
}

pub fn Web.stake_in_a_party(self, company: Int) -> Ratio {
  largest(@told.parties.map(((party, _)) => @stakes[company][party]))
}

// The strongest tie by way of anyone at all, which is zero if there's none.
pub fn Web.tie(self, company: Int, side: Side) -> Ratio {
  largest(@told.parties
    .filter(party => party.1 == side)
    .flat_map(((party, _)) => { @stakes.map(held => held[party].times(held[company])) }))
}

pub fn Web.is_tied(self, company: Int) -> Bool { Side.all.any(side => @tie(company, side).top > 0) }

pub fn Web.open_questions(self, threshold: Ratio) -> List<(Int, Topic)> {
  var due = List<(Int, Topic)>()
  for company in companies() {
    if @stake_in_a_party(company).is_at_least(threshold) { due.push((company, :owners)) }
    if Side.all.any(side => @tie(company, side).is_at_least(threshold)) {
      due.push((company, :former_names))
      due.push((company, :subsidiaries))
    }
  }

  due.filter(question => not @told.answers.has(question))
}
