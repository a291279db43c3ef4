// Exact fractions of any size, which are never negative. The claims compare by cross-multiplying.
import big { Nat }
import server/store

// It's always in lowest terms, so `==` compares values.
pub type Fraction { numerator: Nat, denominator: Nat } where not denominator.is_zero()
pub Fraction is store.Row

pub spec fn Fraction.top(self) -> Int { @numerator.value() }
pub spec fn Fraction.bottom(self) -> Int { @denominator.value() }

pub fn Fraction.new(numerator: u64, denominator: u64) -> Fraction {
  require denominator > 0
  claim result.top() * denominator == numerator * result.bottom()

  in_lowest_terms(Nat.from_u64(numerator), Nat.from_u64(denominator))
}

pub fn Fraction.zero() -> Fraction { Fraction(0, 1) }
pub fn Fraction.one() -> Fraction { Fraction(1, 1) }

fn in_lowest_terms(numerator: Nat, denominator: Nat) -> Fraction {
  require not denominator.is_zero()
  claim result.top() * denominator.value() == numerator.value() * result.bottom()

  divisor = numerator.gcd(denominator)
  Fraction {
    numerator: divide_exactly(numerator, divisor),
    denominator: divide_exactly(denominator, divisor),
  }
}

// The library's `gcd` isn't proved, so this tests that it gave a true divisor.
fn divide_exactly(number: Nat, divisor: Nat) -> Nat {
  claim result.value() * divisor.value() == number.value()

  division = number.div_rem(divisor) else panic("a common divisor is never zero")
  if not division.remainder.is_zero() { panic("a common divisor leaves no remainder") }
  division.quotient
}

pub fn Fraction.plus(self, other: Fraction) -> Fraction {
  claim result.top() * (@bottom() * other.bottom())
    == (@top() * other.bottom() + other.top() * @bottom()) * result.bottom()

  in_lowest_terms(
    @numerator.mul(other.denominator).add(other.numerator.mul(@denominator)),
    @denominator.mul(other.denominator),
  )
}

pub fn Fraction.times(self, other: Fraction) -> Fraction {
  claim result.top() * (@bottom() * other.bottom()) == (@top() * other.top()) * result.bottom()

  in_lowest_terms(@numerator.mul(other.numerator), @denominator.mul(other.denominator))
}

// Returns 1 + x + x² + …, which is 1 / (1 - x), or none if that sum has no end.
pub fn Fraction.geometric_sum(self) -> Fraction? {
  claim (result is not none) == (@top() < @bottom())
  claim if result is some(sum) { sum.top() * (@bottom() - @top()) == @bottom() * sum.bottom() }

  rest = try @denominator.checked_sub(@numerator)
  if rest.is_zero() { none } else { in_lowest_terms(@denominator, rest) }
}

pub fn Fraction.is_zero(self) -> Bool { @numerator.is_zero() }

pub fn Fraction.is_at_least(self, other: Fraction) -> Bool {
  claim result == (@top() * other.bottom() >= other.top() * @bottom())

  @numerator.mul(other.denominator).compare(other.numerator.mul(@denominator)) >= 0
}

pub fn Fraction.exceeds(self, other: Fraction) -> Bool { not other.is_at_least(self) }

pub fn Fraction.approximate(self) -> F64 {
  @numerator.to_integer().divide_to_float(@denominator.to_integer()) else F64.infinity()
}

// How large its numbers have grown.
pub fn Fraction.bit_length(self) -> Int { max(@numerator.bit_length(), @denominator.bit_length()) }

pub Fraction is Shown {
  fn text(self) -> Text {
    if @denominator == Nat.from_u64(1) { "{@numerator}" } else { "{@numerator}/{@denominator}" }
  }
}

// The part of a company that someone holds directly, which is more than none and at most all of it.
pub type Share { pub readonly fraction: Fraction }

pub Share is Shown {
  fn text(self) -> Text { "{@fraction}" }
}

// A share is always text, so that no client's floating point can round it on the way.
pub Share is FromText {
  misfit = "must be a share such as 12.5% or 1/3, above zero and at most the whole"

  fn read(text: Str) -> Share? {
    (parts, whole) = try if text.strip_suffix("%") is some(number) {
      read_percent(number)
    } else {
      read_ratio(text)
    }

    if 0 < parts <= whole { Share { fraction: Fraction(parts, whole) } } else { none }
  }
}

// A percentage with more places would have a denominator that doesn't fit in a u64.
const max_percent_places = 17

fn read_percent(text: Str) -> (u64, u64)? {
  (units, after_point) = text.cut('.')
  places = after_point else ""
  if units.is_empty() or after_point == "" or places.size > max_percent_places { return none }
  (try "{units}{places}".to_u64(), 100 * u64(10).pow(places.size))
}

fn read_ratio(text: Str) -> (u64, u64)? {
  (parts, whole) = text.cut('/')
  (try parts.to_u64(), try (whole else "1").to_u64())
}
