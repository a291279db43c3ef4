// The letters of a text, and its pairs of neighboring letters in either order. Comparing these
// rules out most texts quickly. Each letter or pair has a bit, which several may share.

// Both are the largest primes that fit, in 64 bits and in 256, since a prime spreads numbers
// evenly. So no letter has bit 61, 62 or 63.
const letter_bits = 61
const pair_bits = 251

pub fn bit_for(char: Char) -> Int { Int(char) % letter_bits }

pub type LetterSet { letters: u64 = 0, pairs: [u64; 4] = [0; 4] }

pub fn LetterSet.new() -> LetterSet { LetterSet {} }

// Adds a letter, and its pair with the one before it. Both are given as the numbers of their bits.
pub fn LetterSet.add(edit self, before: Int, letter: Int) {
  // A product is the same in either order. Its factors are raised so that neither is 0, which would
  // give all of that letter's pairs one bit.
  pair = (before + letter_bits) * (letter + letter_bits) % pair_bits
  @letters |= u64(1) << letter
  @pairs[pair / 64] |= u64(1) << (pair % 64)
}

pub fn LetterSet.shared_with(self, other: LetterSet) -> LetterSet {
  var shared = LetterSet { letters: @letters & other.letters }
  for i in 0..4 { shared.pairs[i] = @pairs[i] & other.pairs[i] }
  shared
}

pub inline fn LetterSet.is_in(self, other: LetterSet) -> Bool {
  (@letters & ~other.letters) == 0 and @count_pairs_outside(other) == 0
}

// Each of two typos brings in at most one letter, and two pairs.
pub inline fn LetterSet.is_nearly_in(self, other: LetterSet, spare_pairs: Int = 0) -> Bool {
  has_at_most_two(@letters & ~other.letters) and @count_pairs_outside(other) <= 4 + spare_pairs
}

fn LetterSet.count_pairs_outside(self, other: LetterSet) -> Int {
  var count = 0
  for i in 0..4 { count += (@pairs[i] & ~other.pairs[i]).count_ones() }
  count
}

// Clearing the lowest bit twice is quicker than counting them all.
pub fn has_at_most_two(bits: u64) -> Bool {
  rest = bits & (bits -% 1)
  (rest & (rest -% 1)) == 0
}
