// The letters of a text, and its pairs of neighboring letters in either order. Comparing these
// rules out most texts quickly. Each letter or pair has a bit, which several may share.

pub type LetterSet { letters: u64 = 0, pairs: [u64; 4] = [0; 4] }

pub fn LetterSet.new() -> LetterSet { LetterSet {} }

// Adds a letter, and its pair with the one before it. Both are given as the numbers of their bits.
pub fn LetterSet.add(edit self, before: Int, letter: Int) {
  pair = (before + 61) * (letter + 61) % 251
  @letters |= u64(1) << letter
  @pairs[pair / 64] |= u64(1) << (pair % 64)
}

pub fn LetterSet.shared_with(self, other: LetterSet) -> LetterSet {
  var shared = LetterSet { letters: @letters & other.letters }
  for i in 0..4 { shared.pairs[i] = @pairs[i] & other.pairs[i] }
  shared
}

pub inline fn LetterSet.is_in(self, other: LetterSet) -> Bool {
  (@letters & ~other.letters) == 0 and @count_pairs_outside(other) == 0
}

// Each of two typos brings in at most one letter, and two pairs.
pub inline fn LetterSet.is_nearly_in(self, other: LetterSet, spare_pairs: Int = 0) -> Bool {
  has_at_most_two(@letters & ~other.letters) and @count_pairs_outside(other) <= 4 + spare_pairs
}

fn LetterSet.count_pairs_outside(self, other: LetterSet) -> Int {
  var count = 0
  for i in 0..4 { count += (@pairs[i] & ~other.pairs[i]).count_ones() }
  count
}

// Clearing the lowest bit twice is quicker than counting them all.
pub fn has_at_most_two(bits: u64) -> Bool {
  rest = bits & (bits -% 1)
  (rest & (rest -% 1)) == 0
}

// A text's checksum is four sums of its characters, of six bits each. An empty text's is 0.
pub fn checksum_of(chars: [Char]) -> u32 {
  var sums: u32 = 0
  for char in chars {
    mixed = u32(Int(char)) *% 0x9e37_79b1
    sums = (sums + (((mixed ^ (mixed >> 15)) *% 0x85eb_ca6b) & 0x3f3f_3f3f)) & 0x3f3f_3f3f
  }

  sums
}

// Some texts, with a bit for each of each one's sums. So adding a word to them all is a rotation.
pub type TextSet { sums: [u64; 4] = [0; 4] }

pub fn TextSet.new() -> TextSet { TextSet {} }
pub fn TextSet.of(checksum: u32) -> TextSet { TextSet { sums: [1; 4] }.followed_by(checksum) }

pub fn TextSet.followed_by(self, checksum: u32) -> TextSet {
  var longer = TextSet()
  for i in 0..4 {
    longer.sums[i] = @sums[i].rotate_left((checksum >> (8 * i)) & 63)
  }

  longer
}

pub fn TextSet.add(edit self, other: TextSet) {
  for i in 0..4 { @sums[i] |= other.sums[i] }
}

// This is false only if they have no text in common.
pub inline fn TextSet.may_meet(self, other: TextSet) -> Bool {
  var least = u64.max_value()
  for i in 0..4 { least = min(least, @sums[i] & other.sums[i]) }
  least != 0
}
