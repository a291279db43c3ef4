// A summary of some texts, by their checksums. Comparing two rules out most words that one name
// might split and the other write whole.

// A text's checksum is four sums of its characters, of six bits each. An empty text's is 0.
pub fn checksum_of(chars: [Char]) -> u32 {
  var sums: u32 = 0
  for char in chars {
    mixed = u32(Int(char)) *% 0x9e37_79b1
    sums = (sums + (((mixed ^ (mixed >> 15)) *% 0x85eb_ca6b) & 0x3f3f_3f3f)) & 0x3f3f_3f3f
  }

  sums
}

// Some texts, with a bit for each of each one's sums. So adding a word to them all is a rotation.
pub type TextSet { sums: [u64; 4] = [0; 4] }

pub fn TextSet.new() -> TextSet { TextSet {} }
pub fn TextSet.of(checksum: u32) -> TextSet { TextSet { sums: [1; 4] }.followed_by(checksum) }

pub fn TextSet.followed_by(self, checksum: u32) -> TextSet {
  var longer = TextSet()
  for i in 0..4 {
    longer.sums[i] = @sums[i].rotate_left((checksum >> (8 * i)) & 63)
  }

  longer
}

pub fn TextSet.add(edit self, other: TextSet) {
  for i in 0..4 { @sums[i] |= other.sums[i] }
}

// This is false only if they have no text in common.
pub inline fn TextSet.may_meet(self, other: TextSet) -> Bool {
  var least = u64.max_value()
  for i in 0..4 { least = min(least, @sums[i] & other.sums[i]) }
  least != 0
}
