// Comparing two words, allowing for typos.
import unicode
import ./letter_sets
import ./text_sets

// `letters` has a bit for each character, which several may share. `first` and the typos that its
// length allows are kept beside it, since most comparisons need only those.
pub type Word {
  pub readonly chars: List<Char>,
  first: Char?,
  typos: u8,
  pub readonly letters: u64,
  pub readonly checksum: u32,
}

pub fn Word.new(text: Str) -> Word {
  var letters: u64 = 0
  for char in text.chars { letters |= u64(1) << letter_sets.bit_for(char) }
  chars = text.char_list()
  Word {
    first: chars.first(),
    typos: u8(allowed(chars.size)),
    letters,
    checksum: text_sets.checksum_of(chars),
    chars,
  }
}

pub fn Word.text(self) -> Text { Text.from_chars(@chars) }

pub fn Word.is_letter(self) -> Bool { @chars is [char] and unicode.is_letter(char) }

// No word is allowed more typos than one of this length.
pub const long_word = 8

// A typo adds, drops or changes one character, or swaps two neighbors. `LetterSet` relies on
// there being at most two.
pub table allowed(length: Int) -> Int {
  0..=3 => 0
  4..=7 => 1
  else  => 2
}

// A typo trades at most one letter for another, so most pairs are ruled out without their distance.
pub inline fn Word.is_close_to(self, other: Word) -> Bool {
  typos = max(@typos, other.typos)
  (@letters ^ other.letters).count_ones() <= 2 * typos and are_within(typos, @chars, other.chars)
}

pub fn are_one_apart(a: Str, b: Str) -> Bool {
  (a.char_count() - b.char_count()).abs() <= 1
    and a != b
    and are_within(1, a.char_list(), b.char_list())
}

// Tries each kind of typo at the first place where the two differ.
fn are_within(typos: Int, a: [Char], b: [Char]) -> Bool {
  require 0 <= typos <= 2
  claim terminates
  decreases typos

  if (a.size - b.size).abs() > typos { return false }
  var same = 0
  while same < a.size and same < b.size and a[same] == b[same] { same += 1 }
  if same == a.size or same == b.size { return true }
  if typos == 0 { return false }

  (x, y) = (a[same..], b[same..])
  is_swap = x.size > 1 and y.size > 1 and x[0] == y[1] and x[1] == y[0]
  are_within(typos - 1, x[1..], y[1..])
    or are_within(typos - 1, x[1..], y)
    or are_within(typos - 1, x, y[1..])
    or (is_swap and are_within(typos - 1, x[2..], y[2..]))
}

fn Word.is_initial_of(self, other: Word) -> Bool { @chars.size == 1 and @first == other.first }

pub inline fn Word.corresponds_to(self, other: Word) -> Bool {
  @is_close_to(other) or @is_initial_of(other) or other.is_initial_of(self)
}
