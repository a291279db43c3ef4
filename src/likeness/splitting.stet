// Splitting a name into words, and noting what comes between them and which are in brackets.
import text_search
import unicode
import ../names

// A position is an index in `words`.
pub data Split {
  // These have no case, accents or punctuation. There's always at least one.
  words: List<Text> = [],
  // What comes before each word, remarks aside.
  gaps: List<Gap> = [],
  // The positions of the words that are in no remark.
  outside: List<Size> = [],
  remarks: List<Remark> = [],
}

// The words in a pair of round brackets. `inside` lacks those that are in a further pair.
pub data Remark { start: Size, end: Size, inside: List<Size> }

pub type Gap = nothing | space | period | spaced_period | link | other

pub fn Split.new(name: Str) -> Split {
  var splitter = Splitter {}
  for char in text_search.fold(unicode.nfkd(name.replace("™", " "))).chars {
    if char is '\'' | '’' | 'ʼ' or unicode.is_default_ignorable(char) { continue }
    if char.is_space() or unicode.is_punctuation_or_symbol(char) {
      splitter.end_word()
      splitter.add_mark(char)
    } else {
      splitter.word.push_char(char)
    }
  }

  splitter.end_word()
  var split = take splitter.split
  if split.words.is_empty() { split.add_word(names.identity(name), :nothing) }
  split
}

// A name that has been read partway.
type Splitter {
  split: Split = Split {},
  word: Text = "",
  gap: Gap = :nothing,
  // For each, the position of its first word, and the gap that it interrupted.
  open_brackets: List<(Size, Gap)> = [],
}

fn Splitter.end_word(edit self) {
  if @word.is_empty() { return }
  @split.add_word(@word, @gap)
  @word.clear()
  @gap = :nothing
}

fn Splitter.add_mark(edit self, mark: Char) {
  if mark == '(' { @open_brackets.push((@split.words.size, @gap)) }
  is_link = @gap is :nothing and mark is '-' | '\u{2010}' | '–' | '&'
  @gap = if is_link { :link } else { widened(@gap, mark == '.', mark.is_space()) }
  if mark == ')' and @open_brackets.pop() is some((start, gap_before)) {
    @split.add_remark(start)
    @gap = gap_before
  }
}

table widened(gap: Gap, is_period: Bool, is_space: Bool) -> Gap {
  :nothing or :period       | true | _    => :period
  :nothing or :space        | _    | true => :space
  :space or :spaced_period  | true | _    => :spaced_period
  :period or :spaced_period | _    | true => :spaced_period
  _                         | _    | _    => :other
}

fn Split.add_word(edit self, word: Str, gap: Gap) {
  @outside.push(@words.size)
  @words.push(word)
  @gaps.push(gap)
}

// The words from `start` on turn out to be in brackets.
fn Split.add_remark(edit self, start: Size) {
  if start == @words.size { return }
  inside = @outside.split_off(@outside.partition_point(position => position < start))
  @remarks.push(Remark { start, end: @words.size, inside })
}

// Takes out the words from `start` up to `end`, remarks aside. Those around them stay apart.
pub fn Split.without(self, start: Size, end: Size) -> Split {
  var rest = copy self
  if @outside.first_where(position => position >= end) is some(next) { rest.gaps[next] = :other }
  for position in reverse @outside {
    if start <= position < end { rest.remove_word(position) }
  }

  rest
}

fn Split.remove_word(edit self, position: Size) {
  @words.remove(position)
  @gaps.remove(position)
  @outside = @outside.filter_map(at => {
    if at < position { at } else if at > position { at - 1 } else { none }
  })

  for edit remark in @remarks {
    if remark.start < position { continue }
    remark.start -= 1
    remark.end -= 1
    for edit at in remark.inside { at -= 1 }
  }
}

pub fn Split.is_one_letter(self, position: Size) -> Bool {
  word = @words[position]
  word.char_count() == 1 and word.chars.all(char => unicode.is_letter(char))
}

// Whether the word at `positions[i]` and the one before it are single letters with a period between
// them.
pub fn Split.is_dotted(self, positions: [Size], i: Size) -> Bool {
  @gaps[positions[i]] is :period | :spaced_period
    and @is_one_letter(positions[i - 1])
    and @is_one_letter(positions[i])
}
