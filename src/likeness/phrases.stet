// Words that can be read in several ways. Each optional word doubles the number of readings, so
// they're searched and never listed.
import ./letter_sets { LetterSet }
import ./steps { Step }
import ./typos { Word }

// A reading is any chain of steps from position 0 to `end`.
pub type Phrase {
  // In order of their starts.
  pub readonly steps: List<Step>,
  pub readonly end: Size,
  // What some reading has, and what they all have. These rule out most phrases without a search.
  letters: LetterSet,
  sure_letters: LetterSet,
  // The letters of its longest sure word, and those that a word with a counterpart here may have.
  telling_letters: u64,
  offered_letters: u64,
  pub readonly words: List<Word>,
  sure_words: List<Word>,
  // Words that its steps leave out, but that another phrase may have kept by misspelling them.
  passed_over: List<Word>,
}

// Returns none if no reading says anything.
pub fn Phrase.of(take steps: List<Step>, end: Size, passed_over: [Word] = []) -> Phrase? {
  steps.sort_by(step => step.start)
  (letters, sure_letters) = try letters_of(steps, end)
  words = steps.filter_map(step => if step.is_silent() { none } else { step.word })
  sure_words = sure_words_of(steps)
  telling_letters = sure_words.max_by(word => word.chars.size)?.letters else 0

  // An initial is the counterpart of words with any letters.
  var offered_letters = if words.any(word => word.chars.size == 1) { u64.max_value() } else { 0 }
  for word in words { offered_letters |= word.letters }
  for word in passed_over { offered_letters |= word.letters }
  Phrase {
    end,
    letters,
    sure_letters,
    telling_letters,
    offered_letters,
    words,
    sure_words,
    passed_over,
    steps,
  }
}

// What the chains of steps to one position all say, and a bit for each letter that one ends with.
type Said { sure: LetterSet = LetterSet(), last: u64 = no_letter }

const no_letter: u64 = 1 << 63

fn letters_of(steps: [Step], end: Size) -> (LetterSet, LetterSet)? {
  var possible = LetterSet(), said_by: List<Said?> = List.filled(end + 1, none)
  said_by[0] = Said {}
  for step in steps {
    var said = copy said_by[step.start] else continue
    for char in step.word.chars {
      (letter, is_sure) = (letter_sets.bit_for(char), said.last.count_ones() == 1)
      if is_sure { said.sure.add(said.last.trailing_zeros(), letter) }
      while said.last != 0 {
        possible.add(said.last.trailing_zeros(), letter)
        said.last &= said.last - 1
      }

      said.last = u64(1) << letter
    }

    other = said_by[step.end] else said
    said_by[step.end] = Said {
      sure: said.sure.shared_with(other.sure),
      last: said.last | other.last,
    }
  }

  in_all = try said_by[end]
  if in_all.last == no_letter { none } else { (possible, in_all.sure) }
}

// The words of the steps that overlap no other.
fn sure_words_of(steps: [Step]) -> List<Word> {
  var words = List<Word>(), furthest = 0
  for i, step in steps {
    overlaps = furthest > step.start or (steps.get(i + 1) is some(next) and next.start < step.end)
    if not overlaps and not step.is_silent() { words.push(step.word) }
    furthest = max(furthest, step.end)
  }

  words
}

// Whether it has this word in a place that no reading leaves out, except by a guess.
pub fn Phrase.keeps(self, word: Word) -> Bool {
  @steps.any(step => {
    step.word.is_close_to(word) and @steps.all(each => each.is_guess or not each.leaves_out(step))
  })
}

pub fn Phrase.has_step(self, start: Size, end: Size, word: Word) -> Bool {
  @steps.any(step => step.start == start and step.end == end and step.word == word)
}

fn Phrase.has_reading(self, may_take: fn(Step) -> Bool) -> Bool {
  var is_reached = List.filled(@end + 1, false)
  is_reached[0] = true
  for step in @steps {
    if is_reached[step.start] and may_take(step) { is_reached[step.end] = true }
  }

  is_reached[@end]
}

// Whether each word of some reading has a counterpart in `other`, in any order. Initials alone
// aren't enough, so the two have to share a longer word, or else every letter, as with "H&M".
// Letters that spell the shared word can't serve as initials too, or "U.S. Steel" would be within
// "U.S. Bank".
pub inline fn Phrase.is_within(self, other: Phrase) -> Bool {
  letter_sets.has_at_most_two(@telling_letters & ~other.offered_letters)
    and @sure_words.all(
      word => other.words.any(theirs => word.corresponds_to(theirs)) or other.passes_over(word)
    )
    and @has_reading_within(other)
}

inline fn Phrase.passes_over(self, word: Word) -> Bool {
  @passed_over.any(each => each.is_close_to(word))
}

fn Phrase.has_reading_within(self, other: Phrase) -> Bool {
  @steps.any(ours => {
    if ours.word.chars.size == 1 { return @is_exactly_within(ours, other) }
    not ours.is_silent() and other.steps.any(theirs => {
      ours.word.is_close_to(theirs.word) and @is_within_sharing(ours, other, theirs)
    })
  })
}

fn Phrase.is_exactly_within(self, ours: Step, other: Phrase) -> Bool {
  other.words.has(ours.word)
    and @has_reading(
      step => step.goes_with(ours) and (step.is_silent() or other.words.has(step.word))
    )
    and not @needs_more_letters(ours, other)
}

// Whether what's left of a reading with this step is single letters, and has one of them more often
// than `other` does.
fn Phrase.needs_more_letters(self, ours: Step, other: Phrase) -> Bool {
  left = @steps.filter_map(step => {
    is_optional = step.end - step.start > 1
      or @steps.any(each => each.leaves_out(step) and each.goes_with(ours))
    if is_optional { none } else { step.word }
  })

  left.all(word => word.is_letter())
    and left.any(word => left.count(each => each == word) > other.words.count(each => each == word))
}

fn Phrase.is_within_sharing(self, ours: Step, other: Phrase, theirs: Step) -> Bool {
  @has_reading(step => {
    step.goes_with(ours)
      and (step.is_silent() or other.passes_over(step.word) or other.steps.any(each => {
        step.word.corresponds_to(each.word) and each.goes_with(theirs)
      }))
  })
}

// This is false only if no reading with `ours` can be close to, begin or be within one of `other`'s
// with `theirs`, whatever words that leaves out.
pub fn Phrase.may_gain_by(self, ours: [Step], other: Phrase, theirs: [Step]) -> Bool {
  // A join changes more than spaces only if it takes in a word that was left out. It then changes a
  // pair of letters at each end, and so does each gap in `other`.
  may_line_up = @steps.any(step => step.is_silent() and ours.any(join => not join.goes_with(step)))
    and @sure_letters.is_nearly_in(other.letters, 2 * ours.size + other.end / 2)
  may_line_up or @has_reading(step => {
    step.is_silent()
      or ours.any(join => not join.goes_with(step))
      or other.words.any(word => step.word.corresponds_to(word))
      or theirs.any(join => step.word.corresponds_to(join.word))
  })
}

// Whether a reading of each is the same but for typos, once its spaces are taken out.
pub inline fn Phrase.is_close_to(self, other: Phrase) -> Bool {
  @sure_letters.is_nearly_in(other.letters)
    and other.sure_letters.is_nearly_in(@letters)
    and @lines_up_with(other, :close)
}

// Whether a reading of at least four characters begins one of `other`'s, spaces aside. This catches
// "Wal-Mart" in "Walmart Stores", and longer forms of names that have no spaces.
pub inline fn Phrase.begins(self, other: Phrase) -> Bool {
  @sure_letters.is_in(other.letters) and @lines_up_with(other, :beginning)
}

type Goal = close | beginning

// A place in a reading. `left` characters of the step's word are still to come, and then the
// reading goes on from `position`. `length` counts its words' characters for as long as that
// matters.
type Place { step: Size = 0, left: Size = 0, position: Size = 0, length: Size = 0 }

fn Place.taking(self, index: Size, step: Step) -> Place {
  require step.start == @position

  left = step.word.chars.size
  Place { step: index, left, position: step.end, length: min(@length + left, typos.long_word) }
}

fn Place.next(self) -> Place { Place { ..self, left: @left - 1 } }

fn Phrase.char_at(self, place: Place) -> Char? {
  if place.left == 0 { return none }
  chars = @steps[place.step].word.chars
  chars[chars.size - place.left]
}

// How far two readings have been lined up. `changed` is the last characters, if they differed. A
// swap is that, followed by the same two the other way round.
type Lineup {
  ours: Place = Place {},
  theirs: Place = Place {},
  typos: Size = 0,
  changed: (Char?, Char?)? = none,
}

fn Phrase.lines_up_with(self, other: Phrase, goal: Goal) -> Bool {
  var tried = Set<Lineup>()
  can_finish(self, other, goal, Lineup {}, edit tried)
}

// The indexes of the steps that can follow this place.
fn Phrase.steps_after(self, place: Place) -> (Size, Size) {
  (
    @steps.partition_point(step => step.start < place.position),
    @steps.partition_point(step => step.start <= place.position),
  )
}

// Tries each step wherever a word ends, and each kind of typo wherever the characters differ.
// `tried` keeps it from going through the same choice of steps twice.
// allow(deep-input): each call passes a step or a character, and a name expands to at most 3,600.
fn can_finish(a: Phrase, b: Phrase, goal: Goal, lineup: Lineup, edit tried: Set<Lineup>) -> Bool {
  claim terminates
  decreases (
    a.end - lineup.ours.position,
    b.end - lineup.theirs.position,
    lineup.ours.left + lineup.theirs.left,
  )

  (ours, theirs) = (lineup.ours, lineup.theirs)
  if ours.left == 0 and ours.position < a.end {
    (first, last) = a.steps_after(ours)
    if last - first > 1 and not tried.add(lineup) { return false }
    for i in first..last {
      next = Lineup { ..lineup, ours: ours.taking(i, a.steps[i]) }
      if can_finish(a, b, goal, next, edit tried) { return true }
    }

    return false
  }

  if theirs.left == 0 and theirs.position < b.end {
    (first, last) = b.steps_after(theirs)
    if last - first > 1 and not tried.add(lineup) { return false }
    for i in first..last {
      next = Lineup { ..lineup, theirs: theirs.taking(i, b.steps[i]) }
      if can_finish(a, b, goal, next, edit tried) { return true }
    }

    return false
  }

  (x, y) = (a.char_at(ours), b.char_at(theirs))
  if x is none and goal is :beginning { return ours.length >= 4 }
  if x is none and y is none {
    length = max(ours.length, theirs.length)
    return length > 0 and lineup.typos <= typos.allowed(length)
  }

  if x == y or lineup.changed == (y, x) {
    next = Lineup { ours: ours.next(), theirs: theirs.next(), typos: lineup.typos }
    return can_finish(a, b, goal, next, edit tried)
  }

  if goal is :beginning or lineup.typos == typos.allowed(typos.long_word) { return false }
  slip = Lineup { ours, theirs, typos: lineup.typos + 1 }
  if x is none {
    return can_finish(a, b, goal, Lineup { ..slip, theirs: theirs.next() }, edit tried)
  }

  if y is none {
    return can_finish(a, b, goal, Lineup { ..slip, ours: ours.next() }, edit tried)
  }

  both = Lineup { ..slip, ours: ours.next(), theirs: theirs.next(), changed: (x, y) }
  can_finish(a, b, goal, both, edit tried)
    or can_finish(a, b, goal, Lineup { ..slip, ours: both.ours }, edit tried)
    or can_finish(a, b, goal, Lineup { ..slip, theirs: both.theirs }, edit tried)
}
