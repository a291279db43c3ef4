// One way to read some of a name's words.
import ./typos { Word }

// The words from `start` up to `end` may be read as `word`, or left out if that's empty. It's a
// guess if that takes one of them for a typo.
pub data Step { start: Size, end: Size, word: Word, is_guess: Bool = false } where start < end

pub fn Step.saying(start: Size, end: Size, text: Str) -> Step {
  Step { start, end, word: Word(text) }
}

pub fn Step.silent(start: Size, end: Size) -> Step { Step.saying(start, end, "") }

pub fn Step.silenced(self) -> Step {
  Step { start: @start, end: @end, word: Word(""), is_guess: @is_guess }
}

pub fn Step.is_silent(self) -> Bool { @word.chars.is_empty() }
pub fn Step.text(self) -> Text { @word.text() }

pub fn Step.is_part_of(self, other: Step) -> Bool {
  other.start <= @start and @end <= other.end and self != other
}

pub fn Step.leaves_out(self, other: Step) -> Bool {
  @is_silent() and @start <= other.start and other.end <= @end
}

// Whether one reading could take both.
pub fn Step.goes_with(self, other: Step) -> Bool {
  @end <= other.start or other.end <= @start or self == other
}
