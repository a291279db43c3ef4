// These are short and share letters, so that readings often come within a typo of each other.
const sounds: [Str; 10] = ["", "a", "b", "ab", "ba", "abc", "cab", "abcd", "bacd", "dcbae"]

type Sound = Int where 0 <= it < 10
type Position = Int where 0 <= it <= 4

// Four words in a row, and some other ways between their positions.
data Sketch { row: [Sound; 4], shortcuts: List<(Position, Position, Sound)> }

fn Sketch.phrase(self) -> Phrase? {
  var steps = List.filled_by(4, i => Step { start: i, end: i + 1, word: Word(sounds[@row[i]]) })
  for (i, j, sound) in @shortcuts.first_items(5) {
    if i != j {
      steps.push(Step { start: min(i, j), end: max(i, j), word: Word(sounds[sound]) })
    }
  }

  Phrase.of(steps, 4)
}

// Every reading from this position on, without spaces.
fn readings(phrase: Phrase, position: Int = 0) -> List<Text> {
  if position == phrase.end { return [""] }
  phrase.steps.filter(step => step.start == position).flat_map(step => {
    said = step.word.chars.map(char => "{char}").join("")
    readings(phrase, step.end).map(rest => "{said}{rest}")
  })
}

test "the search finds what listing every reading finds" (sketches: [Sketch; 4]) {
  for first in sketches {
    for second in sketches {
      a = first.phrase() else continue
      b = second.phrase() else continue
      (ours, theirs) = (readings(a).filter(text => not text.is_empty()), readings(b))
      expect a.is_close_to(b) == ours.any(x => theirs.any(y => Word(x).is_close_to(Word(y))))
      expect a.begins(b) == ours.any(x => x.size >= 4 and theirs.any(y => y.starts_with(x)))
    }
  }
}

fn after_optional_words(count: Size, last: Str) -> Phrase {
  var steps: List<Step> = [Step { start: count, end: count + 1, word: Word(last) }]
  for i in 0..count {
    for said in ["a", ""] { steps.push(Step { start: i, end: i + 1, word: Word(said) }) }
  }

  Phrase.of(steps, count + 1) else panic("it says its last word")
}

test "forty optional words don't take a trillion tries" {
  phrase = after_optional_words(40, "vwxyz")
  expect not phrase.is_close_to(after_optional_words(40, "zyxwv"))
  expect phrase.is_close_to(after_optional_words(3, "wvxzy"))
}
