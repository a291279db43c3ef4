// These are short and share letters, so that runs often spell a word.
const sounds: [Str; 8] = ["", "a", "b", "1", "ab", "ba", "a1", "aba"]

type Sound = Int where 0 <= it < 8
type Position = Int where 0 <= it <= 6

// The words of every chain of steps between two positions, with "" for each that's silent.
fn chains(steps: [Step], start: Int, end: Int) -> List<List<Text>> {
  if start == end { return [[]] }
  steps
    .filter(step => step.start == start and step.end <= end)
    .flat_map(step => chains(steps, step.end, end).map(rest => [step.word.text()] + rest))
}

fn is_run(chain: [Text]) -> Bool {
  chain[0] != ""
    and chain[chain.size - 1] != ""
    and chain.count(word => word != "") is 2 | 3
    and chain.any(word => word is not "" | "a" | "b")
}

test "the search finds what listing every run finds" (
  row: [Sound; 6],
  shortcuts: [(Position, Position, Sound); 4],
) {
  var steps = List.filled_by(6, i => Step { start: i, end: i + 1, word: Word(sounds[row[i]]) })
  for (i, j, sound) in shortcuts {
    if i != j {
      steps.push(Step { start: min(i, j), end: max(i, j), word: Word(sounds[sound]) })
    }
  }

  phrase = Phrase.of(steps, 6) else return
  var texts = Set<Text>(), expected = List<Step>()
  for start in 0..6 {
    for end in start + 1..=6 {
      for chain in chains(phrase.steps, start, end) {
        texts.add(chain.join(""))
        join = Step { start, end, word: Word(chain.join("")) }
        if is_run(chain) and not phrase.steps.has(join) { expected.push(join) }
      }
    }
  }

  for text in texts {
    other = Phrase.of([Step { start: 0, end: 1, word: Word(text) }], 1) else continue
    found = Joinable(phrase).find(phrase, Joinable(other))
    expect Set.of(found) == Set.of(expected.filter(join => join.word == Word(text)))
    expect found.is_empty() or Joinable(phrase).may_join_with(Joinable(other))
  }
}
