// Finding where two or three of a name's words in a row spell one of another name's exactly. Single
// letters alone spell nothing. Any remarks may come between the words, which makes too many runs to
// list, so they're searched for one word at a time.
import ./phrases { Phrase }
import ./steps { Step }
import ./text_sets { TextSet }
import ./typos { Word }

pub type Joinable {
  // A phrase's words of more than one character, each once.
  words: List<Word> = [],
  // Those words, what its runs spell, and its letters. These rule out most words without a search.
  whole: TextSet = TextSet(),
  runs: TextSet = TextSet(),
  letters: u64 = 0,
}

// What the runs of one length spell, and what those spell that aren't all single letters.
type Spelled { all: TextSet = TextSet(), mixed: TextSet = TextSet() }

fn Spelled.followed_by(self, word: Word) -> Spelled {
  all = @all.followed_by(word.checksum)
  Spelled { all, mixed: if word.is_letter() { @mixed.followed_by(word.checksum) } else { all } }
}

fn Spelled.add(edit self, other: Spelled) {
  @all.add(other.all)
  @mixed.add(other.mixed)
}

pub fn Joinable.new(phrase: Phrase) -> Joinable {
  // The runs of one word and of two that lead to each position.
  var found = Joinable {}, runs_to = List.filled(phrase.end + 1, (Spelled {}, Spelled {}))
  for step in phrase.steps {
    var one = runs_to[step.start].0, two = runs_to[step.start].1
    if not step.is_silent() {
      found.runs.add(two.followed_by(step.word).mixed)
      two = one.followed_by(step.word)
      found.runs.add(two.mixed)
      one = Spelled { all: TextSet.of(0) }.followed_by(step.word)
    }

    found.letters |= step.word.letters
    if step.word.chars.size > 1 {
      found.words.push_unique(step.word)
      found.whole.add(TextSet.of(step.word.checksum))
    }

    runs_to[step.end].0.add(one)
    runs_to[step.end].1.add(two)
  }

  found
}

pub inline fn Joinable.may_join_with(self, other: Joinable) -> Bool {
  @runs.may_meet(other.whole) or other.runs.may_meet(@whole)
}

// The steps that `phrase`, which this was made from, lacks for the words of `other` that it splits.
pub fn Joinable.find(self, phrase: Phrase, other: Joinable) -> List<Step> {
  var joins = List<Step>()
  for word in other.words {
    if (word.letters & ~@letters) != 0 { continue }
    if @runs.may_meet(TextSet.of(word.checksum)) { add_joins(edit joins, phrase, word) }
  }

  joins
}

// Between these positions, `parts` words have spelled the first `length` characters of a longer
// one.
type Run { start: Size, end: Size, parts: Size = 0, length: Size = 0, is_all_letters: Bool = true }

fn Run.after(self, step: Step, word: Word) -> Run? {
  if step.start != @end or @parts == 3 { return none }
  if step.is_silent() {
    return if @parts == 0 { none } else { Run { ..self, end: step.end } }
  }

  if not word.chars[@length..].starts_with(step.word.chars) { return none }
  Run {
    start: @start,
    end: step.end,
    parts: @parts + 1,
    length: @length + step.word.chars.size,
    is_all_letters: @is_all_letters and step.word.is_letter(),
  }
}

fn add_joins(edit joins: List<Step>, phrase: Phrase, word: Word) {
  var runs = List<Run>()
  for step in phrase.steps {
    if (step.word.letters & ~word.letters) != 0 { continue }
    runs.retain(run => run.end >= step.start)

    // The step may continue any run so far, or else begin one.
    count = runs.size
    for i in 0..=count {
      earlier = if i < count { runs[i] } else { Run { start: step.start, end: step.start } }
      run = earlier.after(step, word) else continue
      if run.length < word.chars.size {
        runs.push_unique(run)
      } else if not run.is_all_letters and not phrase.has_step(run.start, run.end, word) {
        joins.push(Step { start: run.start, end: run.end, word })
      }
    }
  }
}
