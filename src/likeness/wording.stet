// All the ways in which a name's words may be read or left out.
import ./compounds { linked_words, spelled_words }
import ./endings { endings_of, final_forms_of, guessed_endings_of, start_of_form_letters }
import ./splitting { Split }
import ./steps { Step }
import ./typos { Word }
import ./word_lists { corrections, legal_forms, long_forms, titles }

// It keeps no punctuation, so "Acme, Ltd." and "Acme Ltd" have the same one.
pub type Wording {
  // Each word as it's written, each word that several make up, each word that one of those stands
  // for, and each part that may be left out.
  pub readonly steps: List<Step>,
  endings: List<Step>,
  pub readonly final_forms: List<Step>,
  // In a name that's all titles, remarks and endings, one of those may really be the name, as in
  // "Dr. Asa". For any other name this is empty.
  pub readonly doubtful_words: List<Word>,
  // These are positions: that of the first word once titles, remarks and "the" are passed over, of
  // the letters of a final S.A. or the like, and of the end.
  proper_start: Size,
  pub readonly form_letters: Size?,
  pub readonly end: Size,
}

pub fn Wording.new(split: Split) -> Wording {
  endings = endings_of(split)
  spelled = spelled_words(split, endings)
  leading = leading_titles(split, spelled)
  after_titles = leading.last()?.end else 0
  has_name = has_word_before_endings(split, after_titles, endings, spelled)

  end = split.words.size
  var steps = List.filled_by(end, i => Step.saying(i, i + 1, split.words[i]))
  steps.extend(spelled)
  steps.append(linked_words(split, endings))
  steps.append(meanings_of(steps))

  guessed = if steps.any(step => step.is_guess) { guessed_endings_of(split, endings) } else { [] }
  steps.append(omissions(split, leading, endings, has_name))
  steps.append(guessed.map(ending => ending.silenced()))
  Wording {
    steps,
    final_forms: final_forms_of(split, endings, spelled),
    doubtful_words: if has_name { [] } else { (leading + endings).map(part => part.word) },
    endings,
    proper_start: split.outside.first_where(at => at >= after_titles and split.words[at] != "the")
      else end,
    form_letters: start_of_form_letters(split.words),
    end,
  }
}

// Adds words that this name splits and another writes as one.
pub fn Wording.with_joins(self, joins: [Step]) -> Wording {
  var joined = copy self
  joined.steps.extend(joins)
  joined.steps.append(meanings_of(joins))
  joined
}

// What these words stand for, as abbreviations or as typos.
fn meanings_of(steps: [Step]) -> List<Step> {
  var meant = List<Step>()
  for step in steps {
    written = step.text()
    for text in long_forms(written) { meant.push(Step { ..step, word: Word(text) }) }
    for text in corrections(written) {
      meant.push(Step { ..step, word: Word(text), is_guess: true })
    }
  }

  meant
}

// A name that has nothing else keeps its titles, suffixes and remarks.
fn omissions(split: Split, leading: [Step], endings: [Step], has_name: Bool) -> List<Step> {
  var found = List<Step>()
  if has_name {
    for title in leading { found.push(title.silenced()) }
    for remark in split.remarks { found.push(Step.silent(remark.start, remark.end)) }
  }

  for ending in endings {
    if has_name or legal_forms.has(ending.text()) { found.push(ending.silenced()) }
  }

  found
}

// The words that the name may begin with. Each comes with whether it's an ending too.
pub fn Wording.first_words(self) -> List<(Text, Bool)> {
  @steps.filter_map(step => {
    if step.start > @proper_start { return none }
    text = step.text()
    if text is "" | "the" { none } else { (text, @endings.has(step)) }
  })
}

// A title is at the start if only remarks and other titles come before it.
fn leading_titles(split: Split, spelled: [Step]) -> List<Step> {
  var leading = List<Step>()
  for position in split.outside {
    if position < (leading.last()?.end else 0) { continue }
    if titles.has(split.words[position]) {
      leading.push(Step.saying(position, position + 1, split.words[position]))
    } else {
      leading.push(
        spelled.first_where(word => word.start == position and titles.has(word.text())) else break
      )
    }
  }

  leading
}

// Whether there's a word between `start` and the endings, remarks aside. N.A.S.A. is one, though it
// can also be read as two legal forms.
fn has_word_before_endings(split: Split, start: Size, endings: [Step], spelled: [Step]) -> Bool {
  next = split.outside.first_where(position => position >= start) else return false
  endings.all(ending => next < ending.start)
    or spelled.any(word => word.start == next and not endings.has(word))
}
