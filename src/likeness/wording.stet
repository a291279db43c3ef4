// A name's words, and the parts of it that a comparison may leave out or read as one word.
import text_search
import unicode
import ../names
import ./steps { Step }
import ./typos { Word }
import ./word_lists {
  final_forms, legal_forms, long_forms, longest_form, often_mistyped, suffixes, titles,
}

pub type Wording {
  // These have no case, accents or punctuation. There's always at least one.
  pub readonly words: List<Text> = [],
  // What comes before each word, remarks aside. It's emptied once the name has been read, so that
  // "Acme, Ltd." and "Acme Ltd" are equal.
  gaps: List<Gap> = [],
  // The positions of the words that are in no remark.
  outside: List<Size> = [],
  remarks: List<Step> = [],
  endings: List<Step> = [],
  // Those that it has only once its typos are corrected, as "Tata Private Limted" does.
  guessed_endings: List<Step> = [],
  // The last place where it ends in each of `final_forms`.
  forms: List<Step> = [],
  // The words that letters with periods between them spell.
  spelled: List<Step> = [],
  // The words that hyphens or ampersands link, or that another name writes as one, closed up.
  joined: List<Step> = [],
}

type Gap = nothing | space | period | spaced_period | link | other

table widened(gap: Gap, is_period: Bool, is_space: Bool) -> Gap {
  :nothing or :period       | true | _    => :period
  :nothing or :space        | _    | true => :space
  :space or :spaced_period  | true | _    => :spaced_period
  :period or :spaced_period | _    | true => :spaced_period
  _                         | _    | _    => :other
}

// Reads the name as if it didn't have the words at the positions in `left_out`.
pub fn Wording.new(name: Str, left_out: [Size] = []) -> Wording {
  var found = Wording {}, word = "", gap = Gap.nothing, open_brackets = List<(Size, Gap)>()
  var position: Size = 0
  for char in text_search.fold(unicode.nfkd(name.replace("™", " "))).chars {
    if char is '\'' | '’' | 'ʼ' or unicode.is_default_ignorable(char) { continue }
    if not char.is_space() and not unicode.is_punctuation_or_symbol(char) {
      word.push_char(char)
      continue
    }

    if not word.is_empty() {
      is_kept = not left_out.has(position)
      if is_kept { found.add_word(word, gap) }
      word.clear()
      gap = if is_kept { :nothing } else { :other }
      position += 1
    }

    if char == '(' { open_brackets.push((found.words.size, gap)) }
    is_link = gap is :nothing and char is '-' | '\u{2010}' | '–' | '&'
    gap = if is_link { :link } else { widened(gap, char == '.', char.is_space()) }
    if char == ')' and open_brackets.pop() is some((start, gap_before)) {
      found.add_remark(start)
      gap = gap_before
    }
  }

  if not word.is_empty() and not left_out.has(position) { found.add_word(word, gap) }
  if found.words.is_empty() { found.add_word(names.identity(name), gap) }
  found.add_endings()
  found.add_guessed_endings()
  found.add_spelled(found.outside)
  found.add_joined(found.outside)
  found.add_forms()
  found.gaps = []
  found
}

pub fn Wording.with_joined(self, words: [Step]) -> Wording {
  Wording { ..self, joined: @joined + words }
}

fn Wording.add_word(edit self, word: Str, gap: Gap) {
  @outside.push(@words.size)
  @words.push(word)
  @gaps.push(gap)
}

// The words from `start` on turn out to be in brackets.
fn Wording.add_remark(edit self, start: Size) {
  if start == @words.size { return }
  inside = @outside.split_off(@outside.partition_point(position => position < start))
  @add_spelled(inside)
  @add_joined(inside)
  @remarks.push(Step.silent(start, @words.size))
}

// Whether this word and the one before it are single letters with a period between them.
fn Wording.is_dotted(self, positions: [Size], i: Size) -> Bool {
  @gaps[positions[i]] is :period | :spaced_period
    and is_one_letter(@words[positions[i - 1]])
    and is_one_letter(@words[positions[i]])
}

fn is_one_letter(word: Str) -> Bool {
  word.char_count() == 1 and word.chars.all(char => unicode.is_letter(char))
}

// Each run of dotted letters spells a word. If it has spaces only in places, as "I.B.M. U.K." does,
// so does each of its groups.
fn Wording.add_spelled(edit self, positions: [Size]) {
  for run in runs(positions, i => @is_dotted(positions, i)) {
    @spelled.append(@as_one_word(run))
    is_tight = List.filled_by(run.size + 1, i => 0 < i < run.size and @gaps[run[i]] is :period)
    for group in runs(run, i => is_tight[i] or not (is_tight[i - 1] or is_tight[i + 1])) {
      if group.size < run.size { @spelled.append(@as_one_word(group)) }
    }
  }
}

// "Wal-Mart" and "AT&T" may each be one word. Letters alone spell one only with periods.
fn Wording.add_joined(edit self, positions: [Size]) {
  for run in runs(positions, i => @gaps[positions[i]] is :link) {
    if not run.all(position => is_one_letter(@words[position])) {
      @joined.append(@as_one_word(run))
    }
  }
}

// The longest stretches of two or more positions in which each is joined to the one before it.
fn runs(positions: [Size], is_joined: fn(Size) -> Bool) -> List<[Size]> {
  from positions

  var found = List<[Size]>(), start = 0
  for end in 1..=positions.size {
    if end < positions.size and is_joined(end) { continue }
    if end - start > 1 { found.push(positions[start..end]) }
    start = end
  }

  found
}

// The word may also stop where an ending starts, as in "B. P. p. l. c.". Part of a legal form is no
// word, or every "S.à r.l." would share one.
fn Wording.as_one_word(self, parts: [Size]) -> List<Step> {
  var found = List<Step>()
  for i in 1..parts.size {
    if not @has_only_endings_after(parts, i) { continue }
    for text in closed_up(parts[..i + 1].map(position => @words[position])) {
      word = Step.saying(parts[0], parts[i] + 1, text)
      if not @endings.any(ending => word.is_part_of(ending)) { found.push(word) }
    }
  }

  found
}

// These words as one: as they're written, and with their abbreviations in either long form.
fn closed_up(words: [Text]) -> Set<Text> {
  Set.of([
    words.join(""),
    words.map(word => long_forms(word).first() else word).join(""),
    words.map(word => long_forms(word).last() else word).join(""),
  ])
}

fn Wording.has_only_endings_after(self, positions: [Size], i: Size) -> Bool {
  next = positions.get(i + 1) else return true
  @endings.any(ending => ending.start == next)
}

// A suffix or a legal form is at the end if only remarks and other endings follow it.
fn Wording.add_endings(edit self) {
  for last in reverse 0..@outside.size {
    if not @has_only_endings_after(@outside, last) { continue }
    var text = "", is_one_word = true
    for first in reverse 0..=last {
      text.insert(0, @words[@outside[first]])
      if text.size > longest_form or @is_first_word(first) { break }
      if first < last and not @is_dotted(@outside, first + 1) { is_one_word = false }
      if legal_forms.has(text) or (is_one_word and suffixes.has(text)) {
        @endings.push(Step.saying(@outside[first], @outside[last] + 1, text))
      }
    }
  }
}

fn Wording.add_guessed_endings(edit self) {
  if @words.all(word => corrections(word).is_empty()) { return }
  words: List<Text> = @words.map(word => corrections(word).first() else word)
  var corrected = Wording { words, gaps: copy @gaps, outside: copy @outside }
  corrected.add_endings()
  for ending in corrected.endings {
    if not @endings.has(ending) { @guessed_endings.push(Step { ..ending, is_guess: true }) }
  }
}

// Where endings overlap, this takes the longest. So "Sdn Bhd" isn't "Bhd", and "S.A.S." isn't
// "A/S".
fn Wording.add_forms(edit self) {
  var start = @words.size
  for last in reverse @outside {
    if last >= start { continue }
    ending =
      @endings.last_where(each => each.end == last + 1 and not @borrows_letter(each)) else break
    if @ends_spelled_word(ending) { break }
    start = ending.start
    if final_forms.has(ending.text()) and @forms.all(form => form.word != ending.word) {
      @forms.push(ending)
    }
  }
}

// Whether this is a shorter ending and a letter of the name, as SAS is in "M&S A/S".
fn Wording.borrows_letter(self, ending: Step) -> Bool {
  is_one_letter(@words[ending.start]) and @endings.any(shorter => {
    shorter.end == ending.end and shorter.start > ending.start and @is_set_apart(shorter)
  })
}

// Whether it's only the last letters of a longer word, as ASA is in "N.A.S.A.".
fn Wording.ends_spelled_word(self, ending: Step) -> Bool {
  @spelled.any(word => ending.is_part_of(word) and word.start < ending.start)
    and not @is_set_apart(ending)
}

// An ending isn't if the same period or space comes before its first letter as after it.
fn Wording.is_set_apart(self, ending: Step) -> Bool {
  at = ending.start
  if not is_one_letter(@words[at]) or @gaps[at] is :other { return true }
  next = @outside.first_where(position => position > at) else panic("no ending is one letter")
  @gaps[at] != @gaps[next]
}

// Each of `final_forms` that it ends in, with the positions of that form's words.
pub fn Wording.form_positions(self) -> List<(Text, List<Size>)> {
  @forms.map(form => (form.text(), @outside.filter(at => form.start <= at < form.end)))
}

// A name can't begin with its ending, so "ASA" and "The Company" have none.
fn Wording.is_first_word(self, index: Size) -> Bool {
  @outside[index] == 0 or (index == 1 and @words[@outside[0]] == "the")
}

fn corrections(word: Str) -> List<Text> {
  var found = List<Text>()
  for meant in often_mistyped {
    if word.get(0) == meant.get(0) and typos.are_one_apart(word, meant) { found.push(meant) }
  }

  found
}

// Each word as it's written, each word that several make up, each word that one of those stands
// for, and each part that may be left out.
pub fn Wording.steps(self) -> List<Step> {
  var ways = List.filled_by(@words.size, i => Step.saying(i, i + 1, @words[i]))
  ways.extend(@spelled)
  ways.extend(@joined)

  var meant = List<Step>()
  for step in ways {
    written = step.text()
    for text in long_forms(written) { meant.push(Step { ..step, word: Word(text) }) }
    for text in corrections(written) {
      meant.push(Step { ..step, word: Word(text), is_guess: true })
    }
  }

  ways.append(meant)
  ways.append(@omissions())
  ways
}

// A name that has nothing else keeps its titles, suffixes and remarks.
fn Wording.omissions(self) -> List<Step> {
  leading = @leading_titles()
  parts = if @has_more_than(leading) {
    leading + @remarks + @endings
  } else {
    @endings.filter(ending => legal_forms.has(ending.text()))
  }

  (parts + @guessed_endings).map(part => part.silenced())
}

// In a name that's all titles, remarks and endings, one of those may really be the name, as in
// "Dr. Asa". For any other name this is empty.
pub fn Wording.doubtful_words(self) -> List<Word> {
  leading = @leading_titles()
  if @has_more_than(leading) { [] } else { (leading + @endings).map(part => part.word) }
}

// The words that the name may begin with, once titles, remarks and "the" are passed over. Each
// comes with whether it's an ending too. `ways` are its own, which are slow to list again.
pub fn Wording.first_words(self, ways: [Step]) -> List<(Text, Bool)> {
  after_titles = @leading_titles().last()?.end else 0
  latest = @outside.first_where(at => at >= after_titles and @words[at] != "the") else @words.size
  ways
    .filter(step => step.start <= latest and step.text() is not "" | "the")
    .map(step => (step.text(), @endings.has(step)))
}

// A title is at the start if only remarks and other titles come before it.
fn Wording.leading_titles(self) -> List<Step> {
  var leading = List<Step>()
  for position in @outside {
    if position < (leading.last()?.end else 0) { continue }
    if titles.has(@words[position]) {
      leading.push(Step.saying(position, position + 1, @words[position]))
    } else {
      leading.push(
        @spelled.first_where(word => word.start == position and titles.has(word.text())) else break
      )
    }
  }

  leading
}

// Whether there's a word between these titles and the endings, remarks aside. N.A.S.A. is one,
// though it can also be read as two legal forms.
fn Wording.has_more_than(self, leading: [Step]) -> Bool {
  next =
    @outside.first_where(position => position >= (leading.last()?.end else 0)) else return false
  @endings.all(ending => next < ending.start)
    or @spelled.any(word => word.start == next and not @endings.has(word))
}
