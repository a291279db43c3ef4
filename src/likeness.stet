// Whether two names are so alike that an officer has to take a look.
import ./likeness/joins { Joinable }
import ./likeness/phrases { Phrase }
import ./likeness/splitting { Split }
import ./likeness/steps { Step }
import ./likeness/typos { Word }
import ./likeness/word_lists { common_words }
import ./likeness/wording { Wording }
import ./names { Name }

// A name that's ready to be compared with many others.
pub type Spelling { pub readonly name: Text, readings: Readings, stems: List<Stem> }

// A name without one of the legal forms that it ends in.
type Stem { form: Text, readings: Readings }

pub fn Spelling.new(name: Str) -> Spelling {
  split = Split(name)
  found = Wording(split)
  stems = found.final_forms.map(form => {
    Stem { form: form.text(), readings: Readings(Wording(split.without(form.start, form.end))) }
  })

  Spelling { name, readings: Readings(found), stems }
}

// The ways in which a name can be read.
type Readings {
  // It's seldom read, so it's kept out of the way of the processor's cache.
  wording: Frozen<Wording>,
  // All of the name's words.
  whole: Phrase,
  joinable: Joinable,
  // Just the words that set it apart. Readings that have none keep their common words instead, in a
  // phrase of their own.
  cores: List<Phrase>,
  // These count only against words that the other name can't leave out, so that sharing only a
  // title or a legal form makes no match.
  doubtful_words: List<Word>,
  // The common words that it may begin with, as "SAS Institute" does.
  openings: List<Text>,
  // The same, if it may have no other kind of word, as with "SAS AB". That word is then its name.
  bare_openings: List<Text>,
}

fn Readings.new(take found: Wording) -> Readings {
  (all, end) = (found.steps, found.end)
  var distinctive = List<Step>(), common = List<Step>()
  var passed_over = List<Word>()

  // The letters of a final S.A. aren't initials. But in "M&S A/S" the first S may still be one.
  dotted_form = found.form_letters else end
  if dotted_form < end { distinctive.push(Step.silent(dotted_form, end)) }
  last_omission =
    all.filter_map(step => if step.is_silent() { step.start } else { none }).max() else 0
  not_initials = max(dotted_form, last_omission)

  for step in all {
    is_common = step.is_silent() or common_words.has(step.text()) or step.start >= not_initials
    distinctive.push(if is_common { step.silenced() } else { step })
    if is_common { common.push(step) }
    if is_common and typos.allowed(step.word.chars.size) > 0 { passed_over.push(step.word) }
  }

  (common_core, doubtful) = (Phrase.of(common, end), found.doubtful_words)
  openings = found.first_words().filter(((word, _)) => common_words.has(word))
  is_bare = common_core is not none or not doubtful.is_empty()
  whole = Phrase.of(all, end) else panic("a name isn't blank")
  var cores = List<Phrase>()
  if Phrase.of(distinctive, end, passed_over) is some(core) { cores.push(core) }
  if common_core is some(core) { cores.push(core) }
  Readings {
    wording: Frozen.of(found),
    joinable: Joinable(whole),
    whole,
    cores,
    doubtful_words: doubtful,
    openings: openings.filter_map(((word, is_ending)) => if is_ending { none } else { word }),
    bare_openings: if is_bare { openings.map(((word, _)) => word) } else { [] },
  }
}

// Raise this with any change that could make more names alike. An officer may not have seen the new
// likenesses, so that lapses the verdicts on undecided intakes.
pub const likeness_version = 2

// A legal form that both names end in would give them a word in common, and initials for the rest.
// So they have to be alike without it too.
pub fn Spelling.resembles(self, other: Spelling) -> Bool {
  @stems.all(ours => other.stems.all(theirs => {
    ours.form != theirs.form or ours.readings.resemble(theirs.readings)
  })) and @readings.resemble(other.readings)
}

inline fn Readings.resemble(self, other: Readings) -> Bool {
  @are_like(other) or (@joinable.may_join_with(other.joinable) and @are_like_once_joined(other))
}

// Reads each name again with the other's words that it splits. That's slow, so it has to be of use.
fn Readings.are_like_once_joined(self, other: Readings) -> Bool {
  ours = @joinable.find(@whole, other.joinable)
  theirs = other.joinable.find(other.whole, @joinable)
  if ours.is_empty() and theirs.is_empty() { return false }
  if not (@may_gain_by(ours, other, theirs) or other.may_gain_by(theirs, self, ours)) {
    return false
  }

  if ours.is_empty() { return @are_like(other.with_joins(theirs)) }
  if theirs.is_empty() { return @with_joins(ours).are_like(other) }
  @with_joins(ours).are_like(other.with_joins(theirs))
}

fn Readings.may_gain_by(self, ours: [Step], other: Readings, theirs: [Step]) -> Bool {
  not (@doubtful_words.is_empty() and @bare_openings.is_empty())
    or ours.any(join => common_words.has(join.text()))
    or @cores.any(core => core.may_gain_by(ours, other.whole, theirs))
}

fn Readings.with_joins(self, joins: [Step]) -> Readings { Readings(@wording.with_joins(joins)) }

inline fn Readings.are_like(self, other: Readings) -> Bool {
  @whole.is_close_to(other.whole)
    or @cores.any(ours => other.cores.any(theirs => cores_are_alike(ours, theirs)))
    or @doubtful_words.any(word => other.cores.any(core => core.keeps(word)))
    or other.doubtful_words.any(word => @cores.any(core => core.keeps(word)))
    or @bare_openings.any(word => other.openings.has(word))
    or other.bare_openings.any(word => @openings.has(word))
}

// Whether comparing one of these stands for comparing the other. "JP Morgan" and "J.P. Morgan" have
// one identity, but only the second has initials.
pub fn read_the_same(a: Str, b: Str) -> Bool {
  a == b or Spelling { ..Spelling(a), name: b } == Spelling(b)
}

pub proof fn same_readings_have_the_same_matches(a: Name, b: Name, other: Spelling) {
  claim if read_the_same(a, b) { Spelling(a).resembles(other) == Spelling(b).resembles(other) }
}

inline fn cores_are_alike(a: Phrase, b: Phrase) -> Bool {
  a.is_close_to(b) or a.begins(b) or b.begins(a) or a.is_within(b) or b.is_within(a)
}
