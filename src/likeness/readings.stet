// A name's phrases, and which of them are compared with which of another name's.
import ./joins { Joinable }
import ./phrases { Phrase }
import ./steps { Step }
import ./typos { Word }
import ./word_lists { common_words }
import ./wording { Wording }

// The ways in which a name can be read.
pub type Readings {
  // It's seldom read, so it's kept out of the way of the processor's cache.
  wording: Frozen<Wording>,
  // All of the name's words.
  whole: Phrase,
  joinable: Joinable,
  // Just the words that set it apart. Readings that have none keep their common words instead, in a
  // phrase of their own.
  cores: List<Phrase>,
  // These count only against words that the other name can't leave out, so that sharing only a
  // title or a legal form makes no match.
  doubtful_words: List<Word>,
  // The common words that it may begin with, as "SAS Institute" does.
  openings: List<Text>,
  // The same, if it may have no other kind of word, as with "SAS AB". That word is then its name.
  bare_openings: List<Text>,
}

pub fn Readings.new(take found: Wording) -> Readings {
  whole = Phrase.of(found.steps, found.end) else panic("a name isn't blank")
  (distinctive_core, common_core) = cores_of(found)
  is_bare = common_core is not none or not found.doubtful_words.is_empty()
  var cores = List<Phrase>()
  if take distinctive_core is some(core) { cores.push(core) }
  if take common_core is some(core) { cores.push(core) }

  openings = found.first_words().filter(((word, _)) => common_words.has(word))
  Readings {
    joinable: Joinable(whole),
    whole,
    cores,
    doubtful_words: found.doubtful_words,
    openings: openings.filter_map(((word, is_ending)) => if is_ending { none } else { word }),
    bare_openings: if is_bare { openings.map(((word, _)) => word) } else { [] },
    wording: Frozen.of(found),
  }
}

// The name without its common words, and with only those.
fn cores_of(found: Wording) -> (Phrase?, Phrase?) {
  var distinctive = List<Step>(), common = List<Step>(), passed_over = List<Word>()

  // The letters of a final S.A. aren't initials. But in "M&S A/S" the first S may still be one.
  if found.form_letters is some(start) { distinctive.push(Step.silent(start, found.end)) }
  omitted = found.steps.filter_map(step => if step.is_silent() { step.start } else { none })
  not_initials = max(found.form_letters else found.end, omitted.max() else 0)

  for step in found.steps {
    is_common = step.is_silent() or common_words.has(step.text()) or step.start >= not_initials
    distinctive.push(if is_common { step.silenced() } else { step })
    if is_common { common.push(step) }
    if is_common and typos.allowed(step.word.chars.size) > 0 { passed_over.push(step.word) }
  }

  (Phrase.of(distinctive, found.end, passed_over), Phrase.of(common, found.end))
}

pub inline fn Readings.agree_with_or_without_joins(self, other: Readings) -> Bool {
  @agree_as_they_stand(other)
    or (@joinable.may_join_with(other.joinable) and @agree_once_joined(other))
}

inline fn Readings.agree_as_they_stand(self, other: Readings) -> Bool {
  @whole.is_close_to(other.whole)
    or @cores.any(ours => other.cores.any(theirs => are_close_or_nested(ours, theirs)))
    or @doubtful_words.any(word => other.cores.any(core => core.keeps(word)))
    or other.doubtful_words.any(word => @cores.any(core => core.keeps(word)))
    or @bare_openings.any(word => other.openings.has(word))
    or other.bare_openings.any(word => @openings.has(word))
}

inline fn are_close_or_nested(a: Phrase, b: Phrase) -> Bool {
  a.is_close_to(b) or a.begins(b) or b.begins(a) or a.is_within(b) or b.is_within(a)
}

// Reads each name again with the other's words that it splits. That's slow, so it has to be of use.
fn Readings.agree_once_joined(self, other: Readings) -> Bool {
  ours = @joinable.find(@whole, other.joinable)
  theirs = other.joinable.find(other.whole, @joinable)
  if ours.is_empty() and theirs.is_empty() { return false }
  if not (@may_gain_by(ours, other, theirs) or other.may_gain_by(theirs, self, ours)) {
    return false
  }

  if ours.is_empty() { return @agree_as_they_stand(other.with_joins(theirs)) }
  if theirs.is_empty() { return @with_joins(ours).agree_as_they_stand(other) }
  @with_joins(ours).agree_as_they_stand(other.with_joins(theirs))
}

fn Readings.may_gain_by(self, ours: [Step], other: Readings, theirs: [Step]) -> Bool {
  not (@doubtful_words.is_empty() and @bare_openings.is_empty())
    or ours.any(join => common_words.has(join.text()))
    or @cores.any(core => core.may_gain_by(ours, other.whole, theirs))
}

fn Readings.with_joins(self, joins: [Step]) -> Readings { Readings(@wording.with_joins(joins)) }
