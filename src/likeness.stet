// Whether two names are so alike that an officer has to take a look.
//
// Each name is read once, in these stages. Their files are in likeness/.
// 1. splitting.stet cuts the text into plain words, and notes its punctuation and brackets.
// 2. endings.stet finds the suffixes and legal forms, and compounds.stet the words that several
//    others make up, as in "I.B.M." and "Wal-Mart".
// 3. wording.stet lists every way to read or leave out some of the words. Each way is a `Step`.
// 4. readings.stet sorts the steps into phrases: the whole name, and its cores, which lack common
//    words such as Ltd.
// 5. This file does all that again without each legal form that the name ends in.
//
// Two names are then compared, from the top down.
// 1. `Spelling.resembles` is the whole rule. It sees that a shared legal form isn't all they share.
// 2. readings.stet chooses which phrases to compare. If that finds nothing, it tries again with the
//    words that one name splits and the other doesn't, which joins.stet finds.
// 3. phrases.stet searches two phrases for readings that line up, or whose words correspond.
// 4. typos.stet compares two words.
//
// word_lists.stet has every listed word. letter_sets.stet and text_sets.stet only rule pairs out
// quickly, and change no answer.
import ./likeness/readings { Readings }
import ./likeness/splitting { Split }
import ./likeness/wording { Wording }
import ./names { Name }

// Raise this with any change that could make more names alike. An officer may not have seen the new
// likenesses, so that lapses the verdicts on undecided intakes.
pub const likeness_version = 2

// A name that's ready to be compared with many others.
pub type Spelling { pub readonly name: Text, readings: Readings, stems: List<Stem> }

// A name without one of the legal forms that it ends in.
type Stem { form: Text, readings: Readings }

pub fn Spelling.new(name: Str) -> Spelling {
  split = Split(name)
  found = Wording(split)
  stems = found.final_forms.map(form => {
    Stem { form: form.text(), readings: Readings(Wording(split.without(form.start, form.end))) }
  })

  Spelling { name, readings: Readings(found), stems }
}

// A legal form that both names end in would give them a word in common, and initials for the rest.
// So they have to be alike without it too.
pub fn Spelling.resembles(self, other: Spelling) -> Bool {
  @stems.all(ours => other.stems.all(theirs => {
    ours.form != theirs.form or ours.readings.agree_with_or_without_joins(theirs.readings)
  })) and @readings.agree_with_or_without_joins(other.readings)
}

// Whether comparing one of these stands for comparing the other. "JP Morgan" and "J.P. Morgan" have
// one identity, but only the second has initials.
pub fn read_the_same(a: Str, b: Str) -> Bool {
  a == b or Spelling { ..Spelling(a), name: b } == Spelling(b)
}

pub proof fn same_readings_have_the_same_matches(a: Name, b: Name, other: Spelling) {
  claim if read_the_same(a, b) { Spelling(a).resembles(other) == Spelling(b).resembles(other) }
}
