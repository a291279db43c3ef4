// Finding a name's endings, which are the suffixes and legal forms at its end.
import ./splitting { Split }
import ./steps { Step }
import ./word_lists { common_words, corrections, final_forms, legal_forms, longest_form, suffixes }

// One is at the end if only remarks and other endings follow it. They may overlap.
pub fn endings_of(split: Split) -> List<Step> {
  outside = split.outside
  var endings = List<Step>()
  for last in reverse 0..outside.size {
    if not has_only_endings_after(endings, outside, last) { continue }
    var text = "", is_one_word = true
    for first in reverse 0..=last {
      text.insert(0, split.words[outside[first]])
      if text.size > longest_form or is_first_word(split, first) { break }
      if first < last and not split.is_dotted(outside, first + 1) { is_one_word = false }
      if legal_forms.has(text) or (is_one_word and suffixes.has(text)) {
        endings.push(Step.saying(outside[first], outside[last] + 1, text))
      }
    }
  }

  endings
}

pub fn has_only_endings_after(endings: [Step], positions: [Size], i: Size) -> Bool {
  next = positions.get(i + 1) else return true
  endings.any(ending => ending.start == next)
}

// A name can't begin with its ending, so "ASA" and "The Company" have none.
fn is_first_word(split: Split, index: Size) -> Bool {
  split.outside[index] == 0 or (index == 1 and split.words[split.outside[0]] == "the")
}

// If the very last words are the letters of a common word, as in "S.A.", this is where they start.
//
// `endings_of` finds that form too, and neither does the other's job. An ending may be left out or
// kept, so its letters can still be initials, and "Mary Smith A/S" is like "Adam Smith". But a
// common word is always passed over, and these letters go with it, so "Mary Smith S.A." isn't.
pub fn start_of_form_letters(words: [Text]) -> Size? {
  for start in 1..words.size {
    letters = words[start..]
    if letters.all(word => word.size == 1) and common_words.has(letters.join("")) { return start }
  }

  none
}

// The endings that it has only once its typos are corrected, as "Tata Private Limted" does.
pub fn guessed_endings_of(split: Split, endings: [Step]) -> List<Step> {
  words: List<Text> = split.words.map(word => corrections(word).first() else word)
  endings_of(Split { ..split, words }).filter_map(ending => {
    if endings.has(ending) { none } else { Step { ..ending, is_guess: true } }
  })
}

// The last place where it ends in each of `final_forms`. Where endings overlap, this takes the
// longest. So "Sdn Bhd" isn't "Bhd", and "S.A.S." isn't "A/S".
pub fn final_forms_of(split: Split, endings: [Step], spelled: [Step]) -> List<Step> {
  var forms = List<Step>(), start = split.words.size
  for last in reverse split.outside {
    if last >= start { continue }
    ending = endings.last_where(each => {
      each.end == last + 1 and not borrows_letter(split, endings, each)
    }) else break

    if ends_spelled_word(split, spelled, ending) { break }
    start = ending.start
    if final_forms.has(ending.text()) and forms.all(form => form.word != ending.word) {
      forms.push(ending)
    }
  }

  forms
}

// Whether this is a shorter ending and a letter of the name, as SAS is in "M&S A/S".
fn borrows_letter(split: Split, endings: [Step], ending: Step) -> Bool {
  split.is_one_letter(ending.start) and endings.any(shorter => {
    shorter.end == ending.end and shorter.start > ending.start and is_set_apart(split, shorter)
  })
}

// Whether it's only the last letters of a longer word, as ASA is in "N.A.S.A.".
fn ends_spelled_word(split: Split, spelled: [Step], ending: Step) -> Bool {
  spelled.any(word => ending.is_part_of(word) and word.start < ending.start)
    and not is_set_apart(split, ending)
}

// An ending isn't if the same period or space comes before its first letter as after it.
fn is_set_apart(split: Split, ending: Step) -> Bool {
  at = ending.start
  if not split.is_one_letter(at) or split.gaps[at] is :other { return true }
  next = split.outside.first_where(position => position > at) else panic("no ending is one letter")
  split.gaps[at] != split.gaps[next]
}
