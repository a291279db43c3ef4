// The words that several of a name's own make up, as its punctuation shows. Each remark is searched
// by itself, and has no endings.
import ./endings { has_only_endings_after }
import ./splitting { Split }
import ./steps { Step }
import ./word_lists { long_forms }

// The words that letters with periods between them spell.
pub fn spelled_words(split: Split, endings: [Step]) -> List<Step> {
  var found = split.remarks.flat_map(remark => spelled_at(split, remark.inside, []))
  found.append(spelled_at(split, split.outside, endings))
  found
}

// The words that hyphens or ampersands link, closed up.
pub fn linked_words(split: Split, endings: [Step]) -> List<Step> {
  var found = split.remarks.flat_map(remark => linked_at(split, remark.inside, []))
  found.append(linked_at(split, split.outside, endings))
  found
}

// Each run of dotted letters spells a word. If it has spaces only in places, as "I.B.M. U.K." does,
// so does each of its groups.
fn spelled_at(split: Split, positions: [Size], endings: [Step]) -> List<Step> {
  var found = List<Step>()
  for run in runs(positions, i => split.is_dotted(positions, i)) {
    found.append(as_one_word(split, run, endings))
    is_tight = List.filled_by(run.size + 1, i => 0 < i < run.size and split.gaps[run[i]] is :period)
    for group in runs(run, i => is_tight[i] or not (is_tight[i - 1] or is_tight[i + 1])) {
      if group.size < run.size { found.append(as_one_word(split, group, endings)) }
    }
  }

  found
}

// "Wal-Mart" and "AT&T" may each be one word. Letters alone spell one only with periods.
fn linked_at(split: Split, positions: [Size], endings: [Step]) -> List<Step> {
  var found = List<Step>()
  for run in runs(positions, i => split.gaps[positions[i]] is :link) {
    if not run.all(position => split.is_one_letter(position)) {
      found.append(as_one_word(split, run, endings))
    }
  }

  found
}

// The longest stretches of two or more positions in which each is joined to the one before it.
fn runs(positions: [Size], is_joined: fn(Size) -> Bool) -> List<[Size]> {
  from positions

  var found = List<[Size]>(), start = 0
  for end in 1..=positions.size {
    if end < positions.size and is_joined(end) { continue }
    if end - start > 1 { found.push(positions[start..end]) }
    start = end
  }

  found
}

// The word may also stop where an ending starts, as in "B. P. p. l. c.". Part of a legal form is no
// word, or every "S.à r.l." would share one.
fn as_one_word(split: Split, parts: [Size], endings: [Step]) -> List<Step> {
  var found = List<Step>()
  for i in 1..parts.size {
    if not has_only_endings_after(endings, parts, i) { continue }
    for text in closed_up(parts[..i + 1].map(position => split.words[position])) {
      word = Step.saying(parts[0], parts[i] + 1, text)
      if not endings.any(ending => word.is_part_of(ending)) { found.push(word) }
    }
  }

  found
}

// These words as one: as they're written, and with their abbreviations in either long form.
fn closed_up(words: [Text]) -> Set<Text> {
  if words.all(word => long_forms(word).is_empty()) { return Set.of([words.join("")]) }
  Set.of([
    words.join(""),
    words.map(word => long_forms(word).first() else word).join(""),
    words.map(word => long_forms(word).last() else word).join(""),
  ])
}
