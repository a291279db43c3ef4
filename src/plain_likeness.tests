// A slow model of likeness. It compares two names as they're written, and lists every other way to
// write them. It uses none of the program's code or lists, so that a slip there can't change it
// too.
import text_search
import unicode

// The words that README.md says are passed over anywhere in a name.
pub const passed_over: List<Text> = [
  "AB", "AG", "BV", "Co", "Company", "Corp", "Corporation", "GmbH", "Inc", "Incorporated", "KG",
  "KK", "Limited", "LLC", "LLP", "LP", "Ltd", "NA", "NV", "Oy", "plc", "Pte", "Pty", "SA", "SARL",
  "SAS", "SE", "SpA", "Srl", "and", "group", "holding", "holdings", "of", "the",
]

pub const abbreviations: List<(Text, Text)> = [
  ("assn", "association"),
  ("assoc", "associates"),
  ("assoc", "association"),
  ("bros", "brothers"),
  ("intl", "international"),
  ("mfg", "manufacturing"),
  ("mgmt", "management"),
  ("natl", "national"),
  ("svcs", "services"),
]

pub const often_mistyped: List<Text> = [
  "company", "corporation", "holding", "holdings", "incorporated", "limited",
]

// The forms from A/S to s.r.o., each in the ways that it may be written.
pub const ending_forms: List<List<Text>> = [
  ["A/S", "AS", "a.s."],
  ["Aktiengesellschaft"],
  ["ApS"],
  ["ASA", "A.S.A."],
  ["Bhd"],
  ["Ltda."],
  ["OYJ"],
  ["PC", ", P.C."],
  [", PLLC", "P.L.L.C."],
  ["Private Limited"],
  ["Pvt. Ltd."],
  [", S.A. de C.V.", "SA de CV"],
  ["Sdn. Bhd."],
  ["Société Anonyme", "societe-anonyme"],
  ["Sp. z o.o.", "sp. z o. o.", "Sp zoo"],
  ["s.r.o.", "SRO"],
]

// With nothing left out or joined.
pub fn are_alike_as_written(a: Str, b: Str) -> Bool {
  (ours, theirs) = (telling_words(a), telling_words(b))
  (x, y) = (ours.join(""), theirs.join(""))
  are_close(plain_words(a).join(""), plain_words(b).join(""))
    or are_close(x, y)
    or (x.char_count() >= 4 and y.starts_with(x))
    or (y.char_count() >= 4 and x.starts_with(y))
    or are_among(ours, b)
    or are_among(theirs, a)
    or is_opening_of(a, b)
    or is_opening_of(b, a)
}

// A name that's all passed over goes by its first word.
fn is_opening_of(a: Str, b: Str) -> Bool {
  first = plain_words(a).first_where(word => word != "the") else return false
  is_passed_over(first)
    and distinctive_words(a).is_empty()
    and plain_words(b).first_where(word => word != "the") == first
}

pub fn plain_words(name: Str) -> List<Text> {
  var spaced = ""
  for char in text_search.fold(unicode.nfkd(name.replace("™", " "))).chars {
    if char is '\'' | '’' | 'ʼ' or unicode.is_default_ignorable(char) { continue }
    spaced.push_char(if unicode.is_punctuation_or_symbol(char) { ' ' } else { char })
  }

  words: List<Text> = unicode.words(spaced).map(word => copy word)
  if words.is_empty() { [as_one_word(name)] } else { words }
}

fn is_letter(word: Str) -> Bool { word.char_list() is [char] and unicode.is_letter(char) }

// For a name that's all punctuation.
fn as_one_word(name: Str) -> Text {
  shown = name.char_list().filter(char => not unicode.is_default_ignorable(char))
  bare = shown.map(char => "{char}").join("").replace(".", "").replace(",", "")
  unicode.name_key(unicode.words(bare).join(" "))
}

fn is_passed_over(word: Str) -> Bool {
  passed_over.any(listed => listed.equals_no_case_ascii(word))
}

fn telling_words(name: Str) -> List<Text> {
  distinctive = distinctive_words(name)
  if distinctive.is_empty() { plain_words(name) } else { distinctive }
}

fn distinctive_words(name: Str) -> List<Text> {
  all = plain_words(name)

  // A name may end with such a word in single letters, as in "S.A.".
  var end = all.size
  for start in reverse 1..all.size {
    if all[start].size > 1 { break }
    if is_passed_over(all[start..].join("")) { end = start }
  }

  all[..end].filter(word => not is_passed_over(word))
}

fn is_initial(a: Str, b: Str) -> Bool { a.char_count() == 1 and b.starts_with(a) }

fn are_among(ours: [Text], other: Str) -> Bool {
  theirs = telling_words(other)
  common = plain_words(other).filter(word => word.size >= 4 and is_passed_over(word))
  if ours.all(is_letter) {
    return ours.all(x => ours.count(y => y == x) <= theirs.count(y => y == x))
  }

  if ours.all(x => theirs.has(x)) { return true }
  ours.all(
    x => theirs.any(y => are_close(x, y) or is_initial(x, y) or is_initial(y, x))
      or common.any(y => are_close(x, y))
  ) and ours.any(x => x.char_count() > 1 and theirs.any(y => are_close(x, y)))
}

// One typo is allowed in a word of 4 to 7 letters, and two in a longer one.
pub fn are_close(a: Str, b: Str) -> Bool {
  (x, y) = (a.char_list(), b.char_list())
  length = max(x.size, y.size)
  most = if length >= 8 { 2 } else if length >= 4 { 1 } else { 0 }
  (x.size - y.size).abs() <= most and distance(x, y) <= most
}

// The textbook table of edit distances, with swaps.
pub fn distance(a: [Char], b: [Char]) -> Int {
  var cost = List.filled_by(a.size + 1, i => List.filled_by(b.size + 1, j => i + j))
  for i in 1..=a.size {
    for j in 1..=b.size {
      changed = cost[i - 1][j - 1] + if a[i - 1] == b[j - 1] { 0 } else { 1 }
      cost[i][j] = min(changed, min(cost[i - 1][j], cost[i][j - 1]) + 1)
      if i > 1 and j > 1 and a[i - 1] == b[j - 2] and a[i - 2] == b[j - 1] {
        cost[i][j] = min(cost[i][j], cost[i - 2][j - 2] + 1)
      }
    }
  }

  cost[a.size][b.size]
}

// For names that have no title, suffix or remark, and no legal form but Limited.
pub fn are_alike_reworded(a: Str, b: Str) -> Bool {
  have_alike_wordings(rewordings_beside(a, b), rewordings_beside(b, a))
}

fn have_alike_wordings(ours: [Text], theirs: [Text]) -> Bool {
  ours.any(a => theirs.any(b => are_alike_as_written(a, b)))
    or is_one_among_all(ours, theirs)
    or is_one_among_all(theirs, ours)
}

// Each of their words counts in all of its ways at once, but a longer one that the two names share
// is only that word, or one that's passed over.
fn is_one_among_all(ours: [Text], theirs: [Text]) -> Bool {
  ways = theirs.map(distinctive_words)
  common = plain_words(theirs.join(" ")).filter(is_passed_over)
  ours.map(distinctive_words).any(words => words.any(x => {
    if words.all(is_letter) { return false }
    if x.char_count() == 1 { return words.all(word => ways.any(way => way.has(word))) }
    sharing = ways.filter(way => way.any(y => are_close(x, y))).flat_map(way => way)
    not sharing.is_empty() and are_among(words, Set.of(sharing + common).keys().join(" "))
  }))
}

// A word may also be closed up, or give way to one that it stands for.
fn rewordings(name: Str) -> List<Text> {
  every_reading(name.words().map(word => {
    others = if word.has('-') { [word.replace("-", "")] } else { meanings(word) }
    Part { written: word, others }
  })).flat_map(wording => shortenings(plain_words(wording)))
}

// Limited is the one legal form in these names, and may be left off the end.
fn shortenings(words: [Text]) -> List<Text> {
  rest = words[..words.size - 1]
  is_ending = words.last() == "limited" and rest is not [] | ["the"]
  [words.join(" ")] + if is_ending { shortenings(rest) } else { [] }
}

// The same, with any of the other name's words that this one splits.
fn rewordings_beside(name: Str, other: Str) -> List<Text> {
  known = Set.of(rewordings(other).flat_map(plain_words))
  Set.of(rewordings(name).flat_map(wording => joinings(plain_words(wording), known))).keys()
}

// The other words that this one counts as.
fn meanings(written: Str) -> List<Text> {
  word = plain_words(written).join(" ")
  abbreviations.filter_map(((short, full)) => if short == word { full } else { none })
    + often_mistyped.filter(meant => {
      word.starts_with(meant[..1]) and distance(word.char_list(), meant.char_list()) == 1
    })
}

// Every way to write these words, in which two or three neighbors may be one of the `known` words.
fn joinings(words: [Text], known: Set<Text>) -> List<Text> {
  if words.is_empty() { return [""] }
  var ways = List<Text>()
  for count in 1..=min(3, words.size) {
    first = words[..count].join("")
    if count == 1 or (known.has(first) and not words[..count].all(is_letter)) {
      ways.append(joinings(words[count..], known).map(rest => "{first} {rest}"))
    }
  }

  ways
}

// A piece of a name, and the other ways in which it may be read.
pub data Part { written: Text, others: List<Text> = [] }

fn every_reading(parts: [Part]) -> List<Text> {
  var readings: List<Text> = [""]
  for part in parts {
    readings =
      readings.flat_map(start => ([part.written] + part.others).map(way => "{start} {way}"))
  }

  readings
}

// For names whose titles, endings and remarks are given as parts that may be left out.
pub fn are_alike_in_parts(a: [Part], b: [Part]) -> Bool {
  have_alike_readings(a, b) and ending_forms.all(ways => {
    have_alike_readings(without(a, ways) else return true, without(b, ways) else return true)
  })
}

fn have_alike_readings(a: [Part], b: [Part]) -> Bool {
  every_reading(a).any(x => every_reading(b).any(y => are_alike_as_written(x, y)))
}

// Leaves out the last part that's written in one of these ways, if there is one.
fn without(parts: [Part], ways: [Text]) -> List<Part>? {
  at = try parts.find_last_where(part => ways.has(part.written))
  parts[..at] + parts[at + 1..]
}

// Whether both have an S and an A, and aren't alike as written without them.
pub fn differ_before_a_s(a: Str, b: Str) -> Bool {
  not are_alike_as_written(without_a_s(a) else return false, without_a_s(b) else return false)
}

fn without_a_s(name: Str) -> Text? {
  var pieces = name.words().list()
  pieces.remove(try pieces.find_last_where(piece => piece == "S"))
  pieces.remove(try pieces.find_last_where(piece => piece == "A"))
  pieces.join(" ")
}
