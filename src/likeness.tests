// Which names are alike, by examples and against the model in plain_likeness.tests.
import codec
import sha256
import unicode
import ./likeness/word_lists { common_words }
import ./plain_likeness {
  Part, abbreviations, are_alike_as_written, are_alike_in_parts, are_alike_reworded,
  differ_before_a_s, ending_forms, often_mistyped, passed_over, plain_words,
}

fn are_alike(a: Str, b: Str) -> Bool { Spelling(a).resembles(Spelling(b)) }

// This reads each name once, since one that has many legal forms is slow to read.
fn are_alike_both_ways(a: Str, b: Str) -> Bool {
  (ours, theirs) = (Spelling(a), Spelling(b))
  ours.resembles(theirs) and theirs.resembles(ours)
}

test "spellings of one name are alike" {
  (a, b) = each(
    ("Acme Ltd", "ACME, Inc."),
    ("Acme S.A.", "Acme B.V."),
    ("Acme Holdings", "The Acme Group"),
    ("Acme™ Rockets", "Ａｃｍｅ Rockets"),
    ("Ac\u{200b}me Rockets", "Rockets Acme"),
    ("Müller GmbH", "Mueller"),
    ("Société Générale", "Societe Generale"),
    ("Smith & Sons", "Smyth and Sons"),
    ("Northwind Traders", "Nortwhind Tradres"),
    ("Wal-Mart", "Walmart Stores"),
    ("I.B.M.", "IBM"),
    ("Co-op", "Coop"),
    ("O'Brien, Mary", "Mary OBrien"),
    ("J. R. Ewing", "John Ewing"),
    ("Mohammed Khan", "Muhammad A. Khan"),
    ("Warner Bros. Pictures", "Warner Brothers Pictures"),
    ("丰田汽车", "丰田汽车公司"),
    ("The Company", "the company"),
    ("!!!", "!!!"),
  )

  expect are_alike(a, b) and are_alike(b, a)
}

test "different names aren't" {
  (a, b) = each(
    ("Acme Ltd", "Zenith Ltd"),
    ("IBM", "IBN"),
    ("John Smith", "Mary Smith"),
    ("J. S.", "John Smith"),
    ("Northwind Traders", "Northwind Shipping"),
    ("The Company", "Acme Company"),
  )

  expect not are_alike(a, b) and not are_alike(b, a)
}

test "any name is like itself, and likeness goes both ways" (a: Name, b: Name) {
  expect are_alike(a, a)
  expect are_alike(a, b) == are_alike(b, a)
}

// In these pairs the words are in another order, so that nothing else makes them alike.
test "each common word is passed over anywhere, and no other word is" {
  for word in passed_over {
    for name in ["{word} Acme Rockets", "Acme {word} Rockets", "Acme Rockets {word}"] {
      expect are_alike(name, "Rockets Zenith Acme")
    }

    expect not are_alike(word, "Zenith {word}")
  }

  expect common_words == Set.of(passed_over.map(word => word.lower_ascii()))
}

test "each abbreviation is read as its word" {
  for (short, full) in abbreviations {
    expect are_alike("Acme {short}. Rockets", "Rockets {full} Acme")
    expect not are_alike("Acme {short}. Rockets", "Rockets Zenith Acme")
  }
}

// The word with a letter added, dropped or changed, or two swapped, at each place in turn.
fn with_each_typo(word: Str) -> List<Text> {
  var slips = List<Text>()
  for at in 0..word.size {
    (start, letter, rest) = (word[..at], word[at..at + 1], word[at + 1..])
    slips.extend(["{start}x{letter}{rest}", "{start}{rest}", "{start}x{rest}"])
    if not rest.is_empty() { slips.push("{start}{rest[..1]}{letter}{rest[1..]}") }
  }

  slips
}

test "no typo in a word of four letters or more hides a conflict" {
  for word in (passed_over + ["Steel", "Shipping"]).filter(word => word.size >= 4) {
    for slip in with_each_typo(word) {
      expect are_alike("Acme {slip}", "Zenith Acme {word}")
      expect are_alike("Acme {word}", "Zenith Acme {slip}")
      expect not are_alike("Acme {slip}", "Zenith {word}")
    }
  }
}

// Each has a place for a word such as Limited, where that word matters in another way.
const frames: List<Text> = [
  "Acme _", "_ Acme Rockets", "The _", "Acme Oyj _", "Acme Jr. _ (Leeds)", "Acme Private _",
  "Dr. _", "Holling _", "_ Brands",
]

test "a word that's one typo from Limited or the like is alike to all that the right word is" {
  for word in often_mistyped {
    others =
      (["Rockets Trading Acme", "Peter Holling"] + frames).map(name => name.replace("_", word))
    for slip in with_each_typo(word) {
      is_corrected = slip[0] == word[0]
      expect are_alike("Acme {slip}", "Trading Acme") == is_corrected
      expect not are_alike("Acme {slip}qq", "Trading Acme")
      if not is_corrected { continue }

      for frame in frames {
        for other in others.filter(other => are_alike(frame.replace("_", word), other)) {
          expect are_alike(frame.replace("_", slip), other)
        }
      }

      // It may really be a name, so it still counts as it's written.
      if slip is not "holding" { expect are_alike("Dr. {word}", "Zenith {slip}") }
    }
  }
}

test "each abbreviation counts as it's written too, and either form may have a typo" {
  for (short, full) in abbreviations {
    for word in [short, full] {
      expect are_alike("Acme {short}.", "Acme{word}")
      expect are_alike("Acme-{short}", "Zenith Acme{word}")
      if word.size < 4 { continue }
      for slip in with_each_typo(word) {
        expect are_alike("Acme {short}.", "{slip} Zenith Acme")
        expect not are_alike("Acme {short}.", "Zenith {slip}")
      }
    }
  }
}

test "a hyphen or an ampersand at any place in a word hides no conflict" {
  mark = each("-", "\u{2011}", "–", "&")
  for word in ["ATT", "Kimoon", "CocaCola"] {
    slips = if word.size >= 4 { with_each_typo(word) } else { [] }
    for at in 1..word.size {
      linked = "{word[..at]}{mark}{word[at..]}"
      for other in slips + [word] {
        expect are_alike(linked, "Zenith {other}") and are_alike(other, "Zenith {linked}")
        expect are_alike("Dr. Acme {linked} Oyj", "{other} Zenith Acme")
      }

      expect not are_alike("Acme {linked}", "Zenith {word}")
    }
  }
}

// Each way to cut the word in two or three, except into single letters.
fn cuts(word: Str, mark: Str) -> List<Text> {
  var found = List<Text>()
  for i in 1..word.size {
    found.push("{word[..i]}{mark}{word[i..]}")
    if word.size == 3 { continue }
    for j in i + 1..word.size { found.push("{word[..i]}{mark}{word[i..j]}{mark}{word[j..]}") }
  }

  found
}

test "a word that's cut in two or three, at any place and by any mark, hides no conflict" {
  mark = each(" ", ".", ". ", ", ", " & ", "/", " - ", "-", "+", " (Leeds) ", ") (")
  for word in ["ATT", "Xiaoming", "Coop", "Sena", "AcmeLtd"] {
    for cut in cuts(word, mark) {
      expect are_alike("The {cut} Group", "Zenith {word}") and are_alike(word, "Zenith {cut} Labs")
      expect are_alike("Dr. {cut} Wang Jr.", "Wong, J. {word}")
      expect are_alike("Wang {cut} Northwind", "North Wind {word} Labs Wang")
      expect not are_alike("{cut} Wang", "Zenith {word}")
    }
  }

  for cut in cuts("Group", mark) {
    expect are_alike("Acme {cut}", "Zenith Acme Group") and are_alike("{cut} Canada", "Group AB")
    expect not are_alike("Acme {cut}", "Zenith Group")
  }
}

test "split words count only as a word that they spell exactly, in at most three parts" {
  expect not are_alike("Xiao Ming Wang", each("Wang Xiaomin", "Wang Xi Aoming"))
  expect not are_alike("Xi Ao Mi Ng Wang", "Wang Xiaoming")
}

test "a split word's parts, and the word itself, may be read in any of their ways" {
  (a, b) = each(
    ("A.T. & T.", "Mobility ATT"),
    ("J.P. Morgan", "Chase JPMorgan"),
    ("IB M", "Canada I.B.M."),
    ("Xiao Ming Wang", "Wang Xi-Aoming"),
    ("Xiao (Ming) Wang", "Wang Xiaoming"),
    ("Warner Bros.", "Studio WarnerBros"),
    ("Warner Bros.", "Studio WarnerBrothers"),
    ("3 M", "Canada 3M"),
  )

  expect are_alike(a, b) and are_alike(b, a)
}

fn pick(choices: [Text], number: u8) -> Str { choices[Int(number) % choices.size] }

// Each run of up to four of the picked pieces, so that the names have much in common.
fn names_from(pieces: [Text], picks: [u8]) -> List<Text> {
  var names = List<Text>()
  for start in 0..picks.size {
    for size in 1..=4 {
      names.push(picks[start..].first_items(size).map(number => pick(pieces, number)).join(" "))
    }
  }

  names
}

const ordinary_pieces: List<Text> = [
  "Jane", "Jan", "J", "D", "Doe", "Wal-Mart", "Walmart", "Stores", "The", "Group", "of", "B&Q", "!",
  "Int'l", "International", "Intel", "Assoc.", "Assn", "Associates", "Bros", "Bors", "Limited",
  "Limted", "Holding", "Holdngs", "Golding", "Corprotion",
]

const split_pieces: List<Text> = [
  "Wal Mart", "Walmart", "Wallmart", "W", "Co Op", "Coop", "Coo", "B Q", "BQ", "Gro Up", "Group",
]

test "names of ordinary words are alike just when some rewordings of them are" (picks: [u8; 5]) {
  names = Set.of(names_from(each(ordinary_pieces, split_pieces), picks))
  for a in names {
    for b in names { expect are_alike(a, b) == are_alike_reworded(a, b) }
  }
}

test "any name is split into the model's words" (name: Name) {
  expect Split(name).words == plain_words(name)
}

const odd_pieces: List<Text> = [
  "Dr.", "Sir", "Jr", "II", "(", ")", "(Leeds)", "()", "Jane", "Doe", "The", "Ltd", "S", "A", "J.",
]

// A/S is the one form that overrides this rule and that these pieces can make.
test "names that are alike as written stay alike, however odd" (picks: [u8; 6]) {
  names = names_from(odd_pieces, picks)
  for a in names {
    for b in names {
      expect are_alike(a, b) or not are_alike_as_written(a, b) or differ_before_a_s(a, b)
      expect are_alike(a, b) == are_alike(b, a)
    }
  }
}

test "nothing is left out that isn't listed, is out of place, or is all of the name" {
  (a, b) = each(
    ("Rev. Jane Doe", "Jane M. Doe"),
    ("Jane Dame Smith", "Jane M. Smith"),
    ("Henry IV Trust", "Henry Ford Trust"),
    ("John Smith (Leeds", "John A. Smith"),
    ("John Smith [Leeds]", "John A. Smith"),
    ("Dr. (Leeds)", "Dr. Jane Smith"),
    ("Mr. Jr.", "Adam Smith Jr."),
    ("(Leeds) (York)", "Jane Doe (Leeds)"),
    ("Sir", "Dame"),
    ("Acme Kft.", "Acme Trading"),
    ("Acme PC Holdings", "Acme Trading"),
    ("Oyj Nokia", "Nokia Networks"),
    ("Acme S&R", "Acme Trading"),
    ("The Company", "The Group"),
    ("Dame Oyj", "Nokia Oyj"),
    ("(Acme) Ltd", "(Zenith) Ltd"),
  )

  expect not are_alike(a, b) and not are_alike(b, a)
}

// These lists are written out again so that the tests notice a word that the code's lists lose.
const known_titles: List<Text> = ["Mr", "Mrs.", "MS", "Miss", "Dr.", "prof.", "Sir", "Dame"]

const known_endings: List<Text> = [
  "Jr.", ", Sr", "II", "iii", "IV", ", Esq.", "A/S", "AS", "ASA", "A.S.A.", "ApS", "OYJ",
  "Aktiengesellschaft", "Société Anonyme", "societe-anonyme", ", PLLC", "PC", ", P.C.", "Pvt. Ltd.",
  "Private Limited", "Ltda.", "Sdn. Bhd.", "Bhd", "s.r.o.", "SRO", "Sp. z o.o.", "sp. z o. o.",
  "Sp zoo", ", S.A. de C.V.", "SA de CV", "Ltd", "S.A.", "S.à r.l.", "GmbH", "& Co.",
]

test "each title and each ending may be left out" {
  for title in known_titles { expect are_alike("{title} Jane Doe", "Doe, Jane Ellen") }
  for ending in known_endings { expect are_alike("Jane Doe {ending}", "Doe, Jane Ellen") }
}

// These are short, or have the initials of legal forms, or end in a letter that could begin one.
const stems: List<Text> = [
  "Allegro", "Alegro", "Orlen", "Cemex", "Cemex Mexico", "Adams", "John A. Smith", "J. Smith",
  "Smith", "John S.", "IBM", "IBN", "M&S", "B.P.", "BP America", "P", "The Group", "Acme S.A.",
]

test "names that end in the same legal form are alike just when they are without it" {
  ways = each(ending_forms)
  for a in stems {
    for b in stems {
      expected = are_alike(a, b)
      for way in ways {
        expect are_alike("{a} {ways[0]}", "{b} {way}") == expected
        expect are_alike("{a} {way} (Leeds)", "{b} {way}, Esq.")
          == are_alike("{a} (Leeds)", "{b}, Esq.")
      }
    }
  }
}

test "a shared legal form overrides the other rules" {
  (a, b) = each(
    ("Jane M. Doe A.S.A. ASA", "Mary Smith A.S.A."),
    ("Mr ASA", "ASA Trading ASA"),
    ("MS Sp. z o.o.", "Orlen Sp. z o.o."),
  )

  expect not are_alike(a, b) and not are_alike(b, a)
}

test "a legal form that only ends like the other name's isn't the same one" {
  (a, b) = each(
    ("Maybank Sdn Bhd", "Maybank Islamic Bhd"),
    ("Acme S.A.S.", "Trading Acme A/S"),
    ("Acme S. A. S.", "Trading Acme A/S"),
    ("B.P. LLC", "America BP PLLC"),
    ("Friends of N.A.S.A.", "NASA ASA"),
    ("N. A. (b. 1970) S. A. S.A.", "Friends of NASA ASA"),
    ("K.I.A. S.A.", "Motors Kia ASA"),
    ("John Asa, P.C.", "Asa P.C."),
    ("John Asa ASA", "Asa ASA"),
  )

  expect are_alike(a, b) and are_alike(b, a)
}

test "a name of single letters needs each of them as often as it has it" {
  var groups: List<List<Text>> = [[]]
  for i in 0..13 {
    for letter in ["J", "M", "Ю"] { groups.push(groups[i] + [letter]) }
  }

  frame = each("_", "The _ Group", "Dr. _ (Leeds) Ltd", "_ P.C.")
  for ours in groups[1..] {
    for theirs in groups {
      expect are_alike(frame.replace("_", ours.join("&")), "Mary {theirs.join(". ")} Blige")
        == ours.all(x => ours.count(y => y == x) <= theirs.count(y => y == x))
    }
  }
}

test "letters needn't be repeated in a name with another word, or in a part that's left out" {
  expect are_alike(each("J. J. Blige", "J (J)", "J (J&J)"), "Mary J. Blige")
  expect are_alike("M&S A/S", "Foods M&S") and are_alike("1&1", "Fund 1")
}

const remarks: List<Text> = ["(b. 1970)", "(Leeds)", "(of York (retired))", "（UK）", "(Jane)"]

// What may be added to a name. A remark goes at any place among the rest.
type Extra = title(u8) | ending(u8) | remark(u8, u8)

// Adds extras for as long as a name has room for them.
fn parts_of(name: Str, extras: [Extra]) -> List<Part> {
  var parts = unicode.words(name).map(word => Part { written: word })
  for extra in extras {
    (at, written) = match extra {
      :title(number) => (0, pick(known_titles, number))
      :ending(number) => (parts.size, pick(known_endings, number))
      :remark(place, number) => (Int(place) % (parts.size + 1), pick(remarks, number))
    }

    if Name.of("{written_out(parts)} {written}") is none { break }
    joined = if written.trim_prefix(", ").contains(" ") {
      copy written
    } else {
      written.replace(".", "")
    }

    parts.insert(at, Part { written, others: ["", joined] })
  }

  parts
}

fn written_out(parts: [Part], between: Str = " ") -> Text {
  parts.map(part => part.written).join(between)
}

fn with_extras(name: Str, extras: [Extra]) -> Text { written_out(parts_of(name, extras)) }

// After a title or a remark, a name's own ASA is a legal form. If the other name gains that form,
// it's left out of both.
fn loses_own_asa(name: Str, ours: [Extra], theirs: [Extra]) -> Bool {
  plain_words(name).join("").trim_prefix("the").starts_with("asa")
    and not with_extras(name, ours).starts_with(name)
    and theirs.any(extra => extra is :ending(n) and pick(known_endings, n) is "ASA" | "A.S.A.")
}

// Between them, these are alike in each way that names can be.
const conflicts: List<(Text, Text)> = [
  ("Jane M. Doe", "Jane Doe"),
  ("Doe, J.", "Jane Doe"),
  ("Wal-Mart", "Walmart Stores"),
  ("North Wind Traders", "The Nortwhind Tradres"),
  ("Smith and Sons", "SmithandSons"),
  ("Dr Pepper", "DrPepper Snapple"),
  ("Alphabet (Google)", "Google"),
  ("The Company", "the company"),
  ("ASA", "ASA Trading"),
  ("SAS", "SAS Group"),
  ("M&S", "M&S Group"),
  ("Co-op", "Coop"),
  ("丰田汽车", "丰田汽车公司"),
]

test "nothing that may be added to names hides a conflict" (
  ours: List<Extra>,
  theirs: List<Extra>,
) {
  for (a, b) in conflicts {
    if loses_own_asa(a, ours, theirs) { continue }
    (x, y) = (with_extras(a, ours), with_extras(b, theirs))
    expect are_alike_both_ways(x, y)
  }
}

// Each kind of word that a comparison treats differently, except for titles and remarks.
const first_words: List<Text> = [
  "Acme", "BP", "X", "7", "H&M", "J.", "I.B.M.", "SAS", "S.A.S.", "ASA", "Limited", "Group", "Intl",
  "Co-op",
]

test "a name is like itself with more words after it" (
  picks: [u8; 3],
  ours: List<Extra>,
  theirs: List<Extra>,
) {
  for name in Set.of(names_from(first_words, picks)) {
    for shorter in [name, "The {name}", "{name} Holdings"] {
      if loses_own_asa(shorter, ours.first_items(3), theirs.first_items(3)) { continue }
      x = with_extras(shorter, ours.first_items(3))
      y = with_extras("{name} Canada", theirs.first_items(3))
      expect are_alike(x, y) and are_alike(y, x)
    }
  }
}

const plain_names: List<Text> = [
  "Jane Doe", "Jane M. Doe", "Mary Doe", "Mary Smith", "Jane", "Leeds", "Smith Leeds", "M Smith",
]

test "names are alike just when some readings of them are" (
  ours: (u8, List<Extra>),
  theirs: (u8, List<Extra>),
  shared: Extra,
) {
  a = parts_of(pick(plain_names, ours.0), [shared] + ours.1.first_items(2))
  b = parts_of(pick(plain_names, theirs.0), [shared] + theirs.1.first_items(2))
  expected = are_alike_in_parts(a, b)
  expect are_alike(written_out(a), written_out(b)) or not expected

  // Without commas, the dotted letters of neighboring parts could spell one more word.
  expect are_alike(written_out(a, ", "), written_out(b, ", ")) == expected
}

type Dotting = plain | tight | unfinished | spaced

// Writes the name's words that are in capitals in these styles, one after another.
fn dotted(name: Str, styles: [Dotting; 2]) -> Text {
  var words = List<Text>(), count = 0
  for word in name.words() {
    if word != unicode.upper(word) {
      words.push(word)
      continue
    }

    letters = word.chars.map(char => "{char}")
    words.push(match styles[count] {
      :plain => word
      :tight => "{letters.join(".")}."
      :unfinished => letters.join(".")
      :spaced => "{letters.join(". ")}."
    })

    count += 1
  }

  words.join(" ")
}

const conflicts_of_letters: List<(Text, Text)> = [
  ("IBM", "IBM Canada"),
  ("Bank of NY", "NY Savings Bank"),
  ("BP PLC", "BP America"),
  ("USA", "USA Today"),
  ("Acme USA", "USA Acme Trading"),
  ("ASA", "ASA Trading"),
  ("NASA SA", "Friends of NASA"),
  ("GE and BP", "BP Venture GE"),
  ("Wal-Mart MFG", "Walmart Manufacturing"),
  ("ÖBB", "OBB Rail"),
  ("МТС", "Банк МТС"),
  ("DR Horton", "Horton Homes"),
  ("John Smith JR", "John Adam Smith"),
]

test "periods between letters hide no conflict" (
  ours: ([Dotting; 2], List<Extra>),
  theirs: ([Dotting; 2], List<Extra>),
) {
  for (a, b) in conflicts_of_letters {
    if loses_own_asa(dotted(a, ours.0), ours.1, theirs.1) { continue }
    (x, y) = (with_extras(dotted(a, ours.0), ours.1), with_extras(dotted(b, theirs.0), theirs.1))
    expect are_alike_both_ways(x, y)
  }
}

test "each run of letters is a word or initials, whichever the others are" {
  (a, b) = each(
    ("J.P. Morgan U.K.", "John Pierpont Morgan Bank UK"),
    ("I.B.M. U.K.", "IBM"),
    ("I. B. M. U.K.", "UK Trading IBM"),
    ("Mr N.A.S.A SA", "Friends of N.A.S.A."),
    ("(Oslo) ASA", "A. (Leeds) S. A. Trading"),
    ("Jane M. Doe U.S.A. USA", "Mary Smith U.S.A."),
    ("I.B. M.", "Canada IBM"),
    ("Big Blue (I.B.M.)", "IBM"),
  )

  expect are_alike(a, b) and are_alike(b, a)
}

test "letters spell a word only with periods, and aren't then its initials too" {
  (a, b) = each(
    ("I B M", "IBM Canada"),
    ("I-B-M", "IBM Canada"),
    ("I.B.M.", "BM"),
    ("U.S. Steel", "U.S. Bank"),
    ("Mary Smith S.à r.l.", "Jane M. Doe S.à r.l."),
    ("Alpha S.à r.l. (Leeds)", "Beta S.à r.l. (York)"),
    ("Skoda s.r.o.", "Acme s.r.o."),
  )

  expect not are_alike(a, b) and not are_alike(b, a)
}

test "case, periods and commas needn't change how a name is read" {
  expect read_the_same("Acme, Ltd.", "ACME Ltd") and read_the_same("J. Doe, PC", "J Doe PC")
}

const names_code: [u8] = embed "names.stet"
const likeness_code: [u8] = embed "likeness.stet"
const likeness_folder = embed "likeness/"

// No sample of names would notice every widening, so this fails at any edit of that code. If yours
// could make more names alike, raise `likeness_version`. Either way, put the new digest here.
test "likeness doesn't widen without a new version" {
  var code = concat([names_code, likeness_code])
  for (file, contents) in likeness_folder {
    if file.ends_with(".stet") { code.extend(contents) }
  }

  expect (likeness_version, codec.hex(sha256.sha256(code)[..8])) == (2, "2a9bb2f5329ad274")
}
