// The words that likeness treats specially. README.md lists them too, and so do the tests.
import ./typos

pub const titles: Set<Text> = Set.of(["dame", "dr", "miss", "mr", "mrs", "ms", "prof", "sir"])
pub const suffixes: Set<Text> = Set.of(["esq", "ii", "iii", "iv", "jr", "sr"])

// These legal forms are common words too.
const common_forms: List<Text> = [
  "ab", "ag", "bv", "co", "company", "corp", "corporation", "gmbh", "inc", "incorporated", "kg",
  "kk", "limited", "llc", "llp", "lp", "ltd", "na", "nv", "oy", "plc", "pte", "pty", "sa", "sarl",
  "sas", "se", "spa", "srl",
]

// These don't tell one party from another, so they're passed over wherever they stand.
pub const common_words: Set<Text> =
  Set.of(common_forms + ["and", "group", "holding", "holdings", "of", "the"])

// These legal forms count only at the end. Each is written without spaces or punctuation, since any
// may come between its letters.
pub const final_forms: List<Text> = [
  "aktiengesellschaft", "aps", "as", "asa", "bhd", "ltda", "oyj", "pc", "pllc", "privatelimited",
  "pvtltd", "sadecv", "sdnbhd", "societeanonyme", "spzoo", "sro",
]

pub const legal_forms: Set<Text> = Set.of(common_forms + final_forms)
pub const longest_form = legal_forms.map(form => form.size).max() else 0

// What an abbreviation stands for.
pub table long_forms(word: Str) -> List<Text> {
  "assn"  => ["association"]
  "assoc" => ["associates", "association"]
  "bros"  => ["brothers"]
  "intl"  => ["international"]
  "mfg"   => ["manufacturing"]
  "mgmt"  => ["management"]
  "natl"  => ["national"]
  "svcs"  => ["services"]
  else    => []
}

// Shorter words, such as SARL, are one typo from too many names.
const often_mistyped: List<Text> = [
  "company", "corporation", "holding", "holdings", "incorporated", "limited",
]

// Those of them that this word may be a typo for.
pub fn corrections(word: Str) -> List<Text> {
  var found = List<Text>()
  for meant in often_mistyped {
    if word.get(0) == meant.get(0) and typos.are_one_apart(word, meant) { found.push(meant) }
  }

  found
}
