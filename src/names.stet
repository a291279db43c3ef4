// Names of people and companies. `identity` is strict, and says when a lawyer means the same party
// twice. `Spelling.resembles` is generous, and says when an officer has to take a look.
import text_search
import unicode
import ./phrases { Phrase, Step }
import ./typos { Word }

pub type Name = Text where is_name(it), "must be one line of at most 200 characters, and not blank"

fn is_name(text: Str) -> Bool {
  text.char_count() <= 200
    and not text.chars.any(char => unicode.category(char) is :control)
    and not identity(text).is_empty()
}

// Ignores case, spacing, periods and commas. "Acme Ltd" and "Acme GmbH" stay two companies.
pub fn identity(name: Str) -> Text {
  var kept = ""
  for char in name.chars {
    if char is not '.' | ',' and not unicode.is_default_ignorable(char) { kept.push_char(char) }
  }

  unicode.name_key(unicode.words(kept).join(" "))
}

// A name that's ready to be compared with many others.
pub type Spelling {
  pub readonly name: Text,
  // All of the name's words, and just those that set it apart.
  whole: Phrase,
  core: Phrase,
}

pub fn Spelling.new(name: Str) -> Spelling {
  all = plain_words(name)
  distinctive = without_dotted_form(all).filter(word => not common_words.has(word))
  kept = if distinctive.is_empty() { all } else { distinctive }
  Spelling { name, whole: phrase_of(all), core: phrase_of(kept) }
}

fn phrase_of(words: [Text]) -> Phrase {
  Phrase(
    List.filled_by(words.size, i => Step { start: i, end: i + 1, word: Word(words[i]) }),
    words.size,
  )
}

pub fn Spelling.resembles(self, other: Spelling) -> Bool {
  @whole.is_close_to(other.whole)
    or @core.is_close_to(other.core)
    or @core.begins(other.core)
    or other.core.begins(@core)
    or @core.is_within(other.core)
    or other.core.is_within(@core)
}

// The name's words, with no case, accents or punctuation. There's always at least one.
fn plain_words(name: Str) -> List<Text> {
  var spaced = ""
  for char in text_search.fold(unicode.nfkd(name.replace("™", " "))).chars {
    if char is '\'' | '’' | 'ʼ' or unicode.is_default_ignorable(char) { continue }
    spaced.push_char(if unicode.is_punctuation_or_symbol(char) { ' ' } else { char })
  }

  words: List<Text> = unicode.words(spaced).map(word => copy spelled_out(word))
  if words.is_empty() { [identity(name)] } else { words }
}

table spelled_out(word: Str) -> Str {
  "assn"  => "association"
  "assoc" => "associates"
  "bros"  => "brothers"
  "intl"  => "international"
  "mfg"   => "manufacturing"
  "mgmt"  => "management"
  "natl"  => "national"
  "svcs"  => "services"
  else    => word
}

// Legal forms, and other words that don't tell one party from another.
const common_words: Set<Text> = Set.of([
  "ab", "ag", "and", "bv", "co", "company", "corp", "corporation", "gmbh", "group", "holding",
  "holdings", "inc", "incorporated", "kg", "kk", "limited", "llc", "llp", "lp", "ltd", "na", "nv",
  "of", "oy", "plc", "pte", "pty", "sa", "sarl", "sas", "se", "spa", "srl", "the",
])

// Drops a final legal form that was written with periods, such as S.A.
fn without_dotted_form(words: [Text]) -> [Text] {
  for start in 1..words.size {
    ending = words[start..]
    if ending.all(word => word.size == 1) and common_words.has(ending.join("")) {
      return words[..start]
    }
  }

  words
}
