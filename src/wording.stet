// A name's words, and the parts of it that a comparison may leave out.
import text_search
import unicode
import ./names

const titles: Set<Text> = Set.of(["dame", "dr", "miss", "mr", "mrs", "ms", "prof", "sir"])
const suffixes: Set<Text> = Set.of(["esq", "ii", "iii", "iv", "jr", "sr"])

// These legal forms are common words too, so they're passed over wherever they stand.
pub const common_forms: List<Text> = [
  "ab", "ag", "bv", "co", "company", "corp", "corporation", "gmbh", "inc", "incorporated", "kg",
  "kk", "limited", "llc", "llp", "lp", "ltd", "na", "nv", "oy", "plc", "pte", "pty", "sa", "sarl",
  "sas", "se", "spa", "srl",
]

// Each is written without spaces or punctuation, since any may come between its letters.
const legal_forms: Set<Text> = Set.of(
  common_forms + [
    "aktiengesellschaft", "aps", "as", "asa", "bhd", "ltda", "oyj", "pc", "pllc", "privatelimited",
    "pvtltd", "sadecv", "sdnbhd", "societeanonyme", "spzoo", "sro",
  ]
)

const longest_form = legal_forms.map(form => form.size).max() else 0

pub type Wording {
  // These have no case, accents or punctuation. There's always at least one.
  pub readonly words: List<Text> = [],
  // The positions of the words that are in no remark.
  outside: List<Size> = [],
  remarks: List<Span> = [],
  endings: List<Span> = [],
}

// The words from `start` up to `end` may be read as `text`, or left out if that's empty.
pub data Span { start: Size, end: Size, text: Text = "" }

pub fn Wording.new(name: Str) -> Wording {
  var found = Wording {}, word = "", open_brackets = List<Size>()
  for char in text_search.fold(unicode.nfkd(name.replace("™", " "))).chars {
    if char is '\'' | '’' | 'ʼ' or unicode.is_default_ignorable(char) { continue }
    if not char.is_space() and not unicode.is_punctuation_or_symbol(char) {
      word.push_char(char)
      continue
    }

    found.add_word(replace(edit word, ""))
    if char == '(' { open_brackets.push(found.words.size) }
    if char == ')' and open_brackets.pop() is some(start) { found.add_remark(start) }
  }

  found.add_word(word)
  if found.words.is_empty() { found.add_word(names.identity(name)) }
  found.add_endings()
  found
}

fn Wording.add_word(edit self, word: Str) {
  if word.is_empty() { return }
  @outside.push(@words.size)
  @words.push(spelled_out(word))
}

// The words from `start` on turn out to be in brackets.
fn Wording.add_remark(edit self, start: Size) {
  if start == @words.size { return }
  @outside.retain(position => position < start)
  @remarks.push(Span { start, end: @words.size })
}

// A suffix or a legal form is at the end if only remarks and other endings follow it.
fn Wording.add_endings(edit self) {
  for last in reverse 0..@outside.size {
    if @outside.get(last + 1) is some(next) and not @endings.any(ending => ending.start == next) {
      continue
    }

    var text = ""
    for first in reverse 0..=last {
      text.insert(0, @words[@outside[first]])
      if text.size > longest_form or @is_first_word(first) { break }
      if legal_forms.has(text) or (first == last and suffixes.has(text)) {
        @endings.push(Span { start: @outside[first], end: @outside[last] + 1, text })
      }
    }
  }
}

// A name can't begin with its ending, so "ASA" and "The Company" have none.
fn Wording.is_first_word(self, index: Size) -> Bool {
  @outside[index] == 0 or (index == 1 and @words[@outside[0]] == "the")
}

pub table spelled_out(word: Str) -> Str {
  "assn"  => "association"
  "assoc" => "associates"
  "bros"  => "brothers"
  "intl"  => "international"
  "mfg"   => "manufacturing"
  "mgmt"  => "management"
  "natl"  => "national"
  "svcs"  => "services"
  else    => word
}

// Each word as it's written, and each part that may be left out.
pub fn Wording.spans(self) -> List<Span> {
  List.filled_by(@words.size, i => Span { start: i, end: i + 1, text: @words[i] }) + @omissions()
}

// A name that has nothing else keeps its titles, suffixes and remarks.
fn Wording.omissions(self) -> List<Span> {
  leading = @leading_titles()
  parts = if @has_more_than(leading) {
    leading + @remarks + @endings
  } else {
    @endings.filter(ending => legal_forms.has(ending.text))
  }

  parts.map(part => Span { ..part, text: "" })
}

// In a name that's all titles, remarks and endings, one of those may really be the name, as in
// "Dr. Asa". For any other name this is empty.
pub fn Wording.doubtful_words(self) -> List<Text> {
  leading = @leading_titles()
  if @has_more_than(leading) { [] } else { (leading + @endings).map(part => part.text) }
}

fn Wording.leading_titles(self) -> List<Span> {
  var leading = List<Span>()
  for position in @outside {
    if not titles.has(@words[position]) { break }
    leading.push(Span { start: position, end: position + 1, text: @words[position] })
  }

  leading
}

// Whether there's a word between these titles and the endings, remarks aside.
fn Wording.has_more_than(self, leading: [Span]) -> Bool {
  next =
    @outside.first_where(position => position >= (leading.last()?.end else 0)) else return false
  @endings.all(ending => next < ending.start)
}
