// A name's words, and the parts of it that a comparison may leave out.
import text_search
import unicode
import ./names

const titles: Set<Text> = Set.of(["dame", "dr", "miss", "mr", "mrs", "ms", "prof", "sir"])
const suffixes: Set<Text> = Set.of(["esq", "ii", "iii", "iv", "jr", "sr"])

pub type Wording {
  // These have no case, accents or punctuation. There's always at least one.
  pub readonly words: List<Text> = [],
  // The positions of the words that are in no remark.
  outside: List<Size> = [],
  remarks: List<Span> = [],
}

// The words from `start` up to `end` may be read as `text`, or left out if that's empty.
pub data Span { start: Size, end: Size, text: Text = "" }

pub fn Wording.new(name: Str) -> Wording {
  var found = Wording {}, word = "", open_brackets = List<Size>()
  for char in text_search.fold(unicode.nfkd(name.replace("™", " "))).chars {
    if char is '\'' | '’' | 'ʼ' or unicode.is_default_ignorable(char) { continue }
    if not char.is_space() and not unicode.is_punctuation_or_symbol(char) {
      word.push_char(char)
      continue
    }

    found.add_word(replace(edit word, ""))
    if char == '(' { open_brackets.push(found.words.size) }
    if char == ')' and open_brackets.pop() is some(start) { found.add_remark(start) }
  }

  found.add_word(word)
  if found.words.is_empty() { found.add_word(names.identity(name)) }
  found
}

fn Wording.add_word(edit self, word: Str) {
  if word.is_empty() { return }
  @outside.push(@words.size)
  @words.push(spelled_out(word))
}

// The words from `start` on turn out to be in brackets.
fn Wording.add_remark(edit self, start: Size) {
  if start == @words.size { return }
  @outside.retain(position => position < start)
  @remarks.push(Span { start, end: @words.size })
}

pub table spelled_out(word: Str) -> Str {
  "assn"  => "association"
  "assoc" => "associates"
  "bros"  => "brothers"
  "intl"  => "international"
  "mfg"   => "manufacturing"
  "mgmt"  => "management"
  "natl"  => "national"
  "svcs"  => "services"
  else    => word
}

// Each word as it's written, and each part that may be left out.
pub fn Wording.spans(self) -> List<Span> {
  List.filled_by(@words.size, i => Span { start: i, end: i + 1, text: @words[i] }) + @omissions()
}

// A title is at the start, and a suffix at the end, if only remarks and others of its kind are in
// the way.
fn Wording.omissions(self) -> List<Span> {
  first = @outside.find_where(position => not titles.has(@words[position])) else return []
  last = @outside.find_last_where(position => not suffixes.has(@words[position])) else return []
  if last < first { return [] }

  trimmed = @outside[..first] + @outside[last + 1..]
  trimmed.map(position => Span { start: position, end: position + 1 }) + @remarks
}
