// Names of people and companies. `identity` is strict, and says when a lawyer means the same party
// twice. likeness.stet is generous, and says when an officer has to take a look.
import unicode

pub type Name = Text where is_name(it), "must be one line of at most 200 characters, and not blank"

fn is_name(text: Str) -> Bool {
  text.char_count() <= 200
    and not text.chars.any(char => unicode.category(char) is :control)
    and not identity(text).is_empty()
}

// Ignores case, repeated spaces, periods and commas. "Acme Ltd" and "Acme GmbH" stay two companies.
pub fn identity(name: Str) -> Text {
  var kept = ""
  for char in name.chars {
    if char is not '.' | ',' and not unicode.is_default_ignorable(char) { kept.push_char(char) }
  }

  unicode.name_key(unicode.words(kept).join(" "))
}
