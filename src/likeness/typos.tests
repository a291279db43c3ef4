import ../plain_likeness { are_close, distance }

test "typos are counted as the table counts them, for all short words" {
  var words: List<Text> = [""]
  for i in 0..121 {
    for letter in ["a", "b", "c"] { words.push("{words[i]}{letter}") }
  }

  for a in words {
    for b in words {
      (x, y) = (a.char_list(), b.char_list())
      typos = distance(x, y)
      for most in 0..=2 { expect are_within(most, x, y) == (typos <= most) }
    }
  }
}

test "a word of each length is allowed its typos, and no more" {
  for length in 1..=12 {
    for count in 0..=min(length, 3) {
      (a, b) = ("a".repeat(length), "b".repeat(count) + "a".repeat(length - count))
      expect Word(a).is_close_to(Word(b)) == are_close(a, b)
    }
  }
}

type Letter = u8 where 'a' <= it <= 'f'

test "the quick test of letters loses no close word" (
  letters: List<Letter>,
  edits: [(u8, Letter)],
) {
  var changed = copy letters
  for (at, letter) in edits.first_items(3) {
    if at < changed.size { changed[at] = letter } else { changed.push(letter) }
  }

  (a, b) = (
    letters.map(letter => "{Char(letter)}").join(""),
    changed.map(letter => "{Char(letter)}").join(""),
  )
  expect Word(a).is_close_to(Word(b)) == are_close(a, b)
}
