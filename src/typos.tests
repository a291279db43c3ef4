// The textbook table of edit distances, with swaps.
fn distance(a: [u8], b: [u8]) -> Int {
  var cost = List.filled_by(a.size + 1, i => List.filled_by(b.size + 1, j => i + j))
  for i in 1..=a.size {
    for j in 1..=b.size {
      changed = cost[i - 1][j - 1] + if a[i - 1] == b[j - 1] { 0 } else { 1 }
      cost[i][j] = min(changed, min(cost[i - 1][j], cost[i][j - 1]) + 1)
      if i > 1 and j > 1 and a[i - 1] == b[j - 2] and a[i - 2] == b[j - 1] {
        cost[i][j] = min(cost[i][j], cost[i - 2][j - 2] + 1)
      }
    }
  }

  cost[a.size][b.size]
}

test "typos are counted as the table counts them, for all short words" {
  var words: List<Text> = [""]
  for i in 0..121 {
    for letter in ["a", "b", "c"] { words.push("{words[i]}{letter}") }
  }

  for a in words {
    for b in words {
      (typos, x, y) = (distance(a, b), a.char_list(), b.char_list())
      for most in 0..=2 { expect are_within(most, x, y) == (typos <= most) }
    }
  }
}

type Letter = u8 where 'a' <= it <= 'f'

test "the quick test of letters loses no close word" (
  letters: List<Letter>,
  edits: [(u8, Letter)],
) {
  var changed = copy letters
  for (at, letter) in edits.first_items(3) {
    if at < changed.size { changed[at] = letter } else { changed.push(letter) }
  }

  (a, b) = (
    letters.map(letter => "{Char(letter)}").join(""),
    changed.map(letter => "{Char(letter)}").join(""),
  )
  is_close = distance(a, b) <= allowed(max(a.size, b.size))
  expect Word(a).is_close_to(Word(b)) == is_close
}
