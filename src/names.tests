fn are_alike(a: Str, b: Str) -> Bool { Spelling(a).resembles(Spelling(b)) }

test "spellings of one name are alike" {
  (a, b) = each(
    ("Acme Ltd", "ACME, Inc."),
    ("Acme S.A.", "Acme B.V."),
    ("Acme Holdings", "The Acme Group"),
    ("Acme™ Rockets", "Ａｃｍｅ Rockets"),
    ("Ac\u{200b}me Rockets", "Rockets Acme"),
    ("Müller GmbH", "Mueller"),
    ("Société Générale", "Societe Generale"),
    ("Smith & Sons", "Smyth and Sons"),
    ("Northwind Traders", "Nortwhind Tradres"),
    ("Wal-Mart", "Walmart Stores"),
    ("I.B.M.", "IBM"),
    ("Co-op", "Coop"),
    ("O'Brien, Mary", "Mary OBrien"),
    ("J. R. Ewing", "John Ewing"),
    ("Mohammed Khan", "Muhammad A. Khan"),
    ("Warner Bros. Pictures", "Warner Brothers Pictures"),
    ("丰田汽车", "丰田汽车公司"),
    ("The Company", "the company"),
    ("!!!", "!!!"),
  )

  expect are_alike(a, b) and are_alike(b, a)
}

test "different names aren't" {
  (a, b) = each(
    ("Acme Ltd", "Zenith Ltd"),
    ("IBM", "IBN"),
    ("John Smith", "Mary Smith"),
    ("J. S.", "John Smith"),
    ("Northwind Traders", "Northwind Shipping"),
    ("The Company", "Acme Company"),
  )

  expect not are_alike(a, b) and not are_alike(b, a)
}

test "any name is like itself, and likeness goes both ways" (a: Name, b: Name) {
  expect are_alike(a, a)
  expect are_alike(a, b) == are_alike(b, a)
}

test "a party is the same whatever its case, spacing, periods and commas" {
  expect identity(" Acme,  Ltd. ") == identity("ACME Ltd")
  expect identity("Acme Ltd") != identity("Acme GmbH")
  expect not is_name(each("", " ", ". ,", "a\nb", "\u{200b}", "a".repeat(201)))
}
