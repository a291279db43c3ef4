test "a party is the same whatever its case, spacing, periods and commas" {
  expect identity(" Acme,  Ltd. ") == identity("ACME Ltd")
  expect identity("Acme Ltd") != identity("Acme GmbH")
  expect not is_name(each("", " ", ". ,", "a\nb", "\u{200b}", "a".repeat(201)))
}
