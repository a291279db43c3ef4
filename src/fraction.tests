fn read_back(text: Str) -> Text { "{Share.read(text) else return "refused"}" }

test "a share is a percentage or a fraction" {
  expect read_back("12.5%") == "1/8"
  expect read_back("2/6") == "1/3"
  expect read_back("100%") == "1"
  expect read_back("1") == "1"
  expect read_back("0.00000000000000001%") == "1/10000000000000000000"
}

test "anything else is refused" {
  text =
    each("", "%", "0%", "0/5", "1/0", "3/2", "100.01%", "25", "0.25", "-5%", "5.%", ".5%", "1/")
  expect read_back(text) == "refused"
  expect read_back("0.000000000000000001%") == "refused"
}

test "a share reads back as it's written" (parts: u64, whole: u64) {
  if Share.read("{parts}/{whole}") is some(share) {
    expect Share.read("{share}") == share
  } else {
    expect parts == 0 or parts > whole
  }
}

test "nothing is rounded, however long the chain" {
  third = Fraction(1, 3)
  expect third.plus(third).plus(third) == Fraction.one()

  var product = Fraction.one()
  for _ in 0..50 { product = product.times(third) }
  expect "{product}" == "1/717897987691852588770249"
  expect product.exceeds(Fraction.zero()) and not product.exceeds(product)
}

test "a geometric sum ends only below one" {
  expect Fraction(1, 5).geometric_sum() == Fraction(5, 4)
  expect Fraction.one().geometric_sum() is none
}
