import ./saying { client, former_names, opponent, owners, subsidiaries }

fn PartyMap.describe(self) -> List<Text> {
  @entities.flat_map(entity => {
    entity.ties.map(tie => {
      "{entity.name}: {tie.stake} to {@entities[tie.party].name} by {@entities[tie.through].name}"
    })
  })
}

test "owners, subsidiaries and sister companies are tied to a party" {
  map = draw(
    [opponent("Rival")],
    [
      owners("Rival", [("Parent", "60%")]),
      subsidiaries("rival", [("Child", "1/3")]),
      subsidiaries("Parent", [("Sister", "50%"), ("RIVAL", "3/5")]),
    ],
  )

  expect map.describe() == [
    "Rival: 1 to Rival by Rival",
    "Parent: 3/5 to Rival by Parent",
    "Child: 1/3 to Rival by Rival",
    "Sister: 3/10 to Rival by Parent",
  ]

  expect map.entities.map(entity => "{entity.stake_in_a_party}") == ["1", "3/5", "0", "0"]
  expect map.holdings.size == 3
}

test "an owner of both sides has a tie to each" {
  map = draw(
    [client("Acme"), opponent("Rival")],
    [owners("Acme", [("Fund", "10%")]), owners("Rival", [("Fund", "90%")])],
  )

  expect map.describe().has("Fund: 1/10 to Acme by Fund")
  expect map.describe().has("Fund: 9/10 to Rival by Fund")
  expect map.describe().has("Acme: 9/100 to Rival by Fund")
}

test "answers about someone who isn't tied to a party are left off the map" {
  map = draw(
    [client("Acme")],
    [owners("Typo", [("Other", "1")]), owners("Acme", [("Parent", "1")])],
  )
  expect map.describe() == ["Acme: 1 to Acme by Acme", "Parent: 1 to Acme by Parent"]
  expect map.holdings == [Holding { owner: 1, company: 0, share: Fraction.one() }]
}

test "another way of writing a name is kept only if it's read differently" {
  map = draw(
    [client("IBM, Inc.")],
    [
      owners("IBM Inc", [("I.B.M. Inc", "1%"), ("Fund", "50%")]),
      former_names("IBM Inc", ["CTR"]),
      subsidiaries("IBM Inc", [("I.B.M. Inc", "1%")]),
      subsidiaries("Fund", [("ibm  inc", "50%")]),
    ],
  )

  expect map.entities[0].former_names == ["I.B.M. Inc", "CTR"]
}

test "answers that can't all be true are refused" {
  (acme, parent) = ([client("Acme")], owners("Acme", [("Parent", "60%")]))
  expect draw([client("Acme"), opponent("acme.")], []) fails :named_twice("acme.")
  expect draw(acme, [owners("Acme", [("Al", "5%"), ("AL", "5%")])]) fails :named_twice("AL")
  expect draw(acme, [parent, subsidiaries("Parent", [("Acme", "61%")])]) fails :contradiction(
    "Parent",
    "Acme",
  )
  expect draw(acme, [parent, subsidiaries("Acme", [("Acme", "41%")])]) fails :over_owned("Acme")
}

test "an intake has at most 1,000 names" {
  expect draw([client("Acme")], [former_names("Acme", List.filled(999, "Old"[..]))]).entities.size
    == 1
  expect draw(
    [client("Acme")],
    [former_names("Acme", List.filled(1_000, "Old"[..]))],
  ) fails :too_large
}
