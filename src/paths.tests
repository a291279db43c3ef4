import ./saying { opponent, owners, subsidiaries }

fn path_to(map: PartyMap, name: Str) -> List<Text> {
  entity = map.entities.find_where(entity => entity.name == name) else panic("it isn't on the map")
  Paths(map).connecting(entity, map.entities[entity].ties[0]).map(step => {
    "{map.entities[step.owner].name} > {map.entities[step.company].name}"
  })
}

test "a path goes up the strongest chain, and then down" {
  map = party_map.draw(
    [opponent("Rival")],
    [
      owners("Rival", [("Top", "1%"), ("Middle", "90%")]),
      owners("Middle", [("Top", "90%"), ("Rival", "10%")]),
      subsidiaries("Top", [("Sister", "1/18446744073709551615")]),
    ],
  )

  expect path_to(map, "Rival").is_empty()
  expect path_to(map, "Top") == ["Middle > Rival", "Top > Middle"]
  expect path_to(map, "Sister") == ["Middle > Rival", "Top > Middle", "Top > Sister"]
}
