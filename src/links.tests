fn read(listed: Str) -> List<Link> { json.decode<Links>(listed).list() }

test "links that have the same English and a key in common are one link" {
  expect read(
    `[{"english": "Done", "keys": ["d", "c"]}, {"english": "Done", "keys": ["a", "b"]}, `
      + `{"english": "Pay", "keys": ["a", "e"]}, {"english": "Done", "keys": ["b", "c"]}]`
  )
    == [
      Link { english: "Done", keys: ["a", "b", "c", "d"] },
      Link { english: "Pay", keys: ["a", "e"] },
    ]
}

test "it takes two keys to make a link" {
  expect read(`[{"english": "Done", "keys": ` + each(`[]`, `["a"]`, `["a", "a"]`) + "}]").is_empty()
}
