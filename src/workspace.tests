const long_key = "a sentence that is its own key. ".repeat(10)

// `written` is how the file spells the key.
table Key  | written: Str | text: Str {
  dotted   | "send.done"  | "send.done"
  accented | "naïve"      | "naïve"
  escaped  | `na\u00efve` | "naïve"
  long     | long_key     | long_key
  empty    | ""           | ""
}

table Value | written: Str {
  string    | `"Done"`
  number    | "4"
  null      | "null"
  list      | `["Done"]`
  object    | `{"one": "A", "one": "B"}`
}

fn outcome(source: Str) -> Text {
  _ = parse_texts("ha.json", source) catch e { return e.message() }
  "read"
}

test "a phrase file is read whole, or its first bad key is named" (members: List<(Key, Value)>) {
  source = "\{{members.map(((key, value)) => "\"{key.written}\": {value.written}").join(", ")}}"
  for at, (key, value) in members {
    is_repeated = members[..at].any(((earlier, _)) => earlier.text == key.text)
    if is_repeated or value != :string {
      problem = if is_repeated { "appears twice" } else { "must be a string" }
      expect outcome(source) == "ha.json: {key.text} {problem}"
      return
    }
  }

  expect parse_texts("ha.json", source).keys() == members.map(((key, _)) => "{key.text}")
}
