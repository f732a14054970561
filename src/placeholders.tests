test "placeholders may move, among letters of any alphabet" {
  expect agree(`Send {amount} to {name}`, `Fi {name} ránṣẹ́ sí ₦{amount}`)
  expect agree(`Done`, `An gama`)
}

test "a placeholder that's dropped, added, repeated or respelled is refused" {
  translation = each(
    `Aika`,
    `Aika {amount} {fee}`,
    `Aika {amount}{amount}`,
    `Aika {Amount}`,
    `Aika {adadi}`,
    `Aika { amount }`,
    `Aika amount`,
    "Aika \u{ff5b}amount\u{ff5d}",
  )
  expect not agree(`Send {amount}`, translation)
}

test "a brace that isn't part of a placeholder is refused" {
  text = each(`{amount`, `amount}`, `}{`, `{}`, `{{amount}}`, `{amount}}`, `{n, plural, one {#}}`)
  expect not are_well_formed(text)
  expect not agree(text, text)
}

table Piece | text: Str {
  word      | "kuɗi "
  bare_name | "fee"
  amount    | `{amount}`
  fee       | `{fee}`
  fees      | `{fees}`
}

fn spell(pieces: [Piece]) -> Text { pieces.map(piece => piece.text).join("") }

test "two texts agree just when they were built from the same placeholders" (
  english: List<Piece>,
  translation: List<Piece>,
) {
  is_same = [Piece.amount, Piece.fee, Piece.fees].all(placeholder => {
    english.count(piece => piece == placeholder) == translation.count(piece => piece == placeholder)
  })

  expect agree(spell(english), spell(translation)) == is_same
  expect agree(spell(english), spell(english.reversed()))
}
