import ./samples { hausa, phrase, request, send }

test "the latest approved translation is accepted, wherever it's listed" {
  history = phrase(send, [
    hausa(send, `B {amount}`, 2),
    hausa(send, `C {amount}`, 9),
    hausa(send, `A {amount}`, 1),
  ])
  expect history.accepted(:ha, send) == `C {amount}`
  expect history.accepted(:ig, send) is none
}

test "of two translations with the same revision, the same one is accepted in either order" {
  tied = [hausa(send, `A {amount}`, 2), hausa(send, `B {amount}`, 2), hausa(send, `C {amount}`, 1)]
  expect phrase(send, each(copy tied[..], tied.reversed())).accepted(:ha, send) == `B {amount}`
}

test "a draft doesn't replace an approved translation" {
  draft = Translation { ..hausa(send, `Tura {amount}`, 2), approved: false }
  expect phrase(send, [draft]).accepted(:ha, send) is none
  expect phrase(send, [hausa(send, `Aika {amount}`), draft]).accepted(:ha, send) == `Aika {amount}`
}

test "a translation that loses the amount is refused, until a later one mends it" {
  var history = phrase(send, [hausa(send, `Aika {amount}`, 1), hausa(send, "Aika kuɗi", 2)])
  expect history.refused(:ha, send) == "Aika kuɗi"
  expect history.accepted(:ha, send) == `Aika {amount}`

  history.translations.push(hausa(send, `Tura {amount}`, 3))
  expect history.refused(:ha, send) is none
  expect history.accepted(:ha, send) == `Tura {amount}`
}

test "a blank translation is refused" {
  history = phrase("Pay", [hausa("Pay", " ")])
  expect history.accepted(:ha, "Pay") is none and history.refused(:ha, "Pay") == " "
}

test "a translation of other wording is stale, though its placeholders match" {
  history = phrase(request, [hausa(send, `Aika {amount}`)])
  expect history.accepted(:ha, request) is none
  expect history.is_stale(:ha, request)
  expect not history.is_stale(:ha, send) and not history.is_stale(:yo, request)
}

test "going back takes the latest other text, wherever it's listed" {
  texts = [
    (`B {amount}`, 4),
    (`C {amount}`, 9),
    (`D {amount}`, 1),
    (`C {amount}`, 7),
    (`A {amount}`, 4),
  ]
  listed = texts.map(((text, revision)) => hausa(send, text, revision))
  expect phrase(send, each(listed, listed.reversed())).superseded(:ha, send) == `B {amount}`
}

test "going back passes over whatever the app can't be given" {
  var history = phrase(send, [
    Translation { ..hausa(send, `Biya {amount}`, 2), approved: false },
    Translation { ..hausa(send, `Zipu {amount}`, 3), language: "ig" },
    hausa(request, `Nemi {amount}`, 4),
    hausa(send, `Aika {total}`, 5),
    hausa(send, " ", 6),
    hausa(send, `Karɓi {amount}`, 7),
    hausa(send, "Aika kuɗi", 8),
  ])
  expect Language.all.all(language => history.superseded(language, send) is none)

  history.translations.push(hausa(send, `Aika {amount}`, 1))
  expect history.superseded(:ha, send) == `Aika {amount}`
}
