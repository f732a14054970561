// Telling a rename from other changes, and taking its translations along. Engineers' edits that
// meet a rename are in renames_with_edits.tests.
import server/scenarios { Peers, read_file }
import ../fake_service { FakeService }
import ../samples { aika, nemi, request, send, send_now, tura, zipu }
import ./helpers {
  failure_of, line, links, question_of, run_expecting, set_english, set_hausa, status_of, support,
  support_only, sync, with_app, with_shipped_app, with_shipped_igbo, with_translated_app,
  without_service, write_texts,
}

with scenarios
with Peers = FakeService.new()

// `a` is a verb and `b` a noun. Their Hausa has been pulled, and version 1.0 has both.
fn with_verb_and_noun(story: fn()) {
  with_app(() => {
    set_english([("a", "Transfer"), ("b", "Transfer")])
    _ = sync()
    Peers.translate("a", "ha", "Tura")
    Peers.translate("b", "ha", "Canji")
    _ = support("1.0")
    _ = sync()
    story()
  })
}

// ## Renames that en.json shows

test "a renamed key keeps its translations, and so does a version that has the old key" {
  with_translated_app(() => {
    _ = support("1.0")
    Peers.translate("send", "ig", zipu, approved: false)
    set_english([("transfer", send)])
    expect sync() == ["renamed   send -> transfer"]
    expect line("ha", "transfer") == aika and line("ha", "send") is none
    expect line("versions/1.0/ha", "send") == aika
    expect Peers.stored.phrases["transfer"].translations
      == Peers.stored.phrases["send"].translations
  })
}

test "a key is renamed without a question though another key has its English" {
  with_app(() => {
    set_english([("pay.done", "Done"), ("top_up.done", "Done")])
    _ = sync()
    Peers.translate("pay.done", "ha", "An biya")
    Peers.translate("top_up.done", "ha", "An gama")
    set_english([("transfer.done", "Done"), ("top_up.done", "Done")])
    expect sync() == ["renamed   pay.done -> transfer.done", "retired   pay.done"]
    expect line("ha", "transfer.done") == "An biya" and line("ha", "top_up.done") == "An gama"
  })
}

test "keys that swap take their translations with them" {
  with_translated_app(() => {
    set_english([("send", send), ("ask", request)])
    _ = sync()
    Peers.translate("ask", "ha", nemi)
    set_english([("ask", send), ("send", request)])
    expect sync() == ["renamed   send -> ask", "renamed   ask -> send"]
    expect line("ha", "ask") == aika and line("ha", "send") == nemi
  })
}

test "a key that's renamed back keeps the corrections that were made meanwhile" {
  with_translated_app(() => {
    set_english([("transfer", send)])
    _ = sync()
    Peers.translate("transfer", "ha", tura)
    set_english([("send", send)])
    expect sync() == ["renamed   transfer -> send", "retired   transfer"]
    expect line("ha", "send") == tura
  })
}

test "a key can be renamed again while its English is in conflict" {
  with_translated_app(() => {
    Peers.reword("taken", "Another branch's phrase")
    set_english([("taken", send)])
    _ = run_expecting(1, "sync")
    set_english([("transfer", send)])
    expect sync().has("renamed   taken -> transfer") and line("ha", "transfer") == aika
    expect status_of("taken") == "current"
  })
}

test "a key can be renamed to one whose removal is in conflict" {
  with_translated_app(() => {
    Peers.reword("send", "Theirs")
    set_english([("transfer", send)])
    _ = run_expecting(1, "sync")
    Peers.translate("transfer", "ha", tura)
    set_english([("send", send)])
    expect sync().has("renamed   transfer -> send") and line("ha", "send") == tura
  })
}

// ## Renames that are asked about

test "a key that may have been renamed and reworded at once is asked about" {
  with_translated_app(() => {
    set_english([("transfer", send_now)])
    expect question_of().contains("was any of [send] renamed to any of [transfer]?")
    expect line("ha", "send") == aika

    expect sync("--unrelated --dry-run")
      == ["added     transfer", "removed   send", "retired   send"]
    expect sync("--rename send=transfer") == [
      "renamed   send -> transfer",
      "stale     transfer (ha): only other wording has been translated",
      "retired   send",
    ]
  })
}

test "keys with the same English aren't paired by guessing" {
  with_app(() => {
    set_english([("noun", "Transfer"), ("verb", "Transfer")])
    _ = sync()
    Peers.translate("noun", "ha", "Canji")
    Peers.translate("verb", "ha", "Tura")
    set_english([("button", "Transfer"), ("title", "Transfer")])
    expect failure_of(2, "sync").contains("[noun, verb] renamed to any of [button, title]?")
    expect question_of("--rename noun=title").contains("[verb] renamed to any of [button]?")
    _ = sync("--rename noun=title --rename verb=button")
    expect line("ha", "title") == "Canji" and line("ha", "button") == "Tura"
  })
}

test "stating one rename doesn't make a rename of the keys that are left" {
  with_verb_and_noun(() => {
    set_english([("c", "Transfer"), ("d", "Transfer")])
    expect question_of("--rename a=c").contains("was any of [b] renamed to any of [d]?")
    expect sync("--rename a=c --unrelated") == ["added     d", "removed   b", "renamed   a -> c"]
    expect line("ha", "c") == "Tura" and line("ha", "d") is none
    expect links() == [`a, c: "Transfer"`]

    Peers.translate("d", "ha", "Aika")
    _ = sync()
    expect line("ha", "d") == "Aika" and line("versions/1.0/ha", "b") == "Canji"
  })
}

test "nothing is asked if a stated rename leaves no new key over" {
  with_verb_and_noun(() => {
    set_english([("c", "Transfer")])
    expect sync("--rename a=c") == ["removed   b", "renamed   a -> c"] and line("ha", "c") == "Tura"
  })
}

// ## Renames over two syncs

test "a rename that's spread over two syncs is asked about" {
  with_translated_app(() => {
    set_english([("send", send), ("transfer", send)])
    expect sync() == ["added     transfer"] and line("ha", "transfer") is none
    set_english([("transfer", send)])
    expect failure_of(2, "sync").contains("[send] renamed to any of [transfer]?")
    _ = sync("--rename send=transfer")
    expect line("ha", "transfer") == aika
  })
}

test "a rename over two syncs is asked about though the only translation is an edit" {
  with_app(() => {
    set_hausa([("send", tura)])
    _ = sync()
    set_english([("send", send), ("transfer", send)])
    _ = sync()
    set_english([("transfer", send)])
    expect failure_of(2, "sync").contains("[send] renamed to any of [transfer]?")
    _ = sync("--rename send=transfer")
    expect line("ha", "transfer") == tura
  })
}

test "a key that's added with the English of one that has left is asked about" {
  with_shipped_igbo(() => {
    if each(false, true) { _ = run_expecting(0, "drop 1.0") }
    set_english([])
    _ = sync()
    set_english([("transfer", send)])
    expect question_of().contains("was any of [send] renamed to any of [transfer]?")

    if each(true, false) {
      expect sync("--unrelated") == ["added     transfer"]
      expect line("ha", "transfer") is none and line("ig", "transfer") is none
    } else {
      expect sync("--rename send=transfer") == ["renamed   send -> transfer"]
      expect line("ha", "transfer") == aika and line("ig", "transfer") == zipu
    }

    // A key had this English at the last sync.
    set_english([("transfer", send), ("pay", send)])
    expect sync() == ["added     pay"] and line("ha", "pay") is none and line("ig", "pay") is none
  })
}

test "a key that has left is only asked about if it has a translation or a draft of that English" {
  with_app(() => {
    set_english([("send", send), ("done", "Done")])
    set_hausa([("send", tura)])
    _ = sync()
    set_english([("send", "Pay"), ("done", "Done")])
    _ = sync()
    set_english([])
    _ = sync()
    set_english([("transfer", send), ("pay", "Pay"), ("finished", "Done")])
    expect question_of().contains("was any of [send] renamed to any of [transfer]?")
  })
}

test "a key that comes back with a translation or a draft of its own isn't asked about" {
  with_translated_app(() => {
    set_english([("send", send), ("transfer", send)])
    _ = sync()
    Peers.translate("transfer", "yo", `Fi {amount}`, approved: each(true, false))
    set_english([])
    _ = sync()
    set_english([("transfer", send)])
    expect sync() == ["added     transfer"]
  })
}

test "a key whose removal is in conflict has left the app, but another branch's key hasn't" {
  with_translated_app(() => {
    write_texts("branch/en.json", [("pay", send)])
    expect sync("--folder branch").has("added     pay")

    Peers.reword("send", "Theirs")
    set_english([])
    _ = run_expecting(1, "sync")
    set_english([("transfer", send)])
    expect question_of().contains("was any of [send] renamed to any of [transfer]?")
  })
}

// If they came one at a time, the --unrelated that answers the first would hide the second.
test "a late rename is in the same question as any other" {
  with_translated_app(() => {
    set_english([("fee", "Fee")])
    _ = sync("--unrelated")
    set_english([("transfer", send), ("charge", "Our fee")])
    expect question_of().contains("was any of [fee, send] renamed to any of [transfer, charge]?")
    expect question_of("--rename fee=charge").contains("[send] renamed to any of [transfer]?")
  })
}

// ## Stated renames

test "a --rename that makes no sense is refused" {
  with_translated_app(() => {
    pairs = each("send", "sned=send", "send=sned", "send=send --rename send=send")
    expect failure_of(2, "sync --rename {pairs}").contains("--rename")
  })
}

test "a --rename to a key that en.json has renamed stops the sync, and can come later" {
  with_shipped_app("k", () => {
    write_texts("phrases/ig.json", [("k", zipu)])
    support_only("0.9", "old", send)
    _ = sync()
    set_english([("n", send)])
    expect question_of("--rename old=n {each("", "--dry-run")}")
      .contains("was k renamed to n? If so, leave --rename old=n for a later sync")

    _ = sync()
    _ = sync("--rename old=n")
    expect line("ha", "n") == aika and line("ig", "n") == zipu
    expect line("versions/0.9/ha", "old") == aika and links() == [`k, n, old: "Send {amount}"`]
  })
}

test "a --rename from a key that en.json has renamed stops the sync, until it's answered" {
  with_shipped_app("k", () => {
    set_english([("n", send), ("m", send_now)])
    options = "--rename k=m --keep ha:m"
    expect question_of(options).contains("was k renamed to n? If so, add --rename k=n")

    if each(true, false) {
      _ = sync("{options} --rename k=n")
      expect line("ha", "n") == aika and line("ha", "m") == aika
    } else {
      expect sync("{options} --unrelated").has("added     n")
      expect line("ha", "n") is none and line("ha", "m") == aika
    }
  })
}

test "a rename that's overruled at both ends is in the same question as any other" {
  with_shipped_app("k", () => {
    set_english([("k", send), ("fee", "Fee")])
    support_only("0.9", "old", send)
    _ = sync()
    set_english([("n", send), ("m", send_now), ("charge", "Our fee")])
    message = question_of("--rename old=n --rename k=m")
    expect message.contains("was any of [fee] renamed to any of [charge]?")
    expect message.contains("If so, add --rename k=n and leave --rename old=n for a later sync")

    _ = sync("--rename k=m --rename k=n --unrelated")
    _ = sync("--rename old=n")
    expect line("ha", "n") == aika and line("versions/0.9/ha", "old") == aika
  })
}

test "a key that's reworded isn't renamed to a new key with its English, if that's overruled" {
  with_app(() => {
    set_english([("k", "Transfer")])
    _ = sync()
    Peers.translate("k", "ha", "Canji")
    _ = sync()
    set_english([("k", "Transfers"), ("n", "Transfer")])
    expect question_of("--rename k=k").contains("was k renamed to n?")
    expect sync("--rename k=k --unrelated") == [
      "added     n",
      "renamed   k -> k",
      "stale     k (ha): only other wording has been translated",
    ]
    expect read_file("phrases/ha.json") == "\{}\n" and links().is_empty()
  })
}

test "a key can't be given two old keys, but can be given two new ones" {
  english = `{"transfer.title": "Send {amount}", "transfer.now": "Send {amount} now"}`
  without_service(english, () => {
    renaming = "sync --rename send.title=transfer.title"
    expect failure_of(2, "{renaming} --rename old.title=transfer.title {each("", "--unrelated")}")
      .contains("transfer.title already has an old key")
    expect failure_of(2, "{renaming} --rename send.title=transfer.now --keep ha:transfer.now")
      .contains("TRANSLATION_URL")
    expect failure_of(2, "sync --rename send.title --unrelated").contains("OLD=NEW")
  })
}

// ## Keys that have translations of their own

test "keys with the same English only swap if told to share its latest translation" {
  with_app(() => {
    set_english([("noun", "Transfer"), ("verb", "Transfer")])
    _ = sync()
    Peers.translate("noun", "ha", "Canji")
    Peers.translate("verb", "ha", "Tura")
    renaming = "--rename noun=verb --rename verb=noun"
    expect failure_of(2, "sync {renaming}").contains("each of [verb, noun] has other")
    expect failure_of(2, "sync {renaming} --merge verb").contains("each of [noun] has other")
    _ = sync("{renaming} --merge verb --merge noun")
    expect line("ha", "noun") == "Tura" and line("ha", "verb") == "Tura"
    expect Peers.stored.phrases["verb"].translations.map(each => each.text) == ["Tura", "Canji"]
  })
}

test "a rename to a key that another phrase had doesn't mix up their translations unasked" {
  with_app(() => {
    set_english([("noun", "Transfer"), ("verb", "Transfer")])
    _ = sync()

    // The noun's translation would show on the verb's button, or the verb's in version 1.0's title.
    translations: List<(Text, Text)> = [("noun", "Canji"), ("verb", "Tura")]
    for (key, text) in each(translations, translations.reversed()) {
      Peers.translate(key, "ha", text)
    }

    _ = support("1.0")
    set_english([("title", "Transfer"), ("verb", "Transfer")])
    _ = sync()
    set_english([("title", "Transfer"), ("noun", "Transfer")])
    expect question_of().contains("the linked keys [noun, title]")
    _ = run_expecting(0, "unlink noun")
    expect question_of().contains("each of [noun] has other translations")
    expect line("versions/1.0/ha", "noun") == "Canji" and line("ha", "noun") != "Canji"

    set_english([("title", "Transfer"), ("button", "Transfer")])
    _ = sync()
    expect line("versions/1.0/ha", "noun") == "Canji" and line("ha", "button") == "Tura"
  })
}
