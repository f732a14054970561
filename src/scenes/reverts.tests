// Taking a translation back with --revert.
import json
import server/scenarios { Peers, read_file }
import ../catalog { Texts }
import ../fake_service { FakeService }
import ../samples { aika, biya, karbi, nemi, request, send, tura }
import ./helpers {
  app_and_version, changing_nothing, drafts_for, drafts_of, edited, failure_of, line, question_of,
  reverted, run_expecting, set_english, set_hausa, support, sync, unclear_edits, with_app,
  with_bad_hausa, without_service,
}

with scenarios
with Peers = FakeService.new()

test "a reverted line is an edit, until translators accept it or conflict with it" {
  with_bad_hausa(() => {
    listed: List<Text> = [`reverted  k (ha): "Aika {amount}"`, edited("k")]
    expect changing_nothing(() => sync("--revert ha:k --dry-run")) == listed

    expect sync("--revert ha:k") == listed
    expect app_and_version() == (aika, karbi) and drafts_of("k") == [aika]

    expect changing_nothing(() => sync("--revert ha:k")) == listed
    expect changing_nothing(() => sync()) == [edited("k")]

    if each(true, false) {
      Peers.translate("k", "ha", aika)
      expect sync().is_empty() and app_and_version() == (aika, aika)
    } else {
      Peers.translate("k", "ha", tura)
      expect run_expecting(1, "sync")
        == [`conflict  k (ha): ours is "Aika {amount}", theirs is "Tura {amount}"`]
      expect app_and_version() == (aika, tura)
    }
  })
}

test "a reverted line is sent again if translators approve the text that was taken back" {
  with_bad_hausa(() => {
    _ = sync("--revert ha:k")
    Peers.translate("k", "ha", karbi)
    expect sync() == [edited("k")] and line("ha", "k") == aika and drafts_of("k") == [aika, aika]
  })
}

test "a line can be reverted before the bad one has been pulled, and only goes back one text" {
  with_app(() => {
    set_english([("k", send)])
    _ = sync()
    _ = support("1.0")
    for text in [tura, aika] { Peers.translate("k", "ha", text) }
    _ = sync()
    Peers.translate("k", "ha", biya, approved: false)
    for _ in 0..2 { Peers.translate("k", "ha", karbi) }
    if each(false, true) { set_hausa([("k", `Bayar {amount}`)]) }

    for _ in 0..each(1, 2) {
      expect sync("--revert ha:k") == reverted("k", aika) and app_and_version() == (aika, karbi)
    }

    expect sync() == [edited("k")] and app_and_version() == (aika, karbi)
    expect drafts_of("k") == [biya, aika]
  })
}

test "a revert counts the translations that a rename or a link brings in the same sync" {
  with_bad_hausa(() => {
    set_english([("n", send)])
    expect sync("--revert ha:n") == ["renamed   k -> n"] + reverted("n", aika)
    expect app_and_version("n") == (aika, karbi)

    for text in [tura, biya] { Peers.translate("k", "ha", text) }
    expect sync("--revert ha:n") == ["shared    n (ha)"] + reverted("n", tura)
    expect app_and_version("n") == (tura, biya)
  })
}

test "a sync stops and names each line that has nothing to go back to" {
  with_bad_hausa(() => {
    Peers.translate("k", "yo", `Fi {amount} ránṣẹ́`)
    expect question_of("--revert ha,ig,yo:k {each("", "--dry-run")}").contains("[k (ig), k (yo)]")
    expect line("ha", "k") == karbi

    // What was approved for other English is no way back, and a new key has none.
    set_english([("k", request), ("fee", "Fee")])
    Peers.reword("k", request)
    Peers.translate("k", "ha", nemi)
    expect question_of("--revert ha:k --revert ha:fee").contains("[k (ha), fee (ha)]")
  })
}

test "a revert goes by the English in en.json, and back from the last good translation" {
  with_bad_hausa(() => {
    Peers.translate("k", "ha", "Aika kuɗi")
    Peers.reword("k", request)
    Peers.translate("k", "ha", nemi)
    expect run_expecting(1, "sync --revert ha:k") is [differs, first, second, refusal]
      and differs.starts_with("differs")
      and [first, second] == reverted("k", aika)
      and refusal.starts_with("refused")
    expect line("ha", "k") == aika and drafts_for("k", send) == [aika]
  })
}

test "several lines can be reverted at once, and the others stay as they are" {
  with_app(() => {
    keys = ["a:b", "c", "d"]
    set_english(keys.map(key => (key, "Done")))
    _ = sync()
    for text in [`Say "old"`, "New"] {
      for key in keys {
        for language in ["ha", "ig", "yo"] { Peers.translate(key, language, text) }
      }
    }

    listed = sync("--revert ha,ig:a:b --revert yo:c --revert ha:a:b --keep ha:c")
    expect listed.filter(text => not text.starts_with("edited")) == [
      `reverted  a:b (ha): "Say \"old\""`,
      `reverted  a:b (ig): "Say \"old\""`,
      `reverted  c (yo): "Say \"old\""`,
    ]
    expect ["ha", "ig", "yo"].map(file => keys.filter(key => line(file, key) != "New").join(" "))
      == ["a:b", "a:b", "c"]
  })
}

test "a revert replaces an edit that doesn't fit, or that's in conflict" {
  with_bad_hausa(() => {
    set_hausa([("k", biya)])
    Peers.translate("k", "ha", tura)
    _ = run_expecting(1, "sync")
    set_hausa([("k", each(biya, "Biya", " "))])
    expect sync("--revert ha:k") == reverted("k", karbi)
    expect sync() == [edited("k")] and line("ha", "k") == karbi and drafts_of("k") == [biya, karbi]
  })
}

test "a revert replaces a new edit under either name, whatever English it was for" {
  with_bad_hausa(() => {
    if each(false, true) {
      set_english([("k", request)])
      _ = sync()
    }

    key = each("k", "n")
    set_english([(key, send)])
    set_hausa([(each("k", key), biya)])
    _ = sync("--revert ha:{key} {if key == "n" { "--rename k=n" } else { "" }}")
    expect json.decode<Texts>(read_file("phrases/ha.json") else "").keys() == ["{key}"]
    expect line("ha", key) == aika and drafts_of(key) == [aika]
  })
}

test "a revert doesn't answer for a new edit that may be another phrase's" {
  with_bad_hausa(() => {
    set_english([("k", send), ("ask", request)])
    _ = sync()
    for text in [nemi, biya] { Peers.translate("ask", "ha", text) }
    set_english([("ask", send), ("k", request)])
    set_hausa([("k", tura)])
    expect unclear_edits("--revert ha:{each("k", "ask")}") == "k (ha)"

    (option, expected) = each(("--keep", tura), ("--revert", aika))
    _ = sync("--revert ha:k {option} ha:ask")
    expect line("ha", "k") == nemi and line("ha", "ask") == expected
  })
}

test "a sync that's run again doesn't pass its reverted line on to a copy of the key" {
  with_bad_hausa(() => {
    set_english([("k", send), ("m", send)])
    for _ in 0..2 {
      expect sync("--rename k=m --revert ha:k") == ["renamed   k -> m"] + reverted("k", aika)
      expect line("ha", "k") == aika and line("ha", "m") == karbi
    }
  })
}

test "a copy still gets the edit that its old key had before the sync" {
  with_bad_hausa(() => {
    earlier = each(aika, biya)
    set_hausa([("k", earlier)])
    _ = sync()
    set_english([("k", send), ("m", send)])
    for _ in 0..2 {
      _ = sync("--rename k=m --revert ha:k")
      expect line("ha", "k") == aika and line("ha", "m") == earlier
    }
  })
}

test "a line can't be both kept and reverted, which is said before any call" {
  without_service(`{"send.title": "Send {amount}"}`, () => {
    expect failure_of(2, "sync --revert ha,yo:send.title --keep yo:send.title")
      .contains("both name send.title (yo)")
    expect failure_of(2, "sync --revert ha:send.title --revert yo:send.title --keep ig:send.title")
      .contains("TRANSLATION_URL")
  })
}
