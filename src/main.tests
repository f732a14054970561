// These tests run the real main against a fake service, on a simulated disk and network.
import json
import server/scenarios { Peers, read_file, write_file }
import ./catalog { Texts }
import ./fake_service { FakeService, Group }
import ./samples { aika, biya, karbi, nemi, request, send, send_now, send_stop, tura, zipu }
import ./scenes/helpers {
  app_and_version, changing_nothing, drafts_for, drafts_of, edited, failure_of, line, links,
  question_of, reverted, run_expecting, set_english, set_hausa, status_of, support, support_only,
  sync, take_service_down, unclear_edits, with_app, with_bad_hausa, with_k_renamed,
  with_shipped_app, without_service, write_texts,
}

with scenarios
with Peers = FakeService.new()

// Runs a story on a machine that has these environment variables, and this en.json.
pub fn with_machine(settings: [Str], english: Str, story: fn()) {
  files: [(Str, [u8])] = [("phrases/en.json", english)]
  scenarios.run(main, autostart: false, settings: settings, files: files, story)
}

// ## Pushing English

test "a sync gives up if the catalog never holds still" {
  with_app(() => {
    for _ in 0..max_attempts { Peers.interrupt_next_post("other", "Other") }
    expect failure_of(3, "sync").contains("keeps changing")
    expect read_file("phrases/synced.json") is none
  })
}

test "a dry run says what would happen, and changes nothing" {
  with_app(() => {
    expect sync("--dry-run") == ["added     send"]
    expect Peers.stored.revision == 0
    expect read_file("phrases/synced.json") is none and read_file("phrases/ha.json") is none
  })
}

// ## Links

test "links are listed in order, and a catalog needn't have any" {
  with_app(() => {
    write_file("phrases/en.json", "not needed")
    expect links().is_empty()
    Peers.set_links([
      Group { english: send, keys: ["n", "k"] },
      Group { english: `Say "yes"`, keys: ["n", "k"] },
      Group { english: "Done", keys: ["z", "a", "n"] },
    ])

    expect links() == [`a, n, z: "Done"`, `k, n: "Say \"yes\""`, `k, n: "Send {amount}"`]
    take_service_down()
    expect failure_of(3, "links").contains("can't get the catalog")
  })
}

test "a key is taken out of all its links, and the other keys stay linked" {
  with_app(() => {
    write_file("phrases/en.json", "not needed")
    Peers.set_links([
      Group { english: send, keys: ["k", "n", "p"] },
      Group { english: "Done", keys: ["done", "n"] },
    ])

    expect run_expecting(0, "unlink n") == ["unlinked  n"]
    expect Peers.stored.links == [Group { english: send, keys: ["k", "p"] }]

    key = each("n", "done", "unknown")
    expect changing_nothing(() => run_expecting(1, "unlink {key}")) == ["{key} isn't in any link"]

    _ = run_expecting(0, "unlink k")
    expect links().is_empty()
  })
}

test "a link grows with each rename, and lasts through rewording, removal and retirement" {
  with_k_renamed(() => {
    set_english([("p", send)])
    _ = sync()
    set_english([("p", request)])
    _ = sync()
    set_english([("q", request)])
    _ = sync()
    set_english([])
    _ = sync()
    _ = run_expecting(0, "drop 1.0")
    expect ["k", "n", "p", "q"].all(key => status_of(key) == "retired")
    expect links() == [`k, n, p: "Send {amount}"`, `p, q: "Request {amount}"`]
  })
}

test "a key that's split in two, or copied, isn't linked" {
  with_shipped_app("k", () => {
    is_kept = each(false, true)
    set_english([(if is_kept { "k" } else { "n" }, send), ("m", send)])
    _ = sync(if is_kept { "--rename k=m" } else { "" })
    expect line("ha", if is_kept { "k" } else { "n" }) == aika and line("ha", "m") == aika
    expect links().is_empty()
  })
}

test "renames only copy if they'd make twins by way of a link, and the others still link" {
  with_k_renamed(() => {
    support_only("0.9", "old", send)
    if each(true, false) {
      set_english([("n", send), ("m", send)])
      _ = sync("--rename k=m --rename old=n")
      expect links() == [`k, n, old: "Send {amount}"`]
    } else {
      set_english([("p", send), ("m", send)])
      _ = sync("--rename k=m --rename n=p --unrelated")
      expect links() == [`k, n: "Send {amount}"`]
    }

    expect line("ha", "m") == aika
  })
}

test "a rename that also rewords links nothing" {
  with_shipped_app("k", () => {
    set_english([("n", send_stop)])
    for _ in 0..2 {
      _ = sync("--rename k=n")
      expect links().is_empty()
    }
  })
}

test "a rename that rewords links nothing, though a version has the old key with that English" {
  with_shipped_app("k", () => {
    set_english([("k", request)])
    _ = sync()
    set_english([("n", send)])
    _ = sync("--rename k=n")
    expect links().is_empty()
  })
}

test "an earlier rename can be linked, even if its old key has been used again" {
  with_k_renamed(() => {
    _ = run_expecting(0, "unlink k")
    if each(false, true) {
      set_english([("n", send), ("k", "Cancel")])
      _ = sync()
    } else {
      _ = run_expecting(0, "drop 1.0")
    }

    _ = sync("--rename k=n --dry-run")
    expect links().is_empty()
    _ = sync("--rename k=n")
    expect links() == [`k, n: "Send {amount}"`]
  })
}

test "a sync stops while en.json has two keys of a link with its English" {
  with_k_renamed(() => {
    set_english([("n", send), ("k", send)])
    expect question_of(each("", "--unrelated", "--ours k")).contains("the linked keys [k, n]")

    expect run_expecting(0, "unlink k") == ["unlinked  k"] and links().is_empty()
    _ = run_expecting(1, "unlink k")
    expect sync() == ["added     k"] and line("ha", "k") == aika and line("ha", "n") == aika

    Peers.translate("k", "ha", tura)
    expect sync().is_empty() and line("ha", "k") == tura and line("ha", "n") == aika
  })
}

test "linked keys need no --merge over their English" {
  with_k_renamed(() => {
    Peers.translate("n", "ha", tura)
    Peers.translate("k", "ha", biya)
    set_english([("k", send)])
    expect sync() == ["renamed   n -> k", "shared    n (ha)", "retired   n"]
    expect line("ha", "k") == biya and line("versions/1.0/ha", "k") == biya
  })
}

test "linked keys still need --merge over other English" {
  with_k_renamed(() => {
    for (key, text) in [("k", "Soke"), ("n", "Fasa")] {
      Peers.reword(key, "Cancel")
      Peers.translate(key, "ha", text)
    }

    set_english([("k", send)])
    expect question_of().contains("each of [k] has other translations")
  })
}

test "--merge counts the approvals of the keys that are linked to either side" {
  with_k_renamed(() => {
    support_only("0.9", "old", send)
    support_only("0.8", "older", send)
    Peers.set_links([
      Group { english: send, keys: ["k", "n"] },
      Group { english: send, keys: ["old", "older"] },
    ])

    Peers.translate(each("old", "older"), "ig", zipu)
    Peers.translate(each("k", "n"), "ig", `Ziga {amount}`)
    expect question_of("--rename old=n").contains("each of [n] has other translations")
    _ = sync("--rename old=n --merge n")
    expect links() == [`k, n, old, older: "Send {amount}"`]
  })
}

test "unlink takes one key, and both commands need the service's address" {
  scenarios.run(main, autostart: false, () => {
    expect failure_of(2, each("links", "unlink send.title")).contains("TRANSLATION_URL")
    expect failure_of(2, each("unlink", "unlink send.title transfer.title")).contains("KEY")
  })
}

// ## Sharing

test "approvals are shared both ways, but not drafts or those with the wrong placeholders" {
  with_k_renamed(() => {
    yoruba = `Fi {amount} ránṣẹ́`
    Peers.translate("n", "ha", tura)
    Peers.translate("k", "yo", yoruba)
    Peers.translate("n", "ig", zipu, approved: false)
    listed: List<Text> = ["shared    k (ha)", "shared    n (yo)"]
    expect changing_nothing(() => sync("--dry-run")) == listed

    expect sync() == listed and app_and_version("n") == (tura, tura)
    expect line("yo", "n") == yoruba and line("versions/1.0/yo", "k") == yoruba
    expect line("ig", "n") is none and line("versions/1.0/ig", "k") is none
    expect drafts_of("k").is_empty()

    expect changing_nothing(() => sync()).is_empty()

    Peers.translate("k", "ha", each(`Tura {total}`, " "))
    expect changing_nothing(() => run_expecting(1, "sync")) is [refusal]
      and refusal.starts_with("refused   k (ha, version 1.0)")
    expect app_and_version("n") == (tura, tura)
  })
}

test "other languages and other English aren't shared" {
  with_k_renamed(() => {
    Peers.translate("k", "fr", `Envoyer {amount}`)
    Peers.reword("k", request)
    Peers.translate("k", "ha", nemi)
    expect changing_nothing(() => sync()).is_empty()
  })
}

test "a key that has been reworded still shares the link's English" {
  with_k_renamed(() => {
    _ = support("2.0")
    set_english([("p", send)])
    expect sync() == ["renamed   n -> p"] and links() == [`k, n, p: "Send {amount}"`]
    set_english([("p", send_now)])
    _ = sync()
    Peers.translate("p", "ha", `Aika {amount} yanzu`)
    Peers.translate("k", "ha", tura)
    expect sync() == ["shared    n (ha)", "shared    p (ha)"]
    expect line("ha", "p") == `Aika {amount} yanzu`
    expect line("versions/1.0/ha", "k") == tura and line("versions/2.0/ha", "n") == tura

    _ = run_expecting(0, "unlink n")
    expect links() == [`k, p: "Send {amount}"`]
    Peers.translate("k", "ha", biya)
    expect sync() == ["shared    p (ha)"] and line("versions/2.0/ha", "n") == tura
  })
}

test "the latest approval wins, though an earlier one is shared after it" {
  with_k_renamed(() => {
    (first, second) = each(("k", "n"), ("n", "k"))
    Peers.translate(first, "ha", tura)
    Peers.translate(first, "ha", nemi)
    latest = each(biya, tura, aika)
    Peers.translate(second, "ha", latest)
    expect sync() == ["shared    k (ha)", "shared    n (ha)"]
      and app_and_version("n") == (latest, latest)
    expect sync().is_empty() and app_and_version("n") == (latest, latest)
  })
}

test "of two approvals with the same revision, the same one wins for every key" {
  with_k_renamed(() => {
    (first, second) = each(("k", "n"), ("n", "k"))
    Peers.import_hausa([(first, tura), (second, biya)])
    _ = sync()
    expect app_and_version("n") == (tura, tura)
  })
}

test "a shared translation can conflict with an edit, or approve it" {
  with_k_renamed(() => {
    set_hausa([("n", biya)])
    Peers.translate("k", "ha", tura)
    expect run_expecting(1, "sync") == [
      "shared    n (ha)",
      `conflict  n (ha): ours is "Biya {amount}", theirs is "Tura {amount}"`,
    ]
    expect app_and_version("n") == (biya, tura)

    Peers.translate("k", "ha", biya)
    expect sync() == ["shared    n (ha)"] and app_and_version("n") == (biya, biya)
  })
}

test "an old key that's used again gets corrections in the old version, and not in the app" {
  with_k_renamed(() => {
    set_english([("n", send), ("k", "Cancel")])
    _ = sync()
    Peers.translate("n", "ha", tura)
    expect sync().has("shared    k (ha)")
    expect app_and_version("n") == (tura, tura) and line("ha", "k") is none
  })
}

test "a retired key shares with any checkout, and stays retired" {
  with_k_renamed(() => {
    _ = run_expecting(0, "drop 1.0")
    Peers.translate("k", "ig", zipu)
    write_texts("phrases/other/en.json", [("n", send)])
    expect sync("--folder phrases/other") == ["added     n", "shared    n (ig)"]
    expect line("other/ig", "n") == zipu and status_of("k") == "retired"
  })
}

test "a key that's about to get a translation from its link isn't asked about" {
  with_app(() => {
    _ = sync()
    set_english([("n", send)])
    _ = sync()
    Peers.translate("send", "ig", zipu)
    write_texts("phrases/other/en.json", [("n", send)])
    expect sync("--folder phrases/other") == ["added     n", "shared    n (ig)"]
  })
}

test "an older version's key gets the translations once it's linked" {
  with_k_renamed(() => {
    // The service only records the English that it first saw for the key.
    if each(false, true) { support_only("0.8", "old", request) }
    support_only("0.9", "old", send)
    _ = sync()
    expect read_file("phrases/versions/0.9/ha.json") == "\{}\n"
    expect sync("--rename old=n").first_items(2) == ["renamed   old -> n", "shared    old (ha)"]
    expect line("versions/0.9/ha", "old") == aika and links() == [`k, n, old: "Send {amount}"`]
  })
}

// ## Taking a translation back

test "a reverted line is an edit, until translators accept it or conflict with it" {
  with_bad_hausa(() => {
    listed: List<Text> = [`reverted  k (ha): "Aika {amount}"`, edited("k")]
    expect changing_nothing(() => sync("--revert ha:k --dry-run")) == listed

    expect sync("--revert ha:k") == listed
    expect app_and_version() == (aika, karbi) and drafts_of("k") == [aika]

    expect changing_nothing(() => sync("--revert ha:k")) == listed
    expect changing_nothing(() => sync()) == [edited("k")]

    if each(true, false) {
      Peers.translate("k", "ha", aika)
      expect sync().is_empty() and app_and_version() == (aika, aika)
    } else {
      Peers.translate("k", "ha", tura)
      expect run_expecting(1, "sync")
        == [`conflict  k (ha): ours is "Aika {amount}", theirs is "Tura {amount}"`]
      expect app_and_version() == (aika, tura)
    }
  })
}

test "a reverted line is sent again if translators approve the text that was taken back" {
  with_bad_hausa(() => {
    _ = sync("--revert ha:k")
    Peers.translate("k", "ha", karbi)
    expect sync() == [edited("k")] and line("ha", "k") == aika and drafts_of("k") == [aika, aika]
  })
}

test "a line can be reverted before the bad one has been pulled, and only goes back one text" {
  with_app(() => {
    set_english([("k", send)])
    _ = sync()
    _ = support("1.0")
    for text in [tura, aika] { Peers.translate("k", "ha", text) }
    _ = sync()
    Peers.translate("k", "ha", biya, approved: false)
    for _ in 0..2 { Peers.translate("k", "ha", karbi) }
    if each(false, true) { set_hausa([("k", `Bayar {amount}`)]) }

    for _ in 0..each(1, 2) {
      expect sync("--revert ha:k") == reverted("k", aika) and app_and_version() == (aika, karbi)
    }

    expect sync() == [edited("k")] and app_and_version() == (aika, karbi)
    expect drafts_of("k") == [biya, aika]
  })
}

test "a revert counts the translations that a rename or a link brings in the same sync" {
  with_bad_hausa(() => {
    set_english([("n", send)])
    expect sync("--revert ha:n") == ["renamed   k -> n"] + reverted("n", aika)
    expect app_and_version("n") == (aika, karbi)

    for text in [tura, biya] { Peers.translate("k", "ha", text) }
    expect sync("--revert ha:n") == ["shared    n (ha)"] + reverted("n", tura)
    expect app_and_version("n") == (tura, biya)
  })
}

test "a sync stops and names each line that has nothing to go back to" {
  with_bad_hausa(() => {
    Peers.translate("k", "yo", `Fi {amount} ránṣẹ́`)
    expect question_of("--revert ha,ig,yo:k {each("", "--dry-run")}").contains("[k (ig), k (yo)]")
    expect line("ha", "k") == karbi

    // What was approved for other English is no way back, and a new key has none.
    set_english([("k", request), ("fee", "Fee")])
    Peers.reword("k", request)
    Peers.translate("k", "ha", nemi)
    expect question_of("--revert ha:k --revert ha:fee").contains("[k (ha), fee (ha)]")
  })
}

test "a revert goes by the English in en.json, and back from the last good translation" {
  with_bad_hausa(() => {
    Peers.translate("k", "ha", "Aika kuɗi")
    Peers.reword("k", request)
    Peers.translate("k", "ha", nemi)
    expect run_expecting(1, "sync --revert ha:k") is [differs, first, second, refusal]
      and differs.starts_with("differs")
      and [first, second] == reverted("k", aika)
      and refusal.starts_with("refused")
    expect line("ha", "k") == aika and drafts_for("k", send) == [aika]
  })
}

test "several lines can be reverted at once, and the others stay as they are" {
  with_app(() => {
    keys = ["a:b", "c", "d"]
    set_english(keys.map(key => (key, "Done")))
    _ = sync()
    for text in [`Say "old"`, "New"] {
      for key in keys {
        for language in ["ha", "ig", "yo"] { Peers.translate(key, language, text) }
      }
    }

    listed = sync("--revert ha,ig:a:b --revert yo:c --revert ha:a:b --keep ha:c")
    expect listed.filter(text => not text.starts_with("edited")) == [
      `reverted  a:b (ha): "Say \"old\""`,
      `reverted  a:b (ig): "Say \"old\""`,
      `reverted  c (yo): "Say \"old\""`,
    ]
    expect ["ha", "ig", "yo"].map(file => keys.filter(key => line(file, key) != "New").join(" "))
      == ["a:b", "a:b", "c"]
  })
}

test "a revert replaces an edit that doesn't fit, or that's in conflict" {
  with_bad_hausa(() => {
    set_hausa([("k", biya)])
    Peers.translate("k", "ha", tura)
    _ = run_expecting(1, "sync")
    set_hausa([("k", each(biya, "Biya", " "))])
    expect sync("--revert ha:k") == reverted("k", karbi)
    expect sync() == [edited("k")] and line("ha", "k") == karbi and drafts_of("k") == [biya, karbi]
  })
}

test "a revert replaces a new edit under either name, whatever English it was for" {
  with_bad_hausa(() => {
    if each(false, true) {
      set_english([("k", request)])
      _ = sync()
    }

    key = each("k", "n")
    set_english([(key, send)])
    set_hausa([(each("k", key), biya)])
    _ = sync("--revert ha:{key} {if key == "n" { "--rename k=n" } else { "" }}")
    expect json.decode<Texts>(read_file("phrases/ha.json") else "").keys() == ["{key}"]
    expect line("ha", key) == aika and drafts_of(key) == [aika]
  })
}

test "a revert doesn't answer for a new edit that may be another phrase's" {
  with_bad_hausa(() => {
    set_english([("k", send), ("ask", request)])
    _ = sync()
    for text in [nemi, biya] { Peers.translate("ask", "ha", text) }
    set_english([("ask", send), ("k", request)])
    set_hausa([("k", tura)])
    expect unclear_edits("--revert ha:{each("k", "ask")}") == "k (ha)"

    (option, expected) = each(("--keep", tura), ("--revert", aika))
    _ = sync("--revert ha:k {option} ha:ask")
    expect line("ha", "k") == nemi and line("ha", "ask") == expected
  })
}

test "a sync that's run again doesn't pass its reverted line on to a copy of the key" {
  with_bad_hausa(() => {
    set_english([("k", send), ("m", send)])
    for _ in 0..2 {
      expect sync("--rename k=m --revert ha:k") == ["renamed   k -> m"] + reverted("k", aika)
      expect line("ha", "k") == aika and line("ha", "m") == karbi
    }
  })
}

test "a copy still gets the edit that its old key had before the sync" {
  with_bad_hausa(() => {
    earlier = each(aika, biya)
    set_hausa([("k", earlier)])
    _ = sync()
    set_english([("k", send), ("m", send)])
    for _ in 0..2 {
      _ = sync("--rename k=m --revert ha:k")
      expect line("ha", "k") == aika and line("ha", "m") == earlier
    }
  })
}

test "a line can't be both kept and reverted, which is said before any call" {
  without_service(`{"send.title": "Send {amount}"}`, () => {
    expect failure_of(2, "sync --revert ha,yo:send.title --keep yo:send.title")
      .contains("both name send.title (yo)")
    expect failure_of(2, "sync --revert ha:send.title --revert yo:send.title --keep ig:send.title")
      .contains("TRANSLATION_URL")
  })
}
