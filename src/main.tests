// These tests run the real main against a fake service, on a simulated disk and network.
import json
import tasks
import server/scenarios { Peers, read_file, run_command, wait, write_file }
import ./catalog { Texts }
import ./fake_service { FakeService, Group }
import ./samples { aika, biya, karbi, nemi, request, send, send_now, send_stop, tura, zipu }
import ./scenes/helpers {
  app_and_version, changing_nothing, drafts_for, drafts_of, edited, english_on_service, failure_of,
  line, links, question_of, reverted, run_expecting, set_english, set_hausa, status_of, support,
  support_only, sync, take_service_down, unclear_edits, with_app, with_bad_hausa, with_k_renamed,
  with_shipped_app, with_shipped_igbo, with_translated_app, without_service, write_texts,
}

with scenarios
with Peers = FakeService.new()

// Runs a story on a machine that has these environment variables, and this en.json.
pub fn with_machine(settings: [Str], english: Str, story: fn()) {
  files: [(Str, [u8])] = [("phrases/en.json", english)]
  scenarios.run(main, autostart: false, settings: settings, files: files, story)
}

// ## Pushing English

test "a sync gives up if the catalog never holds still" {
  with_app(() => {
    for _ in 0..max_attempts { Peers.interrupt_next_post("other", "Other") }
    expect failure_of(3, "sync").contains("keeps changing")
    expect read_file("phrases/synced.json") is none
  })
}

test "a dry run says what would happen, and changes nothing" {
  with_app(() => {
    expect sync("--dry-run") == ["added     send"]
    expect Peers.stored.revision == 0
    expect read_file("phrases/synced.json") is none and read_file("phrases/ha.json") is none
  })
}

// ## Lines whose English has changed

test "a new edit under a key whose English has changed is asked about" {
  with_shipped_igbo(() => {
    set_hausa([("send", tura)])
    set_english([("send", each(request, `Request {total}`))])
    options = each("", "--ours send", "--unrelated", "--dry-run", "--keep ig,yo:send")
    expect unclear_edits(options) == "send (ha)"

    set_hausa([])
    expect sync().has("reworded  send") and line("ha", "send") is none
  })
}

test "one question names each such key and language" {
  with_app(() => {
    set_english([("send", send), ("fee", "Fee"), ("done", "Done")])
    _ = sync()
    set_english([("send", request), ("fee", "Our fee"), ("done", "Done")])
    set_hausa([("send", tura), ("fee", "Kuɗi"), ("done", "An gama")])
    write_texts("phrases/yo.json", [("fee", "Owó")])
    expect unclear_edits() == "send (ha), fee (ha), fee (yo)"
    expect unclear_edits("--keep ha:fee") == "send (ha), fee (yo)"
  })
}

test "a new edit is asked about when its key is renamed and reworded at once" {
  with_shipped_igbo(() => {
    if each(false, true) {
      set_english([])
      _ = sync()
    }

    set_english([("transfer", request)])
    name = each("send", "transfer")
    set_hausa([(name, nemi)])
    expect unclear_edits("--rename send=transfer")
      == if name == "send" { "send -> transfer (ha)" } else { "transfer (ha)" }

    _ = sync("--rename send=transfer --keep ha:transfer")
    expect line("ha", "transfer") == nemi
  })
}

test "a new edit under a key that passes to another phrase goes where --keep says" {
  with_translated_app(() => {
    set_english([("send", send), ("ask", request)])
    _ = sync()
    set_english([("ask", send), ("send", request)])
    set_hausa([("send", tura)])
    expect unclear_edits() == "send (ha)"

    if each(true, false) {
      _ = sync("--keep ha:ask")
      expect line("ha", "ask") == tura and line("ha", "send") is none
    } else {
      _ = sync("--keep ha:send")
      expect line("ha", "ask") == aika and line("ha", "send") == tura
    }
  })
}

test "a new key's lines aren't asked about, even if it once had other English" {
  with_translated_app(() => {
    set_english([])
    _ = sync()
    set_english([("send", request), ("done", "Done")])
    set_hausa([("send", nemi), ("done", "An gama")])
    _ = sync()
    expect line("ha", "send") == nemi and line("ha", "done") == "An gama"
  })
}

test "a first sync's lines aren't asked about" {
  with_app(() => {
    Peers.reword("old", request)
    set_hausa([(each("old", "send"), tura)])
    _ = sync("--rename old=send")
    expect line("ha", "send") == tura
  })
}

test "an edit that's kept through a rewording is a draft, and no version gets it" {
  with_shipped_igbo(() => {
    set_english([("send", request)])
    set_hausa([("send", nemi)])
    expect sync("--keep ha:send").first_items(2) == ["reworded  send", edited("send")]
    expect line("ha", "send") == nemi and drafts_for("send", request) == [nemi]
    expect line("ig", "send") is none
    expect line("versions/1.0/ha", "send") == aika and line("versions/1.0/ig", "send") == zipu
  })
}

test "pulled lines are kept through a rename and a rewording, under either name" {
  with_shipped_igbo(() => {
    set_english([("transfer", send_stop)])
    set_hausa([(each("send", "transfer"), aika)])
    keep = each("--keep ha,ig,yo:transfer", "--keep ha:transfer --keep ig,yo,ha:transfer")
    expect not sync("--rename send=transfer {keep}").any(text => text.contains("was for other"))
    expect line("ha", "transfer") == aika and line("ig", "transfer") == zipu
    expect line("yo", "transfer") is none and drafts_for("transfer", send_stop) == [aika, zipu]

    _ = changing_nothing(() => sync())

    _ = support("2.0")
    _ = sync()
    expect read_file("phrases/versions/2.0/{each("ha", "ig", "yo")}.json") == "\{}\n"
  })
}

test "a line that's put back can be kept, but not with the wrong placeholders" {
  with_shipped_igbo(() => {
    set_english([("send", send_stop)])
    _ = sync()
    expect line("ha", "send") is none
    set_hausa([("send", aika)])
    expect sync("--keep ha:send").has(edited("send")) and line("ha", "send") == aika
    expect sync().has(edited("send")) and line("ha", "send") == aika

    set_english([("send", `Send {total}.`)])
    expect question_of("--keep ha:send").contains("doesn't have the same placeholders")
  })
}

test "the service's own line isn't kept, so it still follows the translators" {
  with_translated_app(() => {
    expect sync("--keep ha,ig:send").is_empty() and drafts_of("send").is_empty()
    Peers.translate("send", "ha", nemi)
    expect sync().is_empty() and line("ha", "send") == nemi
  })
}

test "a kept line is in conflict with a new translation until one of them is chosen" {
  with_translated_app(() => {
    Peers.reword("send", send_stop)
    Peers.translate("send", "ha", nemi)
    set_english([("send", send_stop)])
    conflict = `conflict  send (ha): ours is "Aika {amount}", theirs is "Nemi {amount}"`
    expect run_expecting(1, "sync --keep ha:send") == ["reworded  send", conflict]
    expect run_expecting(1, "sync") == [conflict] and line("ha", "send") == aika
    expect sync("--ours send") == [edited("send")]
      and sync() == [edited("send")]
      and line("ha", "send") == aika
  })
}

test "when a key passes from one phrase to another, each phrase keeps its own line" {
  with_shipped_igbo(() => {
    set_english([("send", send), ("ask", request)])
    _ = sync()
    Peers.translate("ask", "ha", nemi)
    _ = sync()

    // The keys swap, in the language files too or in en.json alone, and both are reworded.
    set_english([("ask", send_stop), ("send", `Request {amount}.`)])
    if each(true, false) { set_hausa([("ask", aika), ("send", nemi)]) }
    _ = sync("--rename send=ask --rename ask=send --keep ha:ask --keep ha:send")
    expect line("ha", "ask") == aika and line("ha", "send") == nemi
  })
}

test "a line that has moved to the old key with another phrase isn't kept for the new one" {
  with_shipped_igbo(() => {
    set_english([("send", send), ("ask", request)])
    _ = sync()
    set_english([("ask", send), ("send", `Request {amount}.`)])
    set_hausa([("ask", aika)])
    _ = sync("--rename ask=send --keep ha:send")
    expect line("ha", "ask") == aika and line("ha", "send") is none
  })
}

test "the first colon in --keep ends the languages" {
  with_app(() => {
    set_english([("send:title", send)])
    set_hausa([("send:title", tura)])
    _ = sync()
    set_english([("send:title", send_stop)])
    _ = sync("--keep ha:send:title")
    expect line("ha", "send:title") == tura
  })
}

test "a --keep or a --revert that makes no sense is quoted, before any call" {
  with_app(() => {
    take_service_down()
    set_english([("send.title", send)])
    given = each(
      "ha,swahili:send.title",
      "en:send.title",
      "ha,:send.title",
      ":send.title",
      "send.title",
      "ha",
      "ha:send.titel",
      "ha:",
    )
    option = each("--keep", "--revert")
    expect question_of("{option} ig:send.title {option} {given}").contains("{option} {given}: ")
  })
}

test "whatever fails during a sync that keeps lines, running it again finishes the job" {
  set_time_limit(120s)
  with_shipped_igbo(() => {
    set_english([("transfer", send_stop)])
    options = "--rename send=transfer --keep ha,ig,yo:transfer"
    ran = simulate(() => run_command("sync {options}"))
    if ran.exit_code != 0 { _ = sync(options) }
    wait(1m)
    _ = sync()
    expect line("ha", "transfer") == aika and line("ig", "transfer") == zipu
    expect drafts_of("transfer") == [aika, zipu]
  })
}

// ## Links

test "links are listed in order, and a catalog needn't have any" {
  with_app(() => {
    write_file("phrases/en.json", "not needed")
    expect links().is_empty()
    Peers.set_links([
      Group { english: send, keys: ["n", "k"] },
      Group { english: `Say "yes"`, keys: ["n", "k"] },
      Group { english: "Done", keys: ["z", "a", "n"] },
    ])

    expect links() == [`a, n, z: "Done"`, `k, n: "Say \"yes\""`, `k, n: "Send {amount}"`]
    take_service_down()
    expect failure_of(3, "links").contains("can't get the catalog")
  })
}

test "a key is taken out of all its links, and the other keys stay linked" {
  with_app(() => {
    write_file("phrases/en.json", "not needed")
    Peers.set_links([
      Group { english: send, keys: ["k", "n", "p"] },
      Group { english: "Done", keys: ["done", "n"] },
    ])

    expect run_expecting(0, "unlink n") == ["unlinked  n"]
    expect Peers.stored.links == [Group { english: send, keys: ["k", "p"] }]

    key = each("n", "done", "unknown")
    expect changing_nothing(() => run_expecting(1, "unlink {key}")) == ["{key} isn't in any link"]

    _ = run_expecting(0, "unlink k")
    expect links().is_empty()
  })
}

test "a link grows with each rename, and lasts through rewording, removal and retirement" {
  with_k_renamed(() => {
    set_english([("p", send)])
    _ = sync()
    set_english([("p", request)])
    _ = sync()
    set_english([("q", request)])
    _ = sync()
    set_english([])
    _ = sync()
    _ = run_expecting(0, "drop 1.0")
    expect ["k", "n", "p", "q"].all(key => status_of(key) == "retired")
    expect links() == [`k, n, p: "Send {amount}"`, `p, q: "Request {amount}"`]
  })
}

test "a key that's split in two, or copied, isn't linked" {
  with_shipped_app("k", () => {
    is_kept = each(false, true)
    set_english([(if is_kept { "k" } else { "n" }, send), ("m", send)])
    _ = sync(if is_kept { "--rename k=m" } else { "" })
    expect line("ha", if is_kept { "k" } else { "n" }) == aika and line("ha", "m") == aika
    expect links().is_empty()
  })
}

test "renames only copy if they'd make twins by way of a link, and the others still link" {
  with_k_renamed(() => {
    support_only("0.9", "old", send)
    if each(true, false) {
      set_english([("n", send), ("m", send)])
      _ = sync("--rename k=m --rename old=n")
      expect links() == [`k, n, old: "Send {amount}"`]
    } else {
      set_english([("p", send), ("m", send)])
      _ = sync("--rename k=m --rename n=p --unrelated")
      expect links() == [`k, n: "Send {amount}"`]
    }

    expect line("ha", "m") == aika
  })
}

test "a rename that also rewords links nothing" {
  with_shipped_app("k", () => {
    set_english([("n", send_stop)])
    for _ in 0..2 {
      _ = sync("--rename k=n")
      expect links().is_empty()
    }
  })
}

test "a rename that rewords links nothing, though a version has the old key with that English" {
  with_shipped_app("k", () => {
    set_english([("k", request)])
    _ = sync()
    set_english([("n", send)])
    _ = sync("--rename k=n")
    expect links().is_empty()
  })
}

test "an earlier rename can be linked, even if its old key has been used again" {
  with_k_renamed(() => {
    _ = run_expecting(0, "unlink k")
    if each(false, true) {
      set_english([("n", send), ("k", "Cancel")])
      _ = sync()
    } else {
      _ = run_expecting(0, "drop 1.0")
    }

    _ = sync("--rename k=n --dry-run")
    expect links().is_empty()
    _ = sync("--rename k=n")
    expect links() == [`k, n: "Send {amount}"`]
  })
}

test "a sync stops while en.json has two keys of a link with its English" {
  with_k_renamed(() => {
    set_english([("n", send), ("k", send)])
    expect question_of(each("", "--unrelated", "--ours k")).contains("the linked keys [k, n]")

    expect run_expecting(0, "unlink k") == ["unlinked  k"] and links().is_empty()
    _ = run_expecting(1, "unlink k")
    expect sync() == ["added     k"] and line("ha", "k") == aika and line("ha", "n") == aika

    Peers.translate("k", "ha", tura)
    expect sync().is_empty() and line("ha", "k") == tura and line("ha", "n") == aika
  })
}

test "linked keys need no --merge over their English" {
  with_k_renamed(() => {
    Peers.translate("n", "ha", tura)
    Peers.translate("k", "ha", biya)
    set_english([("k", send)])
    expect sync() == ["renamed   n -> k", "shared    n (ha)", "retired   n"]
    expect line("ha", "k") == biya and line("versions/1.0/ha", "k") == biya
  })
}

test "linked keys still need --merge over other English" {
  with_k_renamed(() => {
    for (key, text) in [("k", "Soke"), ("n", "Fasa")] {
      Peers.reword(key, "Cancel")
      Peers.translate(key, "ha", text)
    }

    set_english([("k", send)])
    expect question_of().contains("each of [k] has other translations")
  })
}

test "--merge counts the approvals of the keys that are linked to either side" {
  with_k_renamed(() => {
    support_only("0.9", "old", send)
    support_only("0.8", "older", send)
    Peers.set_links([
      Group { english: send, keys: ["k", "n"] },
      Group { english: send, keys: ["old", "older"] },
    ])

    Peers.translate(each("old", "older"), "ig", zipu)
    Peers.translate(each("k", "n"), "ig", `Ziga {amount}`)
    expect question_of("--rename old=n").contains("each of [n] has other translations")
    _ = sync("--rename old=n --merge n")
    expect links() == [`k, n, old, older: "Send {amount}"`]
  })
}

test "unlink takes one key, and both commands need the service's address" {
  scenarios.run(main, autostart: false, () => {
    expect failure_of(2, each("links", "unlink send.title")).contains("TRANSLATION_URL")
    expect failure_of(2, each("unlink", "unlink send.title transfer.title")).contains("KEY")
  })
}

// ## Sharing

test "approvals are shared both ways, but not drafts or those with the wrong placeholders" {
  with_k_renamed(() => {
    yoruba = `Fi {amount} ránṣẹ́`
    Peers.translate("n", "ha", tura)
    Peers.translate("k", "yo", yoruba)
    Peers.translate("n", "ig", zipu, approved: false)
    listed: List<Text> = ["shared    k (ha)", "shared    n (yo)"]
    expect changing_nothing(() => sync("--dry-run")) == listed

    expect sync() == listed and app_and_version("n") == (tura, tura)
    expect line("yo", "n") == yoruba and line("versions/1.0/yo", "k") == yoruba
    expect line("ig", "n") is none and line("versions/1.0/ig", "k") is none
    expect drafts_of("k").is_empty()

    expect changing_nothing(() => sync()).is_empty()

    Peers.translate("k", "ha", each(`Tura {total}`, " "))
    expect changing_nothing(() => run_expecting(1, "sync")) is [refusal]
      and refusal.starts_with("refused   k (ha, version 1.0)")
    expect app_and_version("n") == (tura, tura)
  })
}

test "other languages and other English aren't shared" {
  with_k_renamed(() => {
    Peers.translate("k", "fr", `Envoyer {amount}`)
    Peers.reword("k", request)
    Peers.translate("k", "ha", nemi)
    expect changing_nothing(() => sync()).is_empty()
  })
}

test "a key that has been reworded still shares the link's English" {
  with_k_renamed(() => {
    _ = support("2.0")
    set_english([("p", send)])
    expect sync() == ["renamed   n -> p"] and links() == [`k, n, p: "Send {amount}"`]
    set_english([("p", send_now)])
    _ = sync()
    Peers.translate("p", "ha", `Aika {amount} yanzu`)
    Peers.translate("k", "ha", tura)
    expect sync() == ["shared    n (ha)", "shared    p (ha)"]
    expect line("ha", "p") == `Aika {amount} yanzu`
    expect line("versions/1.0/ha", "k") == tura and line("versions/2.0/ha", "n") == tura

    _ = run_expecting(0, "unlink n")
    expect links() == [`k, p: "Send {amount}"`]
    Peers.translate("k", "ha", biya)
    expect sync() == ["shared    p (ha)"] and line("versions/2.0/ha", "n") == tura
  })
}

test "the latest approval wins, though an earlier one is shared after it" {
  with_k_renamed(() => {
    (first, second) = each(("k", "n"), ("n", "k"))
    Peers.translate(first, "ha", tura)
    Peers.translate(first, "ha", nemi)
    latest = each(biya, tura, aika)
    Peers.translate(second, "ha", latest)
    expect sync() == ["shared    k (ha)", "shared    n (ha)"]
      and app_and_version("n") == (latest, latest)
    expect sync().is_empty() and app_and_version("n") == (latest, latest)
  })
}

test "of two approvals with the same revision, the same one wins for every key" {
  with_k_renamed(() => {
    (first, second) = each(("k", "n"), ("n", "k"))
    Peers.import_hausa([(first, tura), (second, biya)])
    _ = sync()
    expect app_and_version("n") == (tura, tura)
  })
}

test "a shared translation can conflict with an edit, or approve it" {
  with_k_renamed(() => {
    set_hausa([("n", biya)])
    Peers.translate("k", "ha", tura)
    expect run_expecting(1, "sync") == [
      "shared    n (ha)",
      `conflict  n (ha): ours is "Biya {amount}", theirs is "Tura {amount}"`,
    ]
    expect app_and_version("n") == (biya, tura)

    Peers.translate("k", "ha", biya)
    expect sync() == ["shared    n (ha)"] and app_and_version("n") == (biya, biya)
  })
}

test "an old key that's used again gets corrections in the old version, and not in the app" {
  with_k_renamed(() => {
    set_english([("n", send), ("k", "Cancel")])
    _ = sync()
    Peers.translate("n", "ha", tura)
    expect sync().has("shared    k (ha)")
    expect app_and_version("n") == (tura, tura) and line("ha", "k") is none
  })
}

test "a retired key shares with any checkout, and stays retired" {
  with_k_renamed(() => {
    _ = run_expecting(0, "drop 1.0")
    Peers.translate("k", "ig", zipu)
    write_texts("phrases/other/en.json", [("n", send)])
    expect sync("--folder phrases/other") == ["added     n", "shared    n (ig)"]
    expect line("other/ig", "n") == zipu and status_of("k") == "retired"
  })
}

test "a key that's about to get a translation from its link isn't asked about" {
  with_app(() => {
    _ = sync()
    set_english([("n", send)])
    _ = sync()
    Peers.translate("send", "ig", zipu)
    write_texts("phrases/other/en.json", [("n", send)])
    expect sync("--folder phrases/other") == ["added     n", "shared    n (ig)"]
  })
}

test "an older version's key gets the translations once it's linked" {
  with_k_renamed(() => {
    // The service only records the English that it first saw for the key.
    if each(false, true) { support_only("0.8", "old", request) }
    support_only("0.9", "old", send)
    _ = sync()
    expect read_file("phrases/versions/0.9/ha.json") == "\{}\n"
    expect sync("--rename old=n").first_items(2) == ["renamed   old -> n", "shared    old (ha)"]
    expect line("versions/0.9/ha", "old") == aika and links() == [`k, n, old: "Send {amount}"`]
  })
}

// ## Taking a translation back

test "a reverted line is an edit, until translators accept it or conflict with it" {
  with_bad_hausa(() => {
    listed: List<Text> = [`reverted  k (ha): "Aika {amount}"`, edited("k")]
    expect changing_nothing(() => sync("--revert ha:k --dry-run")) == listed

    expect sync("--revert ha:k") == listed
    expect app_and_version() == (aika, karbi) and drafts_of("k") == [aika]

    expect changing_nothing(() => sync("--revert ha:k")) == listed
    expect changing_nothing(() => sync()) == [edited("k")]

    if each(true, false) {
      Peers.translate("k", "ha", aika)
      expect sync().is_empty() and app_and_version() == (aika, aika)
    } else {
      Peers.translate("k", "ha", tura)
      expect run_expecting(1, "sync")
        == [`conflict  k (ha): ours is "Aika {amount}", theirs is "Tura {amount}"`]
      expect app_and_version() == (aika, tura)
    }
  })
}

test "a reverted line is sent again if translators approve the text that was taken back" {
  with_bad_hausa(() => {
    _ = sync("--revert ha:k")
    Peers.translate("k", "ha", karbi)
    expect sync() == [edited("k")] and line("ha", "k") == aika and drafts_of("k") == [aika, aika]
  })
}

test "a line can be reverted before the bad one has been pulled, and only goes back one text" {
  with_app(() => {
    set_english([("k", send)])
    _ = sync()
    _ = support("1.0")
    for text in [tura, aika] { Peers.translate("k", "ha", text) }
    _ = sync()
    Peers.translate("k", "ha", biya, approved: false)
    for _ in 0..2 { Peers.translate("k", "ha", karbi) }
    if each(false, true) { set_hausa([("k", `Bayar {amount}`)]) }

    for _ in 0..each(1, 2) {
      expect sync("--revert ha:k") == reverted("k", aika) and app_and_version() == (aika, karbi)
    }

    expect sync() == [edited("k")] and app_and_version() == (aika, karbi)
    expect drafts_of("k") == [biya, aika]
  })
}

test "a revert counts the translations that a rename or a link brings in the same sync" {
  with_bad_hausa(() => {
    set_english([("n", send)])
    expect sync("--revert ha:n") == ["renamed   k -> n"] + reverted("n", aika)
    expect app_and_version("n") == (aika, karbi)

    for text in [tura, biya] { Peers.translate("k", "ha", text) }
    expect sync("--revert ha:n") == ["shared    n (ha)"] + reverted("n", tura)
    expect app_and_version("n") == (tura, biya)
  })
}

test "a sync stops and names each line that has nothing to go back to" {
  with_bad_hausa(() => {
    Peers.translate("k", "yo", `Fi {amount} ránṣẹ́`)
    expect question_of("--revert ha,ig,yo:k {each("", "--dry-run")}").contains("[k (ig), k (yo)]")
    expect line("ha", "k") == karbi

    // What was approved for other English is no way back, and a new key has none.
    set_english([("k", request), ("fee", "Fee")])
    Peers.reword("k", request)
    Peers.translate("k", "ha", nemi)
    expect question_of("--revert ha:k --revert ha:fee").contains("[k (ha), fee (ha)]")
  })
}

test "a revert goes by the English in en.json, and back from the last good translation" {
  with_bad_hausa(() => {
    Peers.translate("k", "ha", "Aika kuɗi")
    Peers.reword("k", request)
    Peers.translate("k", "ha", nemi)
    expect run_expecting(1, "sync --revert ha:k") is [differs, first, second, refusal]
      and differs.starts_with("differs")
      and [first, second] == reverted("k", aika)
      and refusal.starts_with("refused")
    expect line("ha", "k") == aika and drafts_for("k", send) == [aika]
  })
}

test "several lines can be reverted at once, and the others stay as they are" {
  with_app(() => {
    keys = ["a:b", "c", "d"]
    set_english(keys.map(key => (key, "Done")))
    _ = sync()
    for text in [`Say "old"`, "New"] {
      for key in keys {
        for language in ["ha", "ig", "yo"] { Peers.translate(key, language, text) }
      }
    }

    listed = sync("--revert ha,ig:a:b --revert yo:c --revert ha:a:b --keep ha:c")
    expect listed.filter(text => not text.starts_with("edited")) == [
      `reverted  a:b (ha): "Say \"old\""`,
      `reverted  a:b (ig): "Say \"old\""`,
      `reverted  c (yo): "Say \"old\""`,
    ]
    expect ["ha", "ig", "yo"].map(file => keys.filter(key => line(file, key) != "New").join(" "))
      == ["a:b", "a:b", "c"]
  })
}

test "a revert replaces an edit that doesn't fit, or that's in conflict" {
  with_bad_hausa(() => {
    set_hausa([("k", biya)])
    Peers.translate("k", "ha", tura)
    _ = run_expecting(1, "sync")
    set_hausa([("k", each(biya, "Biya", " "))])
    expect sync("--revert ha:k") == reverted("k", karbi)
    expect sync() == [edited("k")] and line("ha", "k") == karbi and drafts_of("k") == [biya, karbi]
  })
}

test "a revert replaces a new edit under either name, whatever English it was for" {
  with_bad_hausa(() => {
    if each(false, true) {
      set_english([("k", request)])
      _ = sync()
    }

    key = each("k", "n")
    set_english([(key, send)])
    set_hausa([(each("k", key), biya)])
    _ = sync("--revert ha:{key} {if key == "n" { "--rename k=n" } else { "" }}")
    expect json.decode<Texts>(read_file("phrases/ha.json") else "").keys() == ["{key}"]
    expect line("ha", key) == aika and drafts_of(key) == [aika]
  })
}

test "a revert doesn't answer for a new edit that may be another phrase's" {
  with_bad_hausa(() => {
    set_english([("k", send), ("ask", request)])
    _ = sync()
    for text in [nemi, biya] { Peers.translate("ask", "ha", text) }
    set_english([("ask", send), ("k", request)])
    set_hausa([("k", tura)])
    expect unclear_edits("--revert ha:{each("k", "ask")}") == "k (ha)"

    (option, expected) = each(("--keep", tura), ("--revert", aika))
    _ = sync("--revert ha:k {option} ha:ask")
    expect line("ha", "k") == nemi and line("ha", "ask") == expected
  })
}

test "a sync that's run again doesn't pass its reverted line on to a copy of the key" {
  with_bad_hausa(() => {
    set_english([("k", send), ("m", send)])
    for _ in 0..2 {
      expect sync("--rename k=m --revert ha:k") == ["renamed   k -> m"] + reverted("k", aika)
      expect line("ha", "k") == aika and line("ha", "m") == karbi
    }
  })
}

test "a copy still gets the edit that its old key had before the sync" {
  with_bad_hausa(() => {
    earlier = each(aika, biya)
    set_hausa([("k", earlier)])
    _ = sync()
    set_english([("k", send), ("m", send)])
    for _ in 0..2 {
      _ = sync("--rename k=m --revert ha:k")
      expect line("ha", "k") == aika and line("ha", "m") == earlier
    }
  })
}

test "a line can't be both kept and reverted, which is said before any call" {
  without_service(`{"send.title": "Send {amount}"}`, () => {
    expect failure_of(2, "sync --revert ha,yo:send.title --keep yo:send.title")
      .contains("both name send.title (yo)")
    expect failure_of(2, "sync --revert ha:send.title --revert yo:send.title --keep ig:send.title")
      .contains("TRANSLATION_URL")
  })
}

// ## Failures, and runs at the same time

// Leaves a rename, a rewording, an edit and a new translation for the next sync.
fn make_busy_day() {
  set_english([("send", send), ("fee", "Fee")])
  _ = sync()
  _ = support("1.0")
  Peers.translate("send", "ig", zipu)
  set_english([("transfer", send), ("fee", "Our fee")])
  set_hausa([("send", tura)])
}

fn expect_busy_day_is_synced() {
  expect sync() == [edited("transfer")]
  expect line("ha", "transfer") == tura and line("ig", "transfer") == zipu
  expect line("versions/1.0/ha", "send") == aika
  expect english_on_service("fee") == "Our fee" and status_of("send") == "legacy"
  expect Peers.stored.phrases["transfer"].translations.map(each => each.text) == [aika, zipu, tura]
}

test "whatever fails during a sync, running it again finishes the job" {
  set_time_limit(120s)
  with_translated_app(() => {
    make_busy_day()
    ran = simulate(() => run_command("sync"))
    if ran.exit_code != 0 { _ = sync() }
    wait(1m)  // A call that was held up may still arrive.
    expect_busy_day_is_synced()
  })
}

test "whatever fails during a sync that links and shares, running it again finishes the job" {
  set_time_limit(120s)
  with_k_renamed(() => {
    Peers.translate("k", "ha", tura)
    set_english([("p", send)])
    ran = simulate(() => run_command("sync"))
    if ran.exit_code != 0 { _ = sync() }
    wait(1m)
    expect sync().is_empty() and links() == [`k, n, p: "Send {amount}"`]
    expect line("ha", "p") == tura and line("versions/1.0/ha", "k") == tura
    for _, row in Peers.stored.phrases {
      expect row.translations.map(each => each.text) == [aika, tura]
    }
  })
}

test "whatever fails during a revert, running it again finishes the job and goes no further" {
  set_time_limit(120s)
  with_shipped_app("k", () => {
    // The line to go back to is the one that the last sync pulled.
    Peers.translate("k", "ha", tura)
    _ = sync()
    Peers.translate("k", "ha", karbi)
    _ = simulate(() => run_command("sync --revert ha:k"))
    expect sync("--revert ha:k") == reverted("k", tura)
    wait(1m)
    expect sync() == [edited("k")] and app_and_version() == (tura, karbi)
    expect drafts_of("k") == [tura]
  })
}

test "engineers who revert a line at the same time get the same text, and send one draft" {
  set_time_limit(120s)
  with_bad_hausa(() => {
    write_texts("phrases/other/en.json", [("k", send)])
    folders = ["phrases", "phrases", "phrases/other"]
    runs = simulate(only: [], () => {
      tasks.map_index(folders.size, i => run_command("sync --folder {folders[i]} --revert ha:k"))
    })

    expect runs.all(ran => ran.exit_code == 0) and drafts_of("k") == [aika]
    expect app_and_version() == (aika, karbi) and line("other/ha", "k") == aika
  })
}

test "engineers can rename and unlink at the same time" {
  set_time_limit(120s)
  with_k_renamed(() => {
    Peers.translate("k", "ha", tura)
    for name in ["ada", "bola"] { write_texts("{name}/en.json", [(name, send)]) }
    commands = [
      "sync --folder ada --rename n=ada",
      "sync --folder bola --rename n=bola",
      "unlink k",
    ]
    runs = simulate(only: [], () => tasks.map_index(commands.size, i => run_command(commands[i])))
    expect runs.all(ran => ran.exit_code == 0)
    expect links() == [`ada, bola, n: "Send {amount}"`]
    expect ["ada", "bola"].all(key => {
      Peers.stored.phrases[key].translations == Peers.stored.phrases["n"].translations
    })
  })
}

test "whatever fails, a version is supported or dropped by running the command again" {
  set_time_limit(120s)
  with_translated_app(() => {
    _ = support("1.0")
    write_texts("shipped.json", [("send", send)])
    set_english([])
    _ = sync()
    _ = simulate(() => (run_command("drop 1.0"), run_command("support 1.1 shipped.json")))
    _ = run_expecting(0, "support 1.1 shipped.json")
    is_still_supported = Peers.stored.versions.has("1.0")
    wait(1m)
    _ = run_expecting(if is_still_supported { 0 } else { 1 }, "drop 1.0")
    expect Peers.stored.versions.keys() == ["1.1"] and status_of("send") == "legacy"
  })
}

test "whatever fails, a key is unlinked by running the command again" {
  set_time_limit(120s)
  with_app(() => {
    Peers.set_links([Group { english: send, keys: ["k", "n", "p"] }])
    ran = simulate(() => run_command("unlink n"))
    expect ran.exit_code != 1
    if ran.exit_code != 0 {
      wait(1m)
      _ = run_expecting(if links() == [`k, p: "Send {amount}"`] { 1 } else { 0 }, "unlink n")
    }

    expect links() == [`k, p: "Send {amount}"`]
  })
}

test "two syncs of one folder take turns" {
  set_time_limit(120s)
  with_translated_app(() => {
    make_busy_day()
    runs = simulate(only: [], () => tasks.map_index(2, _ => run_command("sync")))
    expect runs.all(ran => ran.exit_code == 0)
    expect_busy_day_is_synced()
  })
}

test "engineers can sync and release at the same time" {
  set_time_limit(120s)
  with_translated_app(() => {
    write_texts("shipped.json", [("send", send)])
    set_english([])
    for name in ["ada", "bola", "chidi"] { write_texts("{name}/en.json", [(name, "Hello {name}")]) }
    commands = [
      "sync",
      "support 1.0 shipped.json",
      "sync --folder ada",
      "sync --folder bola",
      "sync --folder chidi",
    ]
    runs = simulate(only: [], () => tasks.map_index(commands.size, i => run_command(commands[i])))
    expect runs.all(ran => ran.exit_code == 0)
    expect ["ada", "bola", "chidi"].all(key => status_of(key) == "current")
    expect status_of("send") == "legacy"
  })
}
