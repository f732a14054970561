// Sharing approved translations among a link's keys.
import server/scenarios { Peers, read_file }
import ../fake_service { FakeService }
import ../samples { aika, biya, nemi, request, send, send_now, tura, zipu }
import ./helpers {
  app_and_version, changing_nothing, drafts_of, line, links, run_expecting, set_english, set_hausa,
  status_of, support, support_only, sync, with_app, with_k_renamed, write_texts,
}

with scenarios
with Peers = FakeService.new()

test "approvals are shared both ways, but not drafts or those with the wrong placeholders" {
  with_k_renamed(() => {
    yoruba = `Fi {amount} ránṣẹ́`
    Peers.translate("n", "ha", tura)
    Peers.translate("k", "yo", yoruba)
    Peers.translate("n", "ig", zipu, approved: false)
    listed: List<Text> = ["shared    k (ha)", "shared    n (yo)"]
    expect changing_nothing(() => sync("--dry-run")) == listed

    expect sync() == listed and app_and_version("n") == (tura, tura)
    expect line("yo", "n") == yoruba and line("versions/1.0/yo", "k") == yoruba
    expect line("ig", "n") is none and line("versions/1.0/ig", "k") is none
    expect drafts_of("k").is_empty()

    expect changing_nothing(() => sync()).is_empty()

    Peers.translate("k", "ha", each(`Tura {total}`, " "))
    expect changing_nothing(() => run_expecting(1, "sync")) is [refusal]
      and refusal.starts_with("refused   k (ha, version 1.0)")
    expect app_and_version("n") == (tura, tura)
  })
}

test "other languages and other English aren't shared" {
  with_k_renamed(() => {
    Peers.translate("k", "fr", `Envoyer {amount}`)
    Peers.reword("k", request)
    Peers.translate("k", "ha", nemi)
    expect changing_nothing(() => sync()).is_empty()
  })
}

test "a key that has been reworded still shares the link's English" {
  with_k_renamed(() => {
    _ = support("2.0")
    set_english([("p", send)])
    expect sync() == ["renamed   n -> p"] and links() == [`k, n, p: "Send {amount}"`]
    set_english([("p", send_now)])
    _ = sync()
    Peers.translate("p", "ha", `Aika {amount} yanzu`)
    Peers.translate("k", "ha", tura)
    expect sync() == ["shared    n (ha)", "shared    p (ha)"]
    expect line("ha", "p") == `Aika {amount} yanzu`
    expect line("versions/1.0/ha", "k") == tura and line("versions/2.0/ha", "n") == tura

    _ = run_expecting(0, "unlink n")
    expect links() == [`k, p: "Send {amount}"`]
    Peers.translate("k", "ha", biya)
    expect sync() == ["shared    p (ha)"] and line("versions/2.0/ha", "n") == tura
  })
}

test "the latest approval wins, though an earlier one is shared after it" {
  with_k_renamed(() => {
    (first, second) = each(("k", "n"), ("n", "k"))
    Peers.translate(first, "ha", tura)
    Peers.translate(first, "ha", nemi)
    latest = each(biya, tura, aika)
    Peers.translate(second, "ha", latest)
    expect sync() == ["shared    k (ha)", "shared    n (ha)"]
      and app_and_version("n") == (latest, latest)
    expect sync().is_empty() and app_and_version("n") == (latest, latest)
  })
}

test "of two approvals with the same revision, the same one wins for every key" {
  with_k_renamed(() => {
    (first, second) = each(("k", "n"), ("n", "k"))
    Peers.import_hausa([(first, tura), (second, biya)])
    _ = sync()
    expect app_and_version("n") == (tura, tura)
  })
}

test "a shared translation can conflict with an edit, or approve it" {
  with_k_renamed(() => {
    set_hausa([("n", biya)])
    Peers.translate("k", "ha", tura)
    expect run_expecting(1, "sync") == [
      "shared    n (ha)",
      `conflict  n (ha): ours is "Biya {amount}", theirs is "Tura {amount}"`,
    ]
    expect app_and_version("n") == (biya, tura)

    Peers.translate("k", "ha", biya)
    expect sync() == ["shared    n (ha)"] and app_and_version("n") == (biya, biya)
  })
}

test "an old key that's used again gets corrections in the old version, and not in the app" {
  with_k_renamed(() => {
    set_english([("n", send), ("k", "Cancel")])
    _ = sync()
    Peers.translate("n", "ha", tura)
    expect sync().has("shared    k (ha)")
    expect app_and_version("n") == (tura, tura) and line("ha", "k") is none
  })
}

test "a retired key shares with any checkout, and stays retired" {
  with_k_renamed(() => {
    _ = run_expecting(0, "drop 1.0")
    Peers.translate("k", "ig", zipu)
    write_texts("phrases/other/en.json", [("n", send)])
    expect sync("--folder phrases/other") == ["added     n", "shared    n (ig)"]
    expect line("other/ig", "n") == zipu and status_of("k") == "retired"
  })
}

test "a key that's about to get a translation from its link isn't asked about" {
  with_app(() => {
    _ = sync()
    set_english([("n", send)])
    _ = sync()
    Peers.translate("send", "ig", zipu)
    write_texts("phrases/other/en.json", [("n", send)])
    expect sync("--folder phrases/other") == ["added     n", "shared    n (ig)"]
  })
}

test "an older version's key gets the translations once it's linked" {
  with_k_renamed(() => {
    // The service only records the English that it first saw for the key.
    if each(false, true) { support_only("0.8", "old", request) }
    support_only("0.9", "old", send)
    _ = sync()
    expect read_file("phrases/versions/0.9/ha.json") == "\{}\n"
    expect sync("--rename old=n").first_items(2) == ["renamed   old -> n", "shared    old (ha)"]
    expect line("versions/0.9/ha", "old") == aika and links() == [`k, n, old: "Send {amount}"`]
  })
}
