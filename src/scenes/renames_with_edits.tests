// What becomes of an engineer's edit when its key is renamed.
import server/scenarios { Peers, write_file }
import ../fake_service { FakeService }
import ../samples { aika, biya, karbi, nemi, request, send, send_now, send_stop, transfer, tura }
import ./helpers {
  drafts_of, edited, line, question_of, set_english, set_hausa, sync, with_app, with_bad_hausa,
  with_shipped_app, with_translated_app,
}

with scenarios
with Peers = FakeService.new()

// `n` is a copy of `k`. Translators have since approved a bad line for `n`, which has been pulled.
fn with_bad_copy(story: fn()) {
  with_shipped_app("k", () => {
    set_english([("k", send), ("n", send)])
    _ = sync("--rename k=n")
    Peers.translate("n", "ha", karbi)
    _ = sync()
    story()
  })
}

// `k` has a bad line, and `n` is another phrase that has the text which `k` had before that.
fn with_bad_hausa_beside_n(story: fn()) {
  with_bad_hausa(() => {
    set_english([("k", send), ("n", transfer)])
    _ = sync()
    Peers.translate("n", "ha", aika)
    _ = sync()
    story()
  })
}

// `k` and `n` have the same English, and these edits have been sent for them.
fn with_sent_edits(of_k: Str, of_n: Str, story: fn()) {
  with_app(() => {
    set_english([("k", send), ("n", send)])
    set_hausa([("k", of_k), ("n", of_n)])
    _ = sync()
    story()
  })
}

// ## One line

test "an edit follows a rename, under either key" {
  with_translated_app(() => {
    set_english([("transfer", send)])
    set_hausa([(each("send", "transfer"), tura)])
    _ = sync()
    expect line("ha", "transfer") == tura and drafts_of("transfer") == [tura]
  })
}

test "a line that was only renamed isn't an edit" {
  with_translated_app(() => {
    set_english([("transfer", send)])
    set_hausa([("transfer", aika)])
    Peers.translate("send", "ha", biya)
    expect sync() == ["renamed   send -> transfer", "retired   send"]
    expect line("ha", "transfer") == biya
  })
}

// The stale line is needless (README.md, Limits).
test "a sent edit follows a swap, and is also listed as stale under its old key" {
  with_app(() => {
    set_english([("k", send), ("n", request)])
    set_hausa([("k", tura)])
    _ = sync()
    set_english([("n", send), ("k", request)])
    expect sync() == [
      "renamed   k -> n",
      "renamed   n -> k",
      edited("n"),
      `stale     k (ha): "Tura {amount}" was for other wording`,
    ]
    expect line("ha", "n") == tura and line("ha", "k") is none
    expect sync() == [edited("n")]
  })
}

// ## Renames that reword

test "an edit is listed as stale when its key is renamed and reworded at once" {
  with_app(() => {
    set_hausa([("send", tura)])
    _ = sync()
    set_english([("transfer", send_now)])
    expect sync("--rename send=transfer") == [
      "renamed   send -> transfer",
      `stale     transfer (ha): "Tura {amount}" was for other wording`,
      "retired   send",
    ]
  })
}

test "a stale edit is listed though its new key has an edit too" {
  with_app(() => {
    set_hausa([("send", tura)])
    _ = sync()
    set_english([("ask", request)])
    set_hausa([("send", tura), ("ask", nemi)])
    expect sync("--rename send=ask --keep ha:ask")
      .has(`stale     ask (ha): "Tura {amount}" was for other wording`)
    expect line("ha", "ask") == nemi
  })
}

test "a line that's moved in a rewording is listed as stale, though its new key hasn't changed" {
  with_shipped_app("k", () => {
    set_english([("k", send), ("n", request)])
    _ = sync()
    set_english([("n", request)])
    set_hausa([("n", aika)])
    expect sync("--rename k=n").has(`stale     n (ha): "Aika {amount}" was for other wording`)
    expect line("ha", "n") is none
  })
}

// ## Texts that the other key has had

test "a reverted or a typed line stays, though the old key had pulled that text" {
  with_bad_copy(() => {
    if each(true, false) {
      _ = sync("--revert ha:n")
    } else {
      set_hausa([("k", aika), ("n", aika)])
    }

    set_english([("n", send)])
    expect sync("--rename k=n").has(edited("n")) and line("ha", "n") == aika
    expect sync() == [edited("n")] and line("ha", "n") == aika and drafts_of("n") == [aika]
  })
}

test "a reverted line follows a swap, though the other key had pulled that text" {
  with_bad_hausa_beside_n(() => {
    _ = sync("--revert ha:k")
    set_english([("n", send), ("k", transfer)])
    expect sync().filter(text => text.contains("(ha)") and not text.starts_with("shared"))
      == [edited("n")]
    expect line("ha", "n") == aika and line("ha", "k") == aika
  })
}

test "a reverted line follows its key into another's place, in en.json alone or in every file" {
  with_bad_hausa_beside_n(() => {
    _ = sync("--revert ha:k")
    set_english([("n", send)])
    if each(false, true) { set_hausa([("n", aika)]) }
    expect sync().has(edited("n")) and line("ha", "n") == aika
  })
}

test "a revert that was given up doesn't come back with a rename" {
  with_bad_hausa_beside_n(() => {
    _ = sync("--revert ha:k")
    set_hausa([("n", aika)])
    _ = sync()
    set_english([("n", send), ("k", transfer)])
    if each(false, true) { set_hausa([("n", karbi), ("k", aika)]) }
    expect not sync().any(text => text.starts_with("edited") or text.starts_with("stale"))
    expect line("ha", "n") == karbi and line("ha", "k") == aika
  })
}

test "another branch's revert doesn't make an edit of the line that the new key pulled" {
  with_shipped_app("k", () => {
    set_english([("k", send), ("old", send)])
    _ = sync()
    Peers.translate("k", "ha", karbi)
    Peers.translate("k", "ha", aika, approved: false)
    set_english([("k", send)])
    expect not sync("--rename old=k").has(edited("k")) and line("ha", "k") == karbi
  })
}

test "drafts that were given up don't make an edit of a line whose key is taken over" {
  with_bad_hausa_beside_n(() => {
    Peers.translate("k", "ha", aika, approved: false)
    Peers.translate("n", "ha", karbi, approved: false)
    set_english([("n", send)])
    expect not sync().has(edited("n")) and line("ha", "n") == karbi
  })
}

test "a typed line stays, though the other key had that text for other English" {
  with_shipped_app("k", () => {
    set_english([("k", send_stop), ("n", send_stop)])
    _ = sync()
    (old_key, key) = each(("k", "n"), ("n", "k"))
    set_english([(key, send_stop)])
    set_hausa([("n", aika)])
    expect sync("--rename {old_key}={key}").has(edited(key)) and line("ha", key) == aika
  })
}

// ## An edit under each key

test "a rename onto a key with another edit stops the sync, until one of them is chosen" {
  with_sent_edits(aika, tura, () => {
    for text in [biya, karbi] { Peers.translate("n", "ha", text) }
    set_english(each([("n", send)], [("n", send), ("k", request)]))
    expect question_of("--rename k=n {each("", "--dry-run", "--ours n")}").contains("edits for [k]")

    (options, lines, chosen) = each(
      ("", "n", tura),
      ("", "k", aika),
      ("--keep ha:n", "k n", tura),
      ("--revert ha:n", "k n", biya),
    )
    set_hausa([("k", aika), ("n", tura)].filter(((key, _)) => lines.contains(key)))
    expect sync("--rename k=n --ours n {options}").has(edited("n")) and line("ha", "n") == chosen
  })
}

test "a rename onto a key with the same edit isn't stopped, and nor is one whose line is deleted" {
  (of_k, is_deleted) = each((tura, false), (aika, true))
  with_sent_edits(of_k, tura, () => {
    set_english([("n", send)])
    if is_deleted { set_hausa([("n", tura)]) }
    expect sync("--rename k=n") == ["renamed   k -> n", edited("n"), "retired   k"]
    expect line("ha", "n") == tura
  })
}

test "the old key's edit doesn't replace the new key's, though that has its approved text" {
  with_shipped_app("k", () => {
    set_english([("k", send), ("n", send)])
    set_hausa([("k", tura), ("n", aika)])
    _ = sync()
    set_english([("n", send)])
    expect question_of("--rename k=n").contains("edits for [k]")
  })
}

test "a key that's listed as removed still takes its sent edit out" {
  with_sent_edits(aika, tura, () => {
    // The key may also be one that only the service has, which --ours removes.
    if each(false, true) { write_file("phrases/synced.json", "\{}") }
    set_english([("n", send)])
    expect sync("--unrelated --ours k").has("removed   k") and line("ha", "k") is none
  })
}
