// Lines whose English has changed: the question about them, and --keep.
import server/scenarios { Peers, read_file }
import ../fake_service { FakeService }
import ../samples { aika, nemi, request, send, send_stop, tura, zipu }
import ./helpers {
  changing_nothing, drafts_for, drafts_of, edited, line, question_of, run_expecting, set_english,
  set_hausa, support, sync, take_service_down, unclear_edits, with_app, with_shipped_igbo,
  with_translated_app, write_texts,
}

with scenarios
with Peers = FakeService.new()

test "a new edit under a key whose English has changed is asked about" {
  with_shipped_igbo(() => {
    set_hausa([("send", tura)])
    set_english([("send", each(request, `Request {total}`))])
    options = each("", "--ours send", "--unrelated", "--dry-run", "--keep ig,yo:send")
    expect unclear_edits(options) == "send (ha)"

    set_hausa([])
    expect sync().has("reworded  send") and line("ha", "send") is none
  })
}

test "one question names each such key and language" {
  with_app(() => {
    set_english([("send", send), ("fee", "Fee"), ("done", "Done")])
    _ = sync()
    set_english([("send", request), ("fee", "Our fee"), ("done", "Done")])
    set_hausa([("send", tura), ("fee", "Kuɗi"), ("done", "An gama")])
    write_texts("phrases/yo.json", [("fee", "Owó")])
    expect unclear_edits() == "send (ha), fee (ha), fee (yo)"
    expect unclear_edits("--keep ha:fee") == "send (ha), fee (yo)"
  })
}

test "a new edit is asked about when its key is renamed and reworded at once" {
  with_shipped_igbo(() => {
    if each(false, true) {
      set_english([])
      _ = sync()
    }

    set_english([("transfer", request)])
    name = each("send", "transfer")
    set_hausa([(name, nemi)])
    expect unclear_edits("--rename send=transfer")
      == if name == "send" { "send -> transfer (ha)" } else { "transfer (ha)" }

    _ = sync("--rename send=transfer --keep ha:transfer")
    expect line("ha", "transfer") == nemi
  })
}

test "a new edit under a key that passes to another phrase goes where --keep says" {
  with_translated_app(() => {
    set_english([("send", send), ("ask", request)])
    _ = sync()
    set_english([("ask", send), ("send", request)])
    set_hausa([("send", tura)])
    expect unclear_edits() == "send (ha)"

    if each(true, false) {
      _ = sync("--keep ha:ask")
      expect line("ha", "ask") == tura and line("ha", "send") is none
    } else {
      _ = sync("--keep ha:send")
      expect line("ha", "ask") == aika and line("ha", "send") == tura
    }
  })
}

test "a new key's lines aren't asked about, even if it once had other English" {
  with_translated_app(() => {
    set_english([])
    _ = sync()
    set_english([("send", request), ("done", "Done")])
    set_hausa([("send", nemi), ("done", "An gama")])
    _ = sync()
    expect line("ha", "send") == nemi and line("ha", "done") == "An gama"
  })
}

test "a first sync's lines aren't asked about" {
  with_app(() => {
    Peers.reword("old", request)
    set_hausa([(each("old", "send"), tura)])
    _ = sync("--rename old=send")
    expect line("ha", "send") == tura
  })
}

test "an edit that's kept through a rewording is a draft, and no version gets it" {
  with_shipped_igbo(() => {
    set_english([("send", request)])
    set_hausa([("send", nemi)])
    expect sync("--keep ha:send").first_items(2) == ["reworded  send", edited("send")]
    expect line("ha", "send") == nemi and drafts_for("send", request) == [nemi]
    expect line("ig", "send") is none
    expect line("versions/1.0/ha", "send") == aika and line("versions/1.0/ig", "send") == zipu
  })
}

test "pulled lines are kept through a rename and a rewording, under either name" {
  with_shipped_igbo(() => {
    set_english([("transfer", send_stop)])
    set_hausa([(each("send", "transfer"), aika)])
    keep = each("--keep ha,ig,yo:transfer", "--keep ha:transfer --keep ig,yo,ha:transfer")
    expect not sync("--rename send=transfer {keep}").any(text => text.contains("was for other"))
    expect line("ha", "transfer") == aika and line("ig", "transfer") == zipu
    expect line("yo", "transfer") is none and drafts_for("transfer", send_stop) == [aika, zipu]

    _ = changing_nothing(() => sync())

    _ = support("2.0")
    _ = sync()
    expect read_file("phrases/versions/2.0/{each("ha", "ig", "yo")}.json") == "\{}\n"
  })
}

test "a line that's put back can be kept, but not with the wrong placeholders" {
  with_shipped_igbo(() => {
    set_english([("send", send_stop)])
    _ = sync()
    expect line("ha", "send") is none
    set_hausa([("send", aika)])
    expect sync("--keep ha:send").has(edited("send")) and line("ha", "send") == aika
    expect sync().has(edited("send")) and line("ha", "send") == aika

    set_english([("send", `Send {total}.`)])
    expect question_of("--keep ha:send").contains("doesn't have the same placeholders")
  })
}

test "the service's own line isn't kept, so it still follows the translators" {
  with_translated_app(() => {
    expect sync("--keep ha,ig:send").is_empty() and drafts_of("send").is_empty()
    Peers.translate("send", "ha", nemi)
    expect sync().is_empty() and line("ha", "send") == nemi
  })
}

test "a kept line is in conflict with a new translation until one of them is chosen" {
  with_translated_app(() => {
    Peers.reword("send", send_stop)
    Peers.translate("send", "ha", nemi)
    set_english([("send", send_stop)])
    conflict = `conflict  send (ha): ours is "Aika {amount}", theirs is "Nemi {amount}"`
    expect run_expecting(1, "sync --keep ha:send") == ["reworded  send", conflict]
    expect run_expecting(1, "sync") == [conflict] and line("ha", "send") == aika
    expect sync("--ours send") == [edited("send")]
      and sync() == [edited("send")]
      and line("ha", "send") == aika
  })
}

test "when a key passes from one phrase to another, each phrase keeps its own line" {
  with_shipped_igbo(() => {
    set_english([("send", send), ("ask", request)])
    _ = sync()
    Peers.translate("ask", "ha", nemi)
    _ = sync()

    // The keys swap, in the language files too or in en.json alone, and both are reworded.
    set_english([("ask", send_stop), ("send", `Request {amount}.`)])
    if each(true, false) { set_hausa([("ask", aika), ("send", nemi)]) }
    _ = sync("--rename send=ask --rename ask=send --keep ha:ask --keep ha:send")
    expect line("ha", "ask") == aika and line("ha", "send") == nemi
  })
}

test "a line that has moved to the old key with another phrase isn't kept for the new one" {
  with_shipped_igbo(() => {
    set_english([("send", send), ("ask", request)])
    _ = sync()
    set_english([("ask", send), ("send", `Request {amount}.`)])
    set_hausa([("ask", aika)])
    _ = sync("--rename ask=send --keep ha:send")
    expect line("ha", "ask") == aika and line("ha", "send") is none
  })
}

test "the first colon in --keep ends the languages" {
  with_app(() => {
    set_english([("send:title", send)])
    set_hausa([("send:title", tura)])
    _ = sync()
    set_english([("send:title", send_stop)])
    _ = sync("--keep ha:send:title")
    expect line("ha", "send:title") == tura
  })
}

test "a --keep or a --revert that makes no sense is quoted, before any call" {
  with_app(() => {
    take_service_down()
    set_english([("send.title", send)])
    given = each(
      "ha,swahili:send.title",
      "en:send.title",
      "ha,:send.title",
      ":send.title",
      "send.title",
      "ha",
      "ha:send.titel",
      "ha:",
    )
    option = each("--keep", "--revert")
    expect question_of("{option} ig:send.title {option} {given}").contains("{option} {given}: ")
  })
}
