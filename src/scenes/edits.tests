// Translations that engineers edit by hand.
import tasks
import server/scenarios { Behavior, Peers, set_peer_behavior, wait }
import ../fake_service { FakeService }
import ../samples { aika, biya, karbi, nemi, request, tura }
import ./helpers {
  drafts_of, edited, failure_of, line, run_expecting, set_english, set_hausa, support, sync,
  with_app, with_shipped_app, with_translated_app,
}

with scenarios
with Peers = FakeService.new()

test "an engineer's edit stays in the file, and goes to the translators once" {
  with_translated_app(() => {
    _ = support("1.0")
    set_hausa([("send", tura)])
    for _ in 0..2 {
      expect sync() == [edited("send")]
        and line("ha", "send") == tura
        and drafts_of("send") == [tura]
    }

    expect line("versions/1.0/ha", "send") == aika

    Peers.translate("send", "ha", tura)
    expect sync().is_empty()
    Peers.translate("send", "ha", biya)
    expect sync().is_empty() and line("ha", "send") == biya
  })
}

test "an edit that puts back an earlier text goes to the translators" {
  with_translated_app(() => {
    Peers.translate("send", "ha", nemi)
    _ = sync()
    set_hausa([("send", aika)])
    for _ in 0..2 {
      expect sync() == [edited("send")] and drafts_of("send") == [aika]
    }
  })
}

test "a translation that both sides changed is a conflict until one of them is chosen" {
  with_translated_app(() => {
    set_hausa([("send", tura)])
    if each(true, false) { _ = sync() }
    Peers.translate("send", "ha", biya)
    for _ in 0..2 {
      expect run_expecting(1, "sync")
        == [`conflict  send (ha): ours is "Tura {amount}", theirs is "Biya {amount}"`]
      expect line("ha", "send") == tura
    }

    if each(true, false) {
      expect sync("--ours send") == [edited("send")]
        and sync() == [edited("send")]
        and line("ha", "send") == tura
    } else {
      set_hausa([])
      expect sync().is_empty() and line("ha", "send") == biya
    }
  })
}

test "putting back the pulled line gives up an edit that's in conflict, unless --keep names it" {
  with_shipped_app("k", () => {
    set_hausa([("k", tura)])
    Peers.translate("k", "ha", karbi)
    expect run_expecting(1, "sync")
      == [`conflict  k (ha): ours is "Tura {amount}", theirs is "Karɓi {amount}"`]
    set_hausa([("k", aika)])

    if each(false, true) {
      expect sync("--ours k --keep ha:k") == [edited("k")] and line("ha", "k") == aika
      expect sync() == [edited("k")] and line("ha", "k") == aika
    } else {
      expect sync("--ours k").is_empty() and line("ha", "k") == karbi
    }
  })
}

test "an edit with the wrong placeholders or an unknown key stops the sync" {
  with_translated_app(() => {
    set_hausa([("send", "Tura")])
    expect failure_of(2, "sync").contains(`"Tura" doesn't have the same placeholders`)
    set_hausa([("sned", tura)])
    expect failure_of(2, "sync").contains("ha.json has edits for [sned]")
    expect line("ha", "sned") == tura and drafts_of("send").is_empty()
  })
}

test "an edit goes stale when its English is reworded" {
  with_app(() => {
    set_hausa([("send", tura)])
    expect sync() == ["added     send", edited("send")]
    set_english([("send", request)])
    expect sync()
      == ["reworded  send", `stale     send (ha): "Tura {amount}" was for other wording`]
    expect line("ha", "send") is none and drafts_of("send") == [tura]
  })
}

test "an edit that's saved while the service is being asked isn't overwritten" {
  with_translated_app(() => {
    set_peer_behavior("service", Behavior { delay: 5s })
    (message, _) = tasks.all(
      () => failure_of(4, "sync"),
      () => {
        wait(1s)
        set_hausa([("send", tura)])
      },
    )
    expect message.contains("ha.json") and line("ha", "send") == tura
    expect sync() == [edited("send")]
  })
}
