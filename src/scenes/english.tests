// Pushing the engineers' English, and conflicts over it.
import server/scenarios { Peers }
import ../fake_service { FakeService }
import ../samples { aika, nemi, request, send }
import ./helpers {
  english_on_service, line, run_expecting, set_english, status_of, sync, with_app,
  with_translated_app, write_texts,
}

with scenarios
with Peers = FakeService.new()

test "a new phrase is pushed once" {
  with_app(() => {
    expect sync() == ["added     send"]
    expect english_on_service("send") == send
    expect sync().is_empty() and Peers.stored.revision == 1
  })
}

test "rewording a phrase makes its translation stale until there's a new one" {
  with_translated_app(() => {
    set_english([("send", request)])
    stale = "stale     send (ha): only other wording has been translated"
    expect sync() == ["reworded  send", stale]
    expect english_on_service("send") == request and line("ha", "send") is none
    expect sync() == [stale]

    Peers.translate("send", "ha", nemi)
    expect sync().is_empty() and line("ha", "send") == nemi
  })
}

test "English that only the service changed is listed, and neither side is overwritten" {
  with_translated_app(() => {
    Peers.reword("send", `Send {amount} to {name}`)
    Peers.translate("send", "ha", `Aika {amount} ga {name}`)
    expect sync() == [`differs   send: the service now has "Send {amount} to {name}"`]
    expect english_on_service("send") == `Send {amount} to {name}`
    expect line("en", "send") == send and line("ha", "send") == aika
  })
}

test "English that both sides changed is a conflict until one of them is chosen" {
  with_app(() => {
    _ = sync()
    Peers.reword("send", "Theirs")
    set_english([("send", "Ours")])
    for _ in 0..2 {
      expect run_expecting(1, "sync") == [`conflict  send: ours is "Ours", theirs is "Theirs"`]
      expect english_on_service("send") == "Theirs"
    }

    winner = each("Ours", "Theirs")
    set_english([("send", winner)])
    expect sync(if winner == "Ours" { "--ours send" } else { "" }) == ["reworded  send"]
    expect sync().is_empty() and english_on_service("send") == winner
  })
}

test "a change that reaches the service in the middle of a sync isn't overwritten" {
  with_app(() => {
    _ = sync()
    set_english([("send", "Ours")])
    Peers.interrupt_next_post("send", "Theirs")
    expect run_expecting(1, "sync") == [`conflict  send: ours is "Ours", theirs is "Theirs"`]
    expect english_on_service("send") == "Theirs"
  })
}

test "another branch's phrase is left alone, unless this checkout is said to be right" {
  with_translated_app(() => {
    write_texts("branch/en.json", [("fee", "Fee")])
    expect sync("--folder branch") == ["added     fee", "differs   send: only the service has it"]
    expect sync() == ["differs   fee: only the service has it"] and status_of("fee") == "current"
    expect sync("--ours fee") == ["removed   fee", "retired   fee"]

    expect sync("--folder branch").has("differs   fee: it has been removed on the service")
    expect status_of("fee") == "retired"
    expect sync("--folder branch --ours fee").has("added     fee") and status_of("fee") == "current"
  })
}

test "removing a phrase that was reworded on the service is a conflict" {
  with_translated_app(() => {
    Peers.reword("send", "Theirs")
    set_english([])
    for _ in 0..2 {
      expect run_expecting(1, "sync") == [`conflict  send: ours is removed, theirs is "Theirs"`]
    }

    expect sync("--ours send") == ["removed   send", "retired   send"]
  })
}
