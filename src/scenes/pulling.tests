// Writing the service's translations to the language files.
import server/scenarios { CommandResult, Peers, read_file, run_command }
import ../fake_service { FakeService }
import ../samples { aika, send, zipu }
import ./helpers { line, run_expecting, set_english, with_app }

with scenarios
with Peers = FakeService.new()

test "approved translations are written in order of key, and drafts aren't" {
  with_app(() => {
    set_english([("send", send), ("done", "Done")])
    Peers.reword("send", send)
    Peers.reword("done", "Done")
    Peers.translate("send", "yo", `Fi {amount} ránṣẹ́`)
    Peers.translate("done", "yo", "Ó ti parí")
    Peers.translate("send", "ha", aika)
    Peers.translate("send", "ig", zipu, approved: false)
    Peers.translate("send", "fr", `Envoyer {amount}`)

    added = "added     send\nadded     done\n"
    totals = "Hausa: 1 of 2 translated\nIgbo: 0 of 2 translated\nYoruba: 2 of 2 translated\n"
    expect run_command("sync") == CommandResult { stdout: added + totals }
    expect read_file("phrases/yo.json")
      == "\{\n  \"done\": \"Ó ti parí\",\n  \"send\": \"Fi \{amount} ránṣẹ́\"\n}\n"
    expect line("ha", "send") == aika and line("ig", "send") is none
  })
}

test "a translation with the wrong placeholders is refused, and the others are still written" {
  with_app(() => {
    Peers.reword("send", send)
    Peers.translate("send", "ha", aika)
    Peers.translate("send", "ig", `Zipu {ego}`)
    expect run_expecting(1, "sync") == [
      "added     send",
      `refused   send (ig): "Zipu {ego}" doesn't have the same placeholders as "Send {amount}"`,
    ]
    expect line("ha", "send") == aika and line("ig", "send") is none
  })
}
