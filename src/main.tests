// These tests run the real main against a fake service, on a simulated disk and network.
import json
import server/scenarios {
  Behavior, CommandResult, Peers, peer_address, read_file, run_command, set_peer, set_peer_behavior,
  write_file,
}
import ./catalog { Texts }
import ./fake_service { FakeService }

with scenarios
with Peers = FakeService.new()

const send = `Send {amount}`
const aika = `Aika {amount}`

// Runs a story on a machine whose app has one phrase, which hasn't been synced.
fn with_app(story: fn()) {
  settings: [Str] = ["TRANSLATION_URL={peer_address("service")}", "TRANSLATION_TOKEN=test-token"]
  files: [(Str, [u8])] = [("phrases/en.json", `{"send": "Send {amount}"}`)]
  scenarios.run(main, autostart: false, settings: settings, files: files, story)
}

fn write_texts(path: Str, pairs: [(Str, Str)]) {
  var texts = Texts()
  for (key, text) in pairs { texts[key] = text }
  write_file(path, json.encode(texts))
}

fn set_english(pairs: [(Str, Str)]) { write_texts("phrases/en.json", pairs) }

// Returns a key's line in a file such as "ha", which has to exist.
fn line(file: Str, key: Str) -> Text? {
  text = read_file("phrases/{file}.json") else panic("{file}.json wasn't written")
  json.decode<Texts>(text).get(key)
}

// Runs a command, checks its exit code, and returns what it printed, apart from the totals.
fn run_expecting(exit_code: Int, arguments: Str) -> List<Text> {
  ran = run_command(arguments)
  expect ran.exit_code == exit_code and ran.stderr == ""
  ran.stdout.lines()
    .filter(text => not text.ends_with(" translated") or text.starts_with("stale"))
    .map(text => "{text}")
}

fn sync(options: Str = "") -> List<Text> { run_expecting(0, "sync {options}") }

// Runs a command that has to stop early, and returns its message.
fn failure_of(exit_code: Int, arguments: Str) -> Text {
  ran = run_command(arguments)
  expect ran.exit_code == exit_code and ran.stdout == ""
  ran.stderr
}

// ## Pulling translations

test "approved translations are written in order of key, and drafts aren't" {
  with_app(() => {
    set_english([("send", send), ("done", "Done")])
    Peers.reword("send", send)
    Peers.reword("done", "Done")
    Peers.translate("send", "yo", `Fi {amount} ránṣẹ́`)
    Peers.translate("done", "yo", "Ó ti parí")
    Peers.translate("send", "ha", aika)
    Peers.translate("send", "ig", `Zipu {amount}`, approved: false)
    Peers.translate("send", "fr", `Envoyer {amount}`)

    totals = "Hausa: 1 of 2 translated\nIgbo: 0 of 2 translated\nYoruba: 2 of 2 translated\n"
    expect run_command("sync") == CommandResult { stdout: totals }
    expect read_file("phrases/yo.json")
      == "\{\n  \"done\": \"Ó ti parí\",\n  \"send\": \"Fi \{amount} ránṣẹ́\"\n}\n"
    expect line("ha", "send") == aika and line("ig", "send") is none
  })
}

test "a translation with the wrong placeholders is refused, and the others are still written" {
  with_app(() => {
    Peers.reword("send", send)
    Peers.translate("send", "ha", aika)
    Peers.translate("send", "ig", `Zipu {ego}`)
    expect run_expecting(1, "sync")
      == [`refused   send (ig): "Zipu {ego}" doesn't have the same placeholders as "Send {amount}"`]
    expect line("ha", "send") == aika and line("ig", "send") is none
  })
}

test "English that can't be used is reported" {
  with_app(() => {
    write_file(
      "phrases/en.json",
      each(`{"a": "A", "a": "B"}`, `{"a": 1}`, `{"a": "{x"}`, "", "<<<"),
    )
    expect failure_of(2, "sync").starts_with("phrase-exchange: phrases/en.json: ")
    expect failure_of(2, "sync --folder elsewhere").contains("no such file or folder")
  })
}

test "nothing is written if the service fails or makes no sense" {
  with_app(() => {
    behavior = each(
      Behavior { response: :status(401) },
      Behavior { response: :status(503) },
      Behavior { body: "<html>" },
      Behavior { body: `{"revision": 1}` },
    )
    set_peer_behavior("service", behavior)
    expect failure_of(3, "sync").contains("can't get the catalog")
    expect read_file("phrases/ha.json") is none
  })
}
