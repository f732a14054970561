// What the scenes share. A scene runs the real main against a fake service, on a simulated disk and
// network. A helper that only one topic needs is at the top of that topic's file.
import json
import server/scenarios {
  Behavior, Peers, peer_address, read_file, run_command, set_peer_behavior, write_file,
}
import ../catalog { Texts }
import ../fake_service { FakeService }
import ../main { with_machine }
import ../samples { aika, karbi, send, zipu }

with scenarios
with Peers = FakeService.new()

// ## Starting points

// Runs a story on a machine whose app has one phrase, which hasn't been synced.
pub fn with_app(story: fn()) {
  settings: [Str] = ["TRANSLATION_URL={peer_address("service")}", "TRANSLATION_TOKEN=test-token"]
  with_machine(settings, `{"send": "Send {amount}"}`, story)
}

// Runs a story on a machine that has this en.json, and doesn't know the service's address.
pub fn without_service(english: Str, story: fn()) { with_machine([], english, story) }

// Like with_app, but the phrase has been synced, and its Hausa has been approved and pulled.
pub fn with_translated_app(story: fn()) {
  with_app(() => {
    pull_first_hausa("send")
    story()
  })
}

// Like with_translated_app, but the phrase is under this key, and version 1.0 has it.
pub fn with_shipped_app(key: Str, story: fn()) {
  with_app(() => {
    pull_first_hausa(key)
    _ = support("1.0")
    _ = sync()
    story()
  })
}

// Version 1.0 has `send`, whose Igbo has been approved and pulled as well as its Hausa.
pub fn with_shipped_igbo(story: fn()) {
  with_shipped_app("send", () => {
    Peers.translate("send", "ig", zipu)
    _ = sync()
    story()
  })
}

// Version 1.0 has `k`, which has since been renamed to `n`.
pub fn with_k_renamed(story: fn()) {
  with_shipped_app("k", () => {
    set_english([("n", send)])
    expect sync() == ["renamed   k -> n"] and links() == [`k, n: "Send {amount}"`]
    story()
  })
}

// Translators have approved a good Hausa line for `k` and then a bad one, which has been pulled.
pub fn with_bad_hausa(story: fn()) {
  with_shipped_app("k", () => {
    Peers.translate("k", "ha", karbi)
    _ = sync()
    story()
  })
}

fn pull_first_hausa(key: Str) {
  set_english([(key, send)])
  _ = sync()
  Peers.translate(key, "ha", aika)
  _ = sync()
}

// ## The files

pub fn write_texts(path: Str, pairs: [(Str, Str)]) {
  var texts = Texts()
  for (key, text) in pairs { texts[key] = text }
  write_file(path, json.encode(texts))
}

pub fn set_english(pairs: [(Str, Str)]) { write_texts("phrases/en.json", pairs) }

pub fn set_hausa(pairs: [(Str, Str)]) { write_texts("phrases/ha.json", pairs) }

// Returns a key's line in a file such as "ha", which has to exist.
pub fn line(file: Str, key: Str) -> Text? {
  text = read_file("phrases/{file}.json") else panic("{file}.json wasn't written")
  json.decode<Texts>(text).get(key)
}

// Returns the key's Hausa line in the app, and that of `k` in version 1.0.
pub fn app_and_version(key: Str = "k") -> (Text?, Text?) {
  (line("ha", key), line("versions/1.0/ha", "k"))
}

fn saved_files() -> List<Text?> {
  ["ha", "ig", "yo", "synced", "versions/1.0/ha", "versions/1.0/ig", "versions/1.0/yo"].map(
    name => read_file("phrases/{name}.json")
  )
}

// ## The service

pub fn english_on_service(key: Str) -> Text { Peers.stored.phrases[key].english }

pub fn status_of(key: Str) -> Text { Peers.stored.phrases[key].status }

pub fn drafts_of(key: Str) -> List<Text> {
  Peers.stored.phrases[key].translations.filter(each => not each.approved).map(each => each.text)
}

// Returns the drafts that the service has for this English.
pub fn drafts_for(key: Str, english: Str) -> List<Text> {
  Peers.stored.phrases[key].translations
    .filter(each => not each.approved and each.english == english)
    .map(each => each.text)
}

// From here on, a command that calls the service exits with 3.
pub fn take_service_down() {
  set_peer_behavior("service", Behavior { response: :status(503) }, optional: true)
}

// ## Commands, and what they print

// Runs a command, checks its exit code, and returns what it printed, apart from the totals.
pub fn run_expecting(exit_code: Int, arguments: Str) -> List<Text> {
  ran = run_command(arguments)
  expect ran.exit_code == exit_code and ran.stderr == ""
  ran.stdout.lines()
    .filter(text => not text.ends_with(" translated") or text.starts_with("stale"))
    .map(text => "{text}")
}

// Runs a command that has to stop early, and returns its message.
pub fn failure_of(exit_code: Int, arguments: Str) -> Text {
  ran = run_command(arguments)
  expect ran.exit_code == exit_code and ran.stdout == ""
  ran.stderr
}

// Takes a step that has to leave the service and the files as they were, and returns its result.
pub fn changing_nothing<T>(step: fn() -> T) -> T {
  before = (copy Peers.stored, saved_files())
  outcome = step()
  expect (Peers.stored, saved_files()) == before
  outcome
}

pub fn sync(options: Str = "") -> List<Text> { run_expecting(0, "sync {options}") }

// Runs a sync that has to stop with 2 and change nothing, and returns its message.
pub fn question_of(options: Str = "") -> Text {
  changing_nothing(() => failure_of(2, "sync {options}"))
}

// Returns the edits that a sync stops to ask about.
pub fn unclear_edits(options: Str = "") -> Text {
  message = question_of(options)
  (_, some(rest)) = message.cut_text("which English are the edits of [") else panic("{message}")
  rest.cut(']').0
}

pub fn support(version: Str) -> List<Text> { run_expecting(0, "support {version} phrases/en.json") }

// Records a version whose only phrase is this one.
pub fn support_only(version: Str, key: Str, english: Str) {
  write_texts("shipped.json", [(key, english)])
  _ = run_expecting(0, "support {version} shipped.json")
}

pub fn links() -> List<Text> { run_expecting(0, "links") }

pub fn edited(key: Str) -> Text { "edited    {key} (ha): waiting for a translator's approval" }

// Returns what a sync prints for a Hausa line that it reverts.
pub fn reverted(key: Str, text: Str) -> List<Text> {
  ["reverted  {key} (ha): \"{text}\"", edited(key)]
}
