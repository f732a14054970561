// Runs the real main on a simulated machine, and tests what main itself does. The scenes about each
// other topic are in scenes/.
import server/scenarios { Peers, read_file }
import ./fake_service { FakeService }
import ./scenes/helpers { failure_of, sync, with_app }

with scenarios
with Peers = FakeService.new()

// Runs a story on a machine that has these environment variables, and this en.json.
pub fn with_machine(settings: [Str], english: Str, story: fn()) {
  files: [(Str, [u8])] = [("phrases/en.json", english)]
  scenarios.run(main, autostart: false, settings: settings, files: files, story)
}

test "a sync gives up if the catalog never holds still" {
  with_app(() => {
    for _ in 0..max_attempts { Peers.interrupt_next_post("other", "Other") }
    expect failure_of(3, "sync").contains("keeps changing")
    expect read_file("phrases/synced.json") is none
  })
}

test "a dry run says what would happen, and changes nothing" {
  with_app(() => {
    expect sync("--dry-run") == ["added     send"]
    expect Peers.stored.revision == 0
    expect read_file("phrases/synced.json") is none and read_file("phrases/ha.json") is none
  })
}

test "unlink takes one key, and both commands need the service's address" {
  scenarios.run(main, autostart: false, () => {
    expect failure_of(2, each("links", "unlink send.title")).contains("TRANSLATION_URL")
    expect failure_of(2, each("unlink", "unlink send.title transfer.title")).contains("KEY")
  })
}
