// A service that fails, that's the wrong one, or that has been restored from a backup.
import server/scenarios { Behavior, Peers, read_file, set_peer_behavior, write_file }
import ../fake_service { FakeService, Group }
import ../samples { aika }
import ./helpers {
  changing_nothing, drafts_of, edited, failure_of, line, set_english, sync, with_app,
  with_translated_app,
}

with scenarios
with Peers = FakeService.new()

// `a` and `b` are both "Done". The service is backed up before the same line is approved for `b`.
fn with_backup_restored(before_backup: fn(), story: fn()) {
  with_app(() => {
    set_english([("a", "Done"), ("b", "Done")])
    _ = sync()
    Peers.translate("a", "ha", "An gama")
    before_backup()
    backup = copy Peers.stored
    Peers.translate("b", "ha", "An gama")
    _ = sync()
    Peers.restore(backup)
    story()
  })
}

test "nothing is written if the service fails or makes no sense" {
  with_app(() => {
    behavior = each(
      Behavior { response: :status(401) },
      Behavior { response: :status(503) },
      Behavior { body: "<html>" },
      Behavior { body: `{"revision": 1}` },
    )
    set_peer_behavior("service", behavior)
    expect failure_of(3, "sync").contains("can't get the catalog")
    expect read_file("phrases/ha.json") is none
  })
}

test "the wrong service, a damaged synced.json or an unknown key stops a sync" {
  with_translated_app(() => {
    expect failure_of(2, "sync --ours sned").contains("no such key")

    write_file("phrases/synced.json", `{"english": {"elsewhere": "Hello"}}`)
    expect failure_of(3, "sync").contains("Is TRANSLATION_URL right?")

    write_file("phrases/synced.json", "<<<<<<< HEAD")
    expect failure_of(2, "sync").contains("synced.json")
    expect line("ha", "send") == aika
  })
}

test "a service that has the keys but not the translations stops a sync" {
  with_app(() => {
    _ = sync()
    backup = copy Peers.stored
    Peers.translate("send", "ha", aika)
    _ = sync()
    Peers.restore(backup)
    expect failure_of(3, "sync").contains("Is TRANSLATION_URL right?")
    expect line("ha", "send") == aika

    // Without the record of the last sync, the line goes back to the translators.
    write_file("phrases/synced.json", "\{}")
    expect sync() == ["added     send", edited("send")] and drafts_of("send") == [aika]
  })
}

test "a backup stops a sync though it has the text for another key, or as a draft" {
  is_drafted = each(false, true)
  with_backup_restored(
    () => if is_drafted { Peers.translate("b", "ha", "An gama", approved: false) },
    () => {
      command = "sync {each("", "--dry-run")}"
      expect changing_nothing(() => failure_of(3, command)).contains("a translation of b (ha)")
    },
  )
}

test "a backup doesn't stop a sync if a linked key gives the line back" {
  with_backup_restored(
    () => {},
    () => {
      Peers.set_links([Group { english: "Done", keys: ["a", "b"] }])
      set_english([("b", "Done")])
      expect sync("--unrelated").has("shared    b (ha)") and line("ha", "b") == "An gama"
    },
  )
}
