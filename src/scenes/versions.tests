// Supported versions, their files, and retiring phrases.
import server/scenarios { Peers, read_file, write_file }
import ../fake_service { FakeService }
import ../samples { aika, send, tura }
import ./helpers {
  failure_of, line, run_expecting, set_english, status_of, support, sync, take_service_down,
  with_translated_app, write_texts,
}

with scenarios
with Peers = FakeService.new()

test "a removed phrase is retired only when the last version that uses it is dropped" {
  with_translated_app(() => {
    expect support("1.1") == ["version 1.1 is supported"]
    _ = support("1.0")
    expect run_expecting(0, "versions") == ["version 1.0 is supported", "version 1.1 is supported"]

    set_english([])
    expect sync() == ["removed   send"] and status_of("send") == "legacy"
    expect run_expecting(0, "drop 1.0") == ["version 1.0 is no longer supported"]
    expect status_of("send") == "legacy"
    expect run_expecting(0, "drop 1.1") == ["version 1.1 is no longer supported", "retired   send"]
    expect status_of("send") == "retired"
    expect run_expecting(1, "drop 1.1") == ["version 1.1 isn't among the supported versions"]
  })
}

test "a retired phrase comes back with its translations" {
  with_translated_app(() => {
    set_english([])
    expect sync() == ["removed   send", "retired   send"] and line("ha", "send") is none

    set_english([("send", send)])
    expect support("0.9") == ["version 0.9 is supported", "restored  send"]
    expect sync() == ["added     send"] and line("ha", "send") == aika
  })
}

test "a version's phrases are recorded once, even those that the service never had" {
  with_translated_app(() => {
    write_texts("old.json", [("airtime", "Buy airtime")])
    for _ in 0..2 { _ = run_expecting(0, "support 0.9 old.json") }
    expect status_of("airtime") == "legacy" and sync().is_empty()
    expect failure_of(2, "support 0.9 phrases/en.json").contains("already supported")
    expect failure_of(2, "support {each("..", "a/b", "''")} old.json").contains("must be a name")
  })
}

test "a version's name can have 100 characters, and a longer one is refused before any call" {
  with_translated_app(() => {
    name = "v".repeat(100)
    _ = support(name)
    _ = sync()
    expect line("versions/{name}/ha", "send") == aika

    take_service_down()
    too_long = "v".repeat(each(101, 300))
    expect failure_of(2, "support {too_long} phrases/en.json").contains("at most 100 characters")
  })
}

test "a longer name that's already recorded can be listed and dropped" {
  with_translated_app(() => {
    name = "v".repeat(300)
    var stored = copy Peers.stored
    stored.versions[name] = Map()
    Peers.restore(stored)
    expect run_expecting(0, "versions") == ["version {name} is supported"]
    expect run_expecting(0, "drop {name}") == ["version {name} is no longer supported"]
    expect sync().is_empty()
  })
}

test "two versions can't have names that some disks take for the same folder" {
  with_translated_app(() => {
    _ = support("1.0-rc")
    expect failure_of(2, "support 1.0-RC phrases/en.json").contains("from 1.0-rc only in case")
    expect Peers.stored.versions.keys() == ["1.0-rc"]

    _ = run_expecting(0, "drop 1.0-rc")
    expect support("1.0-RC") == ["version 1.0-RC is supported"]
  })
}

test "each version gets the translation of its own wording" {
  with_translated_app(() => {
    _ = support("1.0")
    set_english([("send", `Send {amount} plus {fee}`)])
    _ = sync()
    Peers.translate("send", "ha", `Aika {amount} da {fee}`)
    Peers.translate("send", "ig", `Zipu {amount} na {fee}`)
    expect sync() == ["stale     send (ig, version 1.0): only other wording has been translated"]
    expect line("ha", "send") == `Aika {amount} da {fee}`
    expect line("versions/1.0/ha", "send") == aika and line("versions/1.0/ig", "send") is none
  })
}

test "a version's files follow the translators, and go when it's dropped" {
  with_translated_app(() => {
    _ = support("1.0")
    set_english([])
    _ = sync()
    Peers.translate("send", "ha", tura)
    Peers.translate("send", "ig", "Zipu")
    expect run_expecting(1, "sync") is [refusal]
      and refusal.starts_with("refused   send (ig, version 1.0)")
    expect line("versions/1.0/ha", "send") == tura

    write_file("phrases/versions/1.0/notes.txt", "mine")
    write_file("phrases/versions/.DS_Store", "")
    _ = run_expecting(0, "drop 1.0")
    _ = sync()
    expect read_file("phrases/versions/1.0/ha.json") is none
    expect read_file("phrases/versions/1.0/notes.txt") == "mine"
  })
}
