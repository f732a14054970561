// Files that can't be used.
import server/scenarios { Peers, write_file }
import ../fake_service { FakeService }
import ./helpers { failure_of, set_english, with_app, without_service }

with scenarios
with Peers = FakeService.new()

test "English that can't be used is reported" {
  with_app(() => {
    write_file(
      "phrases/en.json",
      each(`{"a": "A", "a": "B"}`, `{"a": 1}`, `{"a": "{x"}`, "", "<<<"),
    )
    expect failure_of(2, "sync").starts_with("phrase-exchange: phrases/en.json: ")
    expect failure_of(2, "sync --folder elsewhere").contains("no such file or folder")
  })
}

test "a key that's repeated, or whose value isn't a string, is named" {
  with_app(() => {
    write_file("phrases/yo.json", `{"send.title": {"one": "Fi {amount} ránṣẹ́"}}`)
    expect failure_of(2, "sync")
      == "phrase-exchange: phrases/yo.json: send.title must be a string\n"

    write_file("phrases/en.json", `{"send.done": "Done", "fee.title": "Fee", "send.done": "Sent"}`)
    expect failure_of(2, "sync") == "phrase-exchange: phrases/en.json: send.done appears twice\n"

    write_file("shipped.json", `{"send.done": "Done", "pin.length": 4}`)
    expect failure_of(2, "support 1.0 shipped.json")
      == "phrase-exchange: shipped.json: pin.length must be a string\n"
  })
}

test "other mistakes in a JSON file name their key too" {
  with_app(() => {
    write_file("phrases/synced.json", `{"english": {"send.done": "Done", "send.done": "Sent"}}`)
    expect failure_of(2, "sync").contains("synced.json: english.send.done appears twice")

    write_file("phrases/en.json", `{"send.done": "Done \ud83d"}`)
    expect failure_of(2, "sync").contains("en.json: send.done has half of a surrogate pair")
  })
}

test "bad input is named before the service's address is needed" {
  without_service(`{"send.title": "Send {amount}"}`, () => {
    write_file("strings/en.json", `{"send.title": "Send {amount}"}`)
    write_file("strings/ig.json", `{"send.title": null}`)
    expect failure_of(2, "sync --folder strings").contains("strings/ig.json")
    expect failure_of(2, "support 1.0 shipped.json").contains("shipped.json")
    expect failure_of(2, "drop ../1.0").contains("2.4.1")

    write_file("phrases/synced.json", "<<<<<<< HEAD\n\{}\n=======\n\{}\n>>>>>>> fees\n")
    expect failure_of(2, "sync --dry-run").contains("synced.json")

    set_english([("cart.count", `{count, plural, one {# item} other {# items}}`)])
    expect failure_of(2, "sync").contains("cart.count")
  })
}
