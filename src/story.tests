// Generated stories of two engineers and the translators, which run the real main.
import json
import server/scenarios { Peers, read_file, run_command, write_file }
import ./catalog { Texts }
import ./fake_service { FakeService }
import ./main { drafts_of, english_on_service, run_expecting, set_english, with_app }

with scenarios
with Peers = FakeService.new()

table Key | text: Str {
  a       | "a"
  b       | "b"
  c       | "c"
}

table Wording | text: Str {
  pay         | `Pay {amount}.`
  ask         | `Ask {amount}.`
  fee         | `Fee {fee}.`
}

table Engineer | folder: Str {
  ada          | "phrases"
  bola         | "phrases/bola"
}

type Release = first | second
type Quality = good | draft | broken

type Event =
  | write(Engineer, Key, Wording)
  | delete(Engineer, Key)
  | rename(Engineer, from: Key, to: Key)
  | edit_hausa(Engineer, Key)
  | push(Engineer)
  | copy_other_checkout(Engineer)
  | ship(Engineer, Release)
  | end_support(Release)
  | translate(Key, Quality)
  | reword(Key, Wording)

fn texts_in(path: Str) -> Texts { json.decode<Texts>(read_file(path) else return Texts()) }

// Every Hausa text in these stories is its English, then what kind of text it is, then a number.
fn latest_good_hausa(key: Str, english: Str) -> Text? {
  good =
    Peers.stored.phrases[key].translations.filter(each => each.text.starts_with("{english} good"))
  good.max_by(each => each.revision)?.text
}

// Syncs, and compares what's written with what the service has.
fn checked_sync(who: Engineer) {
  ran = run_command("sync --unrelated --folder {who.folder}")
  has_problem = ran.stdout.contains("conflict ") or ran.stdout.contains("refused ")
  expect ran.stderr == "" and ran.exit_code == if has_problem { 1 } else { 0 }

  english = texts_in("{who.folder}/en.json")
  hausa = texts_in("{who.folder}/ha.json")
  expect hausa.all((key, _) => english.has(key))
  for key, wording in english {
    if hausa.get(key) is some(text) and text.starts_with("{wording} edit") {
      expect drafts_of(key).has(text)
    } else {
      expect hausa.get(key) == latest_good_hausa(key, wording)
    }
  }

  for name, shipped in Peers.stored.versions {
    written = texts_in("{who.folder}/versions/{name}/ha.json")
    for key, wording in shipped { expect written.get(key) == latest_good_hausa(key, wording) }
  }

  for key, row in Peers.stored.phrases {
    if row.status == "legacy" {
      expect Peers.stored.versions.any((_, shipped) => shipped.has(key))
    }
  }
}

fn change_texts(path: Str, change: fn(edit Texts)) {
  var texts = texts_in(path)
  change(edit texts)
  write_file(path, json.encode(texts))
}

fn rename_and_check(who: Engineer, from: Str, to: Str) {
  english = texts_in("{who.folder}/en.json")
  wording = english.get(from) else return
  if english.has(to) { return }

  checked_sync(who)
  was = texts_in("{who.folder}/ha.json").get(from)
  history = copy Peers.stored.phrases[from].translations
  change_texts("{who.folder}/en.json", (edit texts) => {
    texts.swap_remove(from)
    texts[to] = wording
  })

  checked_sync(who)
  expect history.all(each => Peers.stored.phrases[to].translations.has(each))
  if was is not none { expect texts_in("{who.folder}/ha.json").has(to) }
}

fn happen(event: Event, number: Int) {
  match event {
    :write(who, key, wording) =>
      change_texts("{who.folder}/en.json", (edit texts) => texts[key.text] = wording.text)
    :delete(who, key) =>
      change_texts("{who.folder}/en.json", (edit texts) => { texts.swap_remove(key.text) })
    :rename(who, from, to) => rename_and_check(who, from.text, to.text)
    :edit_hausa(who, key) => if texts_in("{who.folder}/en.json").get(key.text) is some(wording) {
      text = "{wording} edit {number}"
      change_texts("{who.folder}/ha.json", (edit texts) => texts[key.text] = text)
      checked_sync(who)
      expect texts_in("{who.folder}/ha.json").get(key.text) == text
    }
    :push(who) => checked_sync(who)
    :copy_other_checkout(who) => for name in ["en", "ha", "synced"] {
      other = if who == :ada { Engineer.bola } else { Engineer.ada }
      write_file("{who.folder}/{name}.json", read_file("{other.folder}/{name}.json") else "\{}")
    }
    :ship(who, release) => if not Peers.stored.versions.has(release.name) {
      _ = run_expecting(0, "support {release.name} {who.folder}/en.json")
    }
    :end_support(release) => if Peers.stored.versions.has(release.name) {
      _ = run_expecting(0, "drop {release.name}")
    }
    :translate(key, quality) => {
      extra = if quality == :broken { `{extra}` } else { "" }
      text = "{english_on_service(key.text)} {quality.name} {number}{extra}"
      Peers.translate(key.text, "ha", text, approved: quality != :draft)
    }
    :reword(key, wording) => Peers.reword(key.text, wording.text)
  }
}

test "the rules hold whatever two engineers and the translators do" (events: List<Event>) {
  set_time_limit(120s)
  with_app(() => {
    set_english([("a", Wording.pay.text), ("b", Wording.ask.text), ("c", Wording.pay.text)])
    checked_sync(:ada)
    start: List<Event> = [
      :translate(:a, :good),
      :translate(:b, :good),
      :delete(:ada, :c),
      :push(:ada),
      :copy_other_checkout(:bola),
    ]
    for number, event in start + events { happen(event, number) }
    for who in Engineer.all { checked_sync(who) }
  })
}
