// Generated stories of two engineers and the translators, which run the real main.
import json
import server/scenarios { Peers, read_file, run_command, write_file }
import ./catalog { Texts }
import ./fake_service { FakeService }
import ./main { drafts_of, english_on_service, run_expecting, set_english, with_app }

with scenarios
with Peers = FakeService.new()

table Key | text: Str {
  a       | "a"
  b       | "b"
  c       | "c"
}

table Wording | text: Str {
  pay         | `Pay {amount}.`
  ask         | `Ask {amount}.`
  fee         | `Fee {fee}.`
}

table Engineer | folder: Str {
  ada          | "phrases"
  bola         | "phrases/bola"
}

// This is the story's own list, so that it notices a language that the program leaves out.
type Language = ha | ig | yo

type Release = first | second
type Quality = good | draft | broken

type Event =
  | write(Engineer, Key, Wording)
  | delete(Engineer, Key)
  | rename(Engineer, from: Key, to: Key)
  | edit_line(Engineer, Key, Language)
  | push(Engineer)
  | copy_other_checkout(Engineer)
  | ship(Engineer, Release)
  | end_support(Release)
  | translate(Key, Language, Quality)
  | reword(Key, Wording)

fn texts_in(path: Str) -> Texts { json.decode<Texts>(read_file(path) else return Texts()) }

fn Engineer.english(self) -> Texts { texts_in("{@folder}/en.json") }
fn Engineer.lines(self, language: Language) -> Texts { texts_in("{@folder}/{language.name}.json") }

// Every translation in these stories is its English, then its language, then what kind of text it
// is, then a number.
fn latest_good(key: Str, language: Language, english: Str) -> Text? {
  good = Peers.stored.phrases[key].translations.filter(
    each => each.text.starts_with("{english} {language.name} good")
  )
  good.max_by(each => each.revision)?.text
}

// Syncs, and compares what's written with what the service has.
fn checked_sync(who: Engineer) {
  ran = run_command("sync --unrelated --folder {who.folder}")
  has_problem = ran.stdout.contains("conflict ") or ran.stdout.contains("refused ")
  expect ran.stderr == "" and ran.exit_code == if has_problem { 1 } else { 0 }

  for language in Language.all {
    check_lines(who, language)
    check_version_files(who, language)
  }

  for key, row in Peers.stored.phrases {
    if row.status == "legacy" {
      expect Peers.stored.versions.any((_, shipped) => shipped.has(key))
    }
  }
}

fn check_lines(who: Engineer, language: Language) {
  english = who.english()
  lines = who.lines(language)
  expect lines.all((key, _) => english.has(key))
  for key, wording in english {
    if lines.get(key) is some(text) and text.starts_with("{wording} {language.name} edit") {
      expect drafts_of(key).has(text)
    } else {
      expect lines.get(key) == latest_good(key, language, wording)
    }
  }
}

fn check_version_files(who: Engineer, language: Language) {
  for name, shipped in Peers.stored.versions {
    written = texts_in("{who.folder}/versions/{name}/{language.name}.json")
    expect written.all((key, _) => shipped.has(key))
    for key, wording in shipped {
      expect written.get(key) == latest_good(key, language, wording)
    }
  }
}

fn change_texts(path: Str, change: fn(edit Texts)) {
  var texts = texts_in(path)
  change(edit texts)
  write_file(path, json.encode(texts))
}

fn rename_and_check(who: Engineer, from: Str, to: Str) {
  english = who.english()
  wording = english.get(from) else return
  if english.has(to) { return }

  checked_sync(who)
  translated = Language.all.filter(language => who.lines(language).has(from))
  history = copy Peers.stored.phrases[from].translations
  change_texts("{who.folder}/en.json", (edit texts) => {
    texts.swap_remove(from)
    texts[to] = wording
  })

  checked_sync(who)
  expect history.all(each => Peers.stored.phrases[to].translations.has(each))
  expect translated.all(language => who.lines(language).has(to))
}

fn happen(event: Event, number: Int) {
  match event {
    :write(who, key, wording) =>
      change_texts("{who.folder}/en.json", (edit texts) => texts[key.text] = wording.text)
    :delete(who, key) =>
      change_texts("{who.folder}/en.json", (edit texts) => { texts.swap_remove(key.text) })
    :rename(who, from, to) => rename_and_check(who, from.text, to.text)
    :edit_line(who, key, language) => if who.english().get(key.text) is some(wording) {
      text = "{wording} {language.name} edit {number}"
      change_texts("{who.folder}/{language.name}.json", (edit texts) => texts[key.text] = text)
      checked_sync(who)
      expect who.lines(language).get(key.text) == text
    }
    :push(who) => checked_sync(who)
    :copy_other_checkout(who) => for name in ["en", "ha", "ig", "yo", "synced"] {
      other = if who == :ada { Engineer.bola } else { Engineer.ada }
      write_file("{who.folder}/{name}.json", read_file("{other.folder}/{name}.json") else "\{}")
    }
    :ship(who, release) => if not Peers.stored.versions.has(release.name) {
      _ = run_expecting(0, "support {release.name} {who.folder}/en.json")
    }
    :end_support(release) => if Peers.stored.versions.has(release.name) {
      _ = run_expecting(0, "drop {release.name}")
    }
    :translate(key, language, quality) => {
      extra = if quality == :broken { `{extra}` } else { "" }
      text = "{english_on_service(key.text)} {language.name} {quality.name} {number}{extra}"
      Peers.translate(key.text, language.name, text, approved: quality != :draft)
    }
    :reword(key, wording) => Peers.reword(key.text, wording.text)
  }
}

test "the rules hold whatever two engineers and the translators do" (events: List<Event>) {
  set_time_limit(120s)
  with_app(() => {
    set_english([("a", Wording.pay.text), ("b", Wording.ask.text), ("c", Wording.pay.text)])
    checked_sync(:ada)
    start: List<Event> = [
      :translate(:a, :ha, :good),
      :translate(:a, :ig, :good),
      :translate(:b, :ha, :good),
      :translate(:b, :yo, :good),
      :delete(:ada, :c),
      :push(:ada),
      :copy_other_checkout(:bola),
    ]
    for number, event in start + events { happen(event, number) }
    for who in Engineer.all { checked_sync(who) }
  })
}
