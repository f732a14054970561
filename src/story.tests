// Generated stories of two engineers and the translators, which run the real main.
import json
import server/scenarios { CommandResult, Peers, read_file, run_command, write_file }
import ./catalog { Texts }
import ./fake_service { Entry, FakeService, Group, Stored }
import ./scenes/helpers {
  drafts_of, english_on_service, question_of, run_expecting, set_english, with_app,
}

with scenarios
with Peers = FakeService.new()

table Key | text: Str {
  a       | "a"
  b       | "b"
  c       | "c"
  d       | "d"
}

table Wording | text: Str {
  pay         | `Pay {amount}.`
  ask         | `Ask {amount}.`
  fee         | `Fee {fee}.`
}

table Engineer | folder: Str {
  ada          | "phrases"
  bola         | "phrases/bola"
}

// This is the story's own list, so that it notices a language that the program leaves out.
type Language = ha | ig | yo

type Release = first | second
type Quality = good | draft | broken
type FilesSaved = Int where 0 <= it <= 3
type BackupAge = Int where 0 <= it <= 15  // This counts events, and the opening has 15.

type Event =
  | write(Engineer, Key, Wording)
  | delete(Engineer, Key)
  | rename(Engineer, from: Key, to: Key)
  | rename_and_reword(Engineer, from: Key, to: Key, Wording)
  | swap(Engineer, Key, Key)
  | rename_between_syncs(Engineer, from: Key, to: Key, in_every_file: Bool)
  | rename_over_two_syncs(Engineer, from: Key, to: Key)
  | state_earlier_rename(Engineer, from: Key, to: Key)
  | unlink(Key)
  | edit_line(Engineer, Key, Language)
  | edit_and_then_reword(Engineer, Key, Language, Wording)
  | reword_and_keep(Engineer, Key, Wording, Language, is_put_back_later: Bool)
  | revert(Engineer, Key, Language, is_just_translated: Bool, files_saved: FilesSaved?)
  | delete_line(Engineer, Key, Language)
  | push(Engineer)
  | push_cut_short(Engineer, files_saved: FilesSaved)
  | push_to_backup(Engineer, age: BackupAge)
  | insist(Engineer, Key)
  | copy_other_checkout(Engineer)
  | ship(Engineer, Release)
  | end_support(Release)
  | translate(Key, Language, Quality)
  | approve_edit(Key, Language)
  | reword(Key, Wording)

// An engineer's own translation of some English. `key` is the one that it was written under.
data Edit { key: Text, english: Text, text: Text, is_synced: Bool = false }

// One key in one language's file.
data Spot { language: Language, key: Text }

fn Spot.new(language: Language, key: Str) -> Spot { Spot { language, key } }
fn Spot.label(self) -> Text { "{@key} ({@language.name})" }
fn Spot.option(self) -> Text { "{@language.name}:{@key}" }

// The options of a sync.
data Options {
  insisted: Text? = none,
  renames: Map<Text, Text> = Map(),
  unrelated: Bool = false,
  merged: List<Text> = [],
  kept: List<Spot> = [],
  reverted: Spot? = none,
}

// What an engineer knows about their checkout.
data Memory {
  synced: Texts = Map(),             // what en.json had at the last sync
  origins: Map<Text, Text> = Map(),  // the key that each phrase had then, unless it's new
  agreed: Texts = Map(),             // the English from before any conflict
  pulled: Map<Spot, Text> = Map(),   // the translators' lines from before any conflict
  edits: Map<Spot, Edit> = Map(),    // those that are waiting for approval
}

type Story {
  memories: Map<Engineer, Memory>,
  last_renames: Map<Text, Text> = Map(),  // those that the latest sync listed
  backups: List<Stored> = [],             // what the service had before each event
}

// ## Looking at the files and the service

fn texts_in(path: Str) -> Texts { json.decode<Texts>(read_file(path) else return Texts()) }

fn Engineer.english(self) -> Texts { texts_in("{@folder}/en.json") }
fn Engineer.lines(self, language: Language) -> Texts { texts_in("{@folder}/{language.name}.json") }

// Every translation in these stories is its English, then its language, then what kind of text it
// is, then a number. Only the broken ones have {extra}.
fn good_texts(key: Str, language: Language, english: Str) -> List<Text> {
  good = Peers.stored.phrases[key].translations.filter(each => {
    each.approved
      and each.text.starts_with("{english} {language.name} ")
      and not each.text.contains(`{extra}`)
  })

  good.sorted_by(each => -each.revision).map(each => each.text)
}

fn latest_good(key: Str, language: Language, english: Str) -> Text? {
  good_texts(key, language, english).first()
}

// Goes back through the approvals, latest first, to the first that isn't the service's line.
fn way_back(spot: Spot, english: Texts) -> Text? {
  texts = good_texts(spot.key, spot.language, english[spot.key])
  texts.first_where(text => text != texts[0])
}

// Whether the text is a draft, and the translators have approved nothing for that English since.
fn is_waiting(key: Str, language: Language, english: Str, text: Str) -> Bool {
  history = Peers.stored.phrases[key].translations.filter(
    each => each.language == language.name and each.english == english
  )
  approved_at = history.filter(each => each.approved).map(each => each.revision).max() else 0
  history.any(each => not each.approved and each.text == text and each.revision >= approved_at)
}

// A line that has been kept is on the service for more than one wording.
fn is_recorded(key: Str, language: Language, english: Str, text: Str) -> Bool {
  Peers.stored.phrases[key].translations.any(
    each => each.language == language.name and each.english == english and each.text == text
  )
}

fn current_english(stored: Stored, key: Str) -> Text? {
  row = try stored.phrases.get(key)
  if row.status == "current" { row.english } else { none }
}

// ## Links

fn links_in(stored: Stored) -> List<Group> { stored.links else [] }

// Returns the key, and every key that these links lead to from it for this English.
fn reach(links: [Group], key: Str, english: Str) -> Set<Text> {
  var reached = Set.of(["{key}"])
  for _ in Key.all {
    for link in links {
      if link.english == english and link.keys.any(other => reached.has(other)) {
        reached.extend(link.keys)
      }
    }
  }

  reached
}

// The service has exactly these links, with those that overlap made into one.
fn check_links_are(links: [Group]) {
  expected = Set.of(links.map(link => {
    (link.english, reach(links, link.keys[0], link.english).keys().sorted())
  }))

  listed = links_in(Peers.stored).map(link => (link.english, link.keys.sorted()))
  expect listed.sorted() == expected.keys().sorted()
}

fn unlink(key: Str) {
  links = links_in(Peers.stored)
  _ = run_expecting(if links.any(link => link.keys.has(key)) { 0 } else { 1 }, "unlink {key}")
  left = links.map(link => Group { ..link, keys: link.keys.filter(other => other != key) })
  check_links_are(left.filter(link => link.keys.size > 1))
}

// While a link has two keys that en.json has with its English, a sync has to stop and name them.
fn separate_twins(who: Engineer) {
  english = who.english()
  for _ in Key.all {
    twins = links_in(Peers.stored)
      .map(link => link.keys.filter(key => english.get(key) == link.english).sorted())
      .filter(keys => keys.size > 1)
    if twins.is_empty() { return }

    message = question_of("--folder {who.folder}")
    expect twins.all(keys => message.contains("[{keys.join(", ")}]"))
    unlink(twins[0][0])
  }
}

// Each rename that keeps its English links its keys, unless that leads to a second key of en.json.
fn Memory.check_links(self, english: Texts, before: Stored, renames: Map<Text, Text>) {
  offered = renames
    .filter((key, origin) => @english_of(english, before, origin, key).has(english[key]))
    .map((key, origin) => Group { english: english[key], keys: [origin, key] })
  made = offered.filter(link => {
    others = links_in(before) + offered.filter(other => other != link)
    reach(others, link.keys[0], link.english).all(key => english.get(key) != link.english)
  })

  check_links_are(links_in(before) + made)
  for link in links_in(Peers.stored) {
    expect link.keys.count(key => english.get(key) == link.english) <= 1
  }
}

// Returns the wordings that an old key may stand for in a rename.
fn Memory.english_of(self, english: Texts, stored: Stored, origin: Str, key: Str) -> List<Text> {
  was = @synced.get(origin)
  is_happening_now = english.get(origin) != was and @synced.get(key) != english[key]
  if is_happening_now and was is some(wording) { return [wording] }
  shipped = stored.versions.values().map(texts => texts.get(origin))
  (shipped + [was, stored.phrases[origin].english]).filter_map(wording => wording)
}

// ## Syncing

// One sync, from the engineer's first try to the one that gets through.
type Sync {
  who: Engineer,
  english: Texts,
  before: Stored,                         // what the service had before the first try
  lines: Map<Language, Texts>,            // what the language files had then
  renames: Map<Text, Text>,               // those that the engineer has made since the last sync
  wanted: Options,                        // what the engineer set out to do
  options: Options,                       // the same, with the answers so far
  ran: CommandResult = CommandResult {},  // the latest try
  unsynced_edits: Map<Spot, Edit>,        // the new edits that --keep doesn't already answer for
  was_asked_about_renames: Bool = false,
  was_asked_about_english: Bool = false,
  displaced: Map<Spot, Text> = Map(),  // the edits that had to be deleted for another's sake
  listed: Map<Text, Text> = Map(),     // the renames that the last try printed
}

// Syncs as an honest engineer would, and checks all that the sync did.
fn Story.sync(edit self, who: Engineer, wanted: Options = Options {}) {
  separate_twins(who)
  edit memory = @memories[who]
  var sync = Sync.start(who, memory, wanted)

  // The command asks its questions in this order.
  sync.answer_about_renames(memory)
  sync.answer_about_merges()
  sync.answer_about_revert()
  sync.answer_about_english(edit memory)
  sync.answer_about_lost_edits(edit memory)
  sync.finish()

  sync.check_questions(memory)
  sync.check_renames(memory)
  sync.check_revert_is_listed()
  sync.check_service(memory)
  sync.check_files_and_conflicts(edit memory)

  @last_renames = sync.listed
  memory.synced = sync.english
  memory.origins = Map.of(sync.english.keys(), key => (key, key))
}

fn Options.text(self, who: Engineer) -> Text {
  var words: List<Text> = ["--folder {who.folder}"]
  if @insisted is some(key) { words.push("--ours {key}") }
  for key, origin in @renames { words.push("--rename {origin}={key}") }
  if @unrelated { words.push("--unrelated") }
  for key in @merged { words.push("--merge {key}") }
  for spot in @kept { words.push("--keep {spot.option()}") }
  if @reverted is some(spot) { words.push("--revert {spot.option()}") }
  words.join(" ")
}

// A rename that the files show any sign of is left for the command to notice, or to ask about.
fn Sync.start(who: Engineer, memory: Memory, wanted: Options) -> Sync {
  english = who.english()
  renames = memory.origins.filter((key, origin) => key != origin)
  var sync = Sync {
    who,
    english,
    before: Peers.stored,
    lines: Map.of(Language.all, language => (language, who.lines(language))),
    renames,
    wanted,
    options: wanted,
    unsynced_edits: memory.edits.filter((_, each) => not each.is_synced and wanted.kept.is_empty()),
  }

  sync.state(memory.hidden_renames(english))
  sync.run()
  sync
}

// Passes --rename for these, in place of any that the engineer didn't set out to state.
fn Sync.state(edit self, renames: Map<Text, Text>) {
  @options.renames = @wanted.renames
  for key, origin in renames { @options.renames[key] = origin }
}

fn Sync.run(edit self) { @ran = run_command("sync {@options.text(@who)}") }

// A question has to stop the sync before it changes the service.
fn Sync.run_again(edit self) {
  expect @ran.exit_code == 2 and Peers.stored == @before
  @run()
}

// Returns the keys that the question lists after these words, which end with a bracket.
fn Sync.keys_after(self, words: Str) -> List<Text> {
  (_, some(rest)) = @ran.stderr.cut_text(words) else return []
  rest.cut(']').0.split(',').map(key => "{key.trim()}")
}

// ## Answering a sync's questions

// The engineer states every rename, and says that there are no others.
fn Sync.answer_about_renames(edit self, memory: Memory) {
  hidden = memory.hidden_renames(@english)
  overruled = memory.shown_renames(@english).filter((key, origin) => {
    (hidden.has(key) or hidden.values().has(origin)) and hidden.get(key) != origin
  })

  expect overruled.all((key, origin) => @ran.stderr.contains("was {origin} renamed to {key}?"))
  @was_asked_about_renames = @ran.stderr.contains(" renamed to ")
  if not @was_asked_about_renames { return }

  expect not overruled.is_empty()
    or not memory.has_only_plain_renames(@english)
    or memory.strands_translations(@english, @before, @renames)
  @state(@renames)
  @options.unrelated = true
  @run_again()
}

// The engineer lets the translations mix.
fn Sync.answer_about_merges(edit self) {
  @options.merged = @keys_after("each of [")
  if not @options.merged.is_empty() { @run_again() }
}

// The engineer gives up a revert that has nothing to go back to.
fn Sync.answer_about_revert(edit self) {
  if not @ran.stderr.contains("to go back to") { return }
  spot = @wanted.reverted else panic("{@ran.stderr}")
  expect @ran.stderr.contains("[{spot.label()}]")
  expect @who.lines(spot.language) == @lines[spot.language]
  @options.reverted = none
  @run_again()
}

// The engineer keeps a new edit if they wrote it for this English, and otherwise deletes it.
fn Sync.answer_about_english(edit self, edit memory: Memory) {
  @was_asked_about_english = @ran.stderr.contains("which English")
  if not @was_asked_about_english { return }
  for spot, each in @unsynced_edits {
    expect @ran.stderr.contains("[{spot.label()}]")
    if each.english == @english[spot.key] {
      @options.kept.push(spot)
    } else {
      memory.delete_line(@who, spot)
    }
  }

  @run_again()
}

// If a phrase has an edit under each of its keys, the engineer deletes the old key's.
fn Sync.answer_about_lost_edits(edit self, edit memory: Memory) {
  for language in Language.all {
    origins = @keys_after("{language.name}.json has edits for [")
    if origins.is_empty() { continue }
    for origin in origins {
      spot = Spot(language, origin)
      @displaced[spot] = memory.edits[spot].text
      memory.delete_line(@who, spot)
    }

    @run_again()
  }
}

// With every question answered, the sync has to have got through.
fn Sync.finish(edit self) {
  has_problem = @ran.stdout.contains("conflict ") or @ran.stdout.contains("refused ")
  expect @ran.stderr == "" and @ran.exit_code == if has_problem { 1 } else { 0 }
  expect @who.english() == @english
  @listed = listed_renames(@ran.stdout)
}

// ## Checking a sync

// Returns a key's old key in this sync, which is the key itself unless it was renamed.
fn Sync.origin_of(self, key: Str) -> Text { @listed.get(key) else key }

// Returns the text that --revert should have put in this spot.
fn Sync.reverted_text(self, spot: Spot) -> Text? {
  if @wanted.reverted == spot { way_back(spot, @english) } else { none }
}

// Each question was asked if it had to be, and not otherwise.
fn Sync.check_questions(self, memory: Memory) {
  expect @was_asked_about_renames or not memory.strands_translations(@english, @before, @listed)
  expect Set.of(@options.merged)
    == Set.of(@listed.filter((key, origin) => disagree(@before, key, origin)).keys())

  was_stuck = @options.reverted != @wanted.reverted
  expect was_stuck == (@wanted.reverted is some(spot) and @reverted_text(spot) is none)
  expect @was_asked_about_english == @unsynced_edits.any((_, each) => {
    earlier = memory.synced.get(each.key) else memory.synced.get(@origin_of(each.key))
    earlier is some(wording) and wording != @english[each.key]
  })

  expect @displaced.all((spot, text) => @listed.any((key, origin) => {
    origin == spot.key
      and memory.edits.get(Spot(spot.language, key)) is some(own)
      and own.text != text
  }))
}

// Each of the engineer's renames is listed, and so is no other unless en.json shows it.
fn Sync.check_renames(self, memory: Memory) {
  expect @renames.all((key, origin) => @listed.get(key) == origin)
  expect @listed.all((key, origin) => {
    [@renames, @wanted.renames, memory.shown_renames(@english)].any(
      known => known.get(key) == origin
    )
  })
}

fn Sync.check_revert_is_listed(self) {
  printed = @ran.stdout.lines().filter(line => line.starts_with("reverted"))
  if @wanted.reverted is some(spot) and @reverted_text(spot) is some(text) {
    expect printed is [line] and line == "reverted  {spot.label()}: \"{text}\""
    expect @ran.stdout.contains("edited    {spot.label()}")
  } else {
    expect printed.is_empty()
  }
}

fn Sync.check_service(self, memory: Memory) {
  check_histories(@before, @listed)
  memory.check_links(@english, @before, @listed)
  check_sharing(@who, @before, @listed, @ran.stdout)
  for key, row in Peers.stored.phrases {
    if row.status == "legacy" {
      expect Peers.stored.versions.any((_, shipped) => shipped.has(key))
    }
  }
}

// This also brings the engineer's memory up to date.
fn Sync.check_files_and_conflicts(self, edit memory: Memory) {
  var conflicts = memory.check_english(@english, @before, @wanted.insisted)
  for language in Language.all {
    check_outdated_edits_are_listed(@who, language, memory, @listed, @ran.stdout)
    memory.restore_moved_edits(@english, @before, language, @lines[language], @listed)
    conflicts += memory.check_lines(self, language)
    check_version_files(@who, language)
    if not @was_asked_about_renames {
      check_no_wording_is_untranslated(@who, language, @before, memory.synced, @listed)
    }
  }

  expect listed_conflicts(@ran.stdout).sorted() == conflicts.sorted()
}

// Whether, for some English and language, neither key's link has all that's approved for the
// other's.
fn disagree(stored: Stored, key: Str, origin: Str) -> Bool {
  Wording.all.any(wording => Language.all.any(language => {
    own = approved_texts(stored, key, language, wording)
    inherited = approved_texts(stored, origin, language, wording)
    not own.has_all(inherited) and not inherited.has_all(own)
  }))
}

fn approved_texts(stored: Stored, key: Str, language: Language, wording: Wording) -> Set<Text> {
  keys = reach(links_in(stored), key, wording.text).keys()
  rows = keys.filter_map(other => stored.phrases.get(other))
  approved =
    rows.flat_map(row => row.translations).filter(each => each.approved).map(each => each.text)
  Set.of(approved.filter(text => text.starts_with("{wording.text} {language.name} ")))
}

// Returns the old key for each new key that a sync has printed.
fn listed_renames(output: Str) -> Map<Text, Text> {
  var listed = Map<Text, Text>()
  for line in output.lines() {
    if line.words().list() is ["renamed", origin, "->", key] { listed[key] = origin }
  }

  listed
}

// Returns what each printed conflict is about, such as "a" or "a (ha)".
fn listed_conflicts(output: Str) -> List<Text> {
  output.lines().filter_map(line => "{(try line.strip_prefix("conflict  ")).cut(':').0}")
}

// Returns the engineer's renames that the files show no sign of.
fn Memory.hidden_renames(self, english: Texts) -> Map<Text, Text> {
  @origins.filter((key, origin) => key != origin and not @shows_rename(english, origin, key))
}

// Whether somebody who compared the two versions of en.json would suspect this rename.
fn Memory.shows_rename(self, english: Texts, origin: Str, key: Str) -> Bool {
  was = @synced[origin]
  now = english[key]
  if now == was {
    return english.get(origin) != was and @synced.get(key) != now
  }

  // A rewording hides it, unless one key came and one went, and neither looks like another rename.
  not english.has(origin)
    and not @synced.has(key)
    and not english.values().has(was)
    and not @synced.values().has(now)
}

// Returns the old key of each key that has taken on English which just one other has given up.
fn Memory.shown_renames(self, english: Texts) -> Map<Text, Text> {
  var shown = Map<Text, Text>()
  for key, wording in english {
    sources = @synced.filter((origin, was) => was == wording and english.get(origin) != was).keys()
    if @synced.get(key) != wording and sources is [origin] { shown[key] = origin }
  }

  shown
}

// Whether each key that lost its English was renamed with it, and no two of them had the same.
fn Memory.has_only_plain_renames(self, english: Texts) -> Bool {
  changed = @synced.filter((key, wording) => english.get(key) != wording)
  Set.of(changed.values()).size == changed.size and changed.all((old_key, wording) => {
    @origins.any((key, origin) => origin == old_key and english[key] == wording)
  })
}

// Whether a new phrase would start with nothing, though a key that has left the app has something
// for its English, and the app didn't have that English at the last sync.
fn Memory.strands_translations(
  self,
  english: Texts,
  stored: Stored,
  renames: Map<Text, Text>,
) -> Bool {
  departed = stored.phrases.keys().filter(key => {
    not @synced.has(key) and (current_english(stored, key) is none or @agreed.has(key))
  })

  english.any((key, wording) => {
    is_new = not renames.has(key) and (not @synced.has(key) or renames.values().has(key))
    is_new
      and not @synced.values().has(wording)
      and not has_anything_for(stored, key, wording)
      and reach(links_in(stored), key, wording).all(other => {
        good_entries(stored, other).all(each => each.english != wording)
      })
      and departed.any(old_key => {
        english.get(old_key) != wording and has_anything_for(stored, old_key, wording)
      })
  })
}

fn has_anything_for(stored: Stored, key: Str, english: Str) -> Bool {
  stored.phrases.get(key) is some(row) and row.translations.any(each => each.english == english)
}

fn good_entries(stored: Stored, key: Str) -> List<Entry> {
  row = stored.phrases.get(key) else return []
  row.translations.filter(each => each.approved and not each.text.contains(`{extra}`))
}

// A key gets its old key's history, the good approvals of its links, and drafts of the lines in the
// app's files. It gets nothing else, and just what comes from a link is listed as shared.
fn check_sharing(who: Engineer, before: Stored, renames: Map<Text, Text>, output: Str) {
  var copied = copy Peers.stored
  for key, edit row in copied.phrases {
    sources = [key, renames.get(key) else key].filter_map(source => before.phrases.get(source))
    row.translations = sources.flat_map(source => source.translations)
  }

  var listed = Set<Text>()
  for key, row in Peers.stored.phrases {
    had = copied.phrases[key].translations
    offered = Wording.all.flat_map(wording => {
      keys = reach(links_in(copied), key, wording.text).keys()
      keys
        .flat_map(other => good_entries(copied, other))
        .filter(each => each.english == wording.text)
    })

    expected = Set.of(offered.filter(each => not had.has(each)))
    gained = row.translations.filter(each => not had.has(each))
    approved = gained.filter(each => each.approved)
    expect Set.of(approved) == expected and approved.size == expected.size
    expect gained.all(each => {
      each.approved or texts_in("{who.folder}/{each.language}.json").get(key) == each.text
    })

    for each in expected { listed.add("shared    {key} ({each.language})") }
  }

  printed = output.lines().filter(line => line.starts_with("shared")).map(line => "{line}")
  expect printed.sorted() == listed.keys().sorted()
}

// Every phrase keeps its translations, and a renamed key also gets its old key's.
fn check_histories(before: Stored, renames: Map<Text, Text>) {
  for key, row in before.phrases {
    expect Peers.stored.phrases[key].translations.first_items(row.translations.size)
      == row.translations
  }

  for key, origin in renames {
    history = Peers.stored.phrases[key].translations
    expect before.phrases[origin].translations.all(each => history.has(each))
  }
}

// Removing a key may be the second half of a rename. So without a question, it mustn't take away a
// translation, even a draft, from a language in which a key with the same English has no approval.
fn check_no_wording_is_untranslated(
  who: Engineer,
  language: Language,
  before: Stored,
  synced: Texts,
  renames: Map<Text, Text>,
) {
  english = who.english()
  for removed, wording in synced {
    if english.has(removed) or renames.values().has(removed) { continue }
    for key, text in english {
      if text != wording or renames.has(key) { continue }
      if good_entries(before, removed)
          .any(each => each.language == language.name and each.english == wording) {
        expect who.lines(language).has(key)
      }

      if latest_good(key, language, wording) is none {
        drafts = drafts_of(removed).filter(draft => draft.starts_with("{wording} {language.name} "))
        expect drafts.all(draft => drafts_of(key).has(draft))
      }
    }
  }
}

// An edit that's taken out because its phrase has other English now is quoted in what's printed.
fn check_outdated_edits_are_listed(
  who: Engineer,
  language: Language,
  memory: Memory,
  renames: Map<Text, Text>,
  output: Str,
) {
  for key, wording in who.english() {
    ours = memory.edits.get(Spot(language, renames.get(key) else key)) else continue
    is_kept = who.lines(language).values().has(ours.text)
    is_outdated = ours.english != wording and not is_recorded(key, language, wording, ours.text)
    if is_outdated and not is_kept and not memory.pulled.values().has(ours.text) {
      expect output.contains("\"{ours.text}\" was for other wording")
    }
  }
}

// The service gets each change that only we made, and keeps each that somebody else made. Returns
// the keys that should be in conflict.
fn Memory.check_english(edit self, english: Texts, before: Stored, insisted: Text?) -> List<Text> {
  var conflicts = List<Text>()
  for key, row in Peers.stored.phrases {
    ours = english.get(key)
    agreed = copy @agreed.get(key)

    // A phrase that has left the app only stands in the way of a rewording.
    is_rewording = ours is not none and agreed is not none
    theirs = if is_rewording { before.phrases[key].english } else { current_english(before, key) }
    is_contested = theirs is not none and theirs != agreed and theirs != ours
    if insisted == key or (ours != agreed and not is_contested) {
      expect current_english(Peers.stored, key) == ours
      if ours is some(wording) { @agreed[key] = wording } else { @agreed.swap_remove(key) }
    } else {
      expect row.english == before.phrases[key].english
      expect current_english(Peers.stored, key) == current_english(before, key)
      if ours != agreed { conflicts.push(key) }
    }
  }

  conflicts
}

// If a sent edit is deleted from under an old key, and the new key has pulled the same text, the
// files are just as if the edit had been moved there. So it stays (README.md, Limits).
fn Memory.restore_moved_edits(
  edit self,
  english: Texts,
  before: Stored,
  language: Language,
  lines: Texts,
  renames: Map<Text, Text>,
) {
  for key, origin in renames {
    wording = english[key]
    text = lines.get(key) else continue
    is_swap = english.has(origin) and english.get(origin) == @synced.get(key)

    // A new edit under the old key is no line of this phrase, if another phrase has that key now.
    is_typed_over = english.has(origin) and @edits.get(Spot(language, origin))?.is_synced == false
    may_have_moved = is_typed_over or not (lines.has(origin) or is_swap)
    if not may_have_moved or @synced.get(origin) != wording { continue }
    is_open = is_open_draft(before, origin, key, wording, text)
    if is_open and @pulled.get(Spot(language, key)) == text {
      @edits[Spot(language, key)] = Edit { key: origin, english: wording, text, is_synced: true }
    }
  }
}

// Whether the text is an open draft, for the old key before the sync and for the new key after it.
fn is_open_draft(before: Stored, origin: Str, key: Str, english: Str, text: Str) -> Bool {
  [before.phrases[origin], Peers.stored.phrases[key]].all(
    row => ends_in_draft(row.translations, english, text)
  )
}

// Whether the text's latest entry for this English is a draft.
fn ends_in_draft(history: [Entry], english: Str, text: Str) -> Bool {
  entries = history.filter(each => each.english == english and each.text == text)
  entries.max_by(each => (each.revision, not each.approved)) is some(last) and not last.approved
}

// A file has our edits until they're approved or their English goes, and the translators' latest
// for the rest. Returns the lines that should be in conflict.
fn Memory.check_lines(edit self, sync: Sync, language: Language) -> List<Text> {
  was = copy self
  @edits.retain((spot, _) => spot.language != language)
  @pulled.retain((spot, _) => spot.language != language)

  var expected = Texts(), conflicts = List<Text>()
  for key, wording in sync.english {
    spot = Spot(language, key)
    line = Line {
      spot,
      origin: Spot(language, sync.origin_of(key)),
      wording,
      theirs: latest_good(key, language, wording),
    }

    if line.theirs is some(text) {
      expected[key] = text
      @pulled[spot] = text
    }

    reverted = sync.reverted_text(spot)
    ours = reverted else was.lasting_edit(sync, line) else continue
    expect is_waiting(key, language, wording, ours)
    expected[key] = ours
    @edits[spot] = Edit { key, english: wording, text: ours, is_synced: true }

    known = was.pulled_texts(line)
    is_settled = reverted is not none or sync.wanted.insisted == key
    if line.theirs is some(text) and not known.has(text) and not is_settled {
      conflicts.push(spot.label())
      @pulled.swap_remove(spot)
      if known.last() is some(earlier) and earlier != ours { @pulled[spot] = earlier }
    }
  }

  expect sync.who.lines(language) == expected
  conflicts
}

// A phrase's line after a sync. `origin` is where it was before, and `theirs` is the translators'.
data Line { spot: Spot, origin: Spot, wording: Text, theirs: Text? }

fn Memory.pulled_texts(self, line: Line) -> List<Text> {
  [line.spot, line.origin].filter_map(spot => @pulled.get(spot))
}

// Returns the phrase's edit that's still waiting. The one under its new key comes first, unless
// it's left from another phrase.
fn Memory.lasting_edit(self, sync: Sync, line: Line) -> Text? {
  if @has_own_edit_accepted(sync, line) { return none }
  var made = [@edits.get(line.spot), @inherited_edit(line)].filter_map(each => each)
  if @has_left_over_edit(sync, line) { made.reverse() }
  made.first_where(each => {
    each.is_for(line)
      and each.text != line.theirs
      and (not @has_pulled(each, line) or @looks_sent(sync, each.text, line))
      and not sync.withholds(each.text, line)
  })?.text
}

// Whether the new key's edit had only been sent for other English, which the key had until now.
fn Memory.has_left_over_edit(self, sync: Sync, line: Line) -> Bool {
  own = @edits.get(line.spot) else return false
  was = @synced.get(line.spot.key) else return false
  history = sync.before.phrases[line.spot.key].translations
  inherited = sync.before.phrases[line.origin.key].translations
  ends_in_draft(history, was, own.text)
    and not ends_in_draft(history + inherited, line.wording, own.text)
}

// The line that the old key pulled isn't an edit of the phrase that has left it, even if it counts
// as one for the phrase that has that key now.
fn Memory.inherited_edit(self, line: Line) -> Edit? {
  made = try @edits.get(line.origin)
  if @pulled.get(line.origin) == made.text { none } else { made }
}

// A new edit was made after any renames, so it stays with its key.
fn Edit.is_for(self, line: Line) -> Bool {
  (@is_synced or @key == line.spot.key)
    and (@english == line.wording
      or is_recorded(line.spot.key, line.spot.language, line.wording, @text))
}

// An edit that has been approved and pulled is the translators' from then on. But if it's for the
// English that its key had at the last sync, what the other key has pulled makes no difference.
fn Memory.has_pulled(self, made: Edit, line: Line) -> Bool {
  if @synced.get(made.key) == line.wording and made.english == line.wording {
    return @pulled.get(Spot(line.spot.language, made.key)) == made.text
  }

  @pulled_texts(line).has(made.text)
}

// A phrase's only line counts as its edit if it's under the old key, which didn't pull it and has
// an open draft of it. That's so even if a sync that was cut short saved it (README.md, Limits).
fn Memory.looks_sent(self, sync: Sync, text: Str, line: Line) -> Bool {
  lines = sync.lines[line.spot.language]
  lines.get(line.origin.key) == text
    and not lines.has(line.spot.key)
    and @pulled.get(line.origin) != text
    and @synced.get(line.origin.key) == line.wording
    and is_open_draft(sync.before, line.origin.key, line.spot.key, line.wording, text)
}

// Whether the new key's edit has become the translators' line in this sync. The old key's edit
// doesn't then take its place, if the new key has kept its English or is a copy.
fn Memory.has_own_edit_accepted(self, sync: Sync, line: Line) -> Bool {
  own = @edits.get(line.spot) else return false
  has_kept_english = @synced.get(line.spot.key) == line.wording
  is_copy = sync.english.get(line.origin.key) == line.wording
  own.text == line.theirs
    and ((has_kept_english and @pulled.get(line.spot) != own.text)
      or (is_copy and not @pulled_texts(line).has(own.text)))
}

// A reverted text doesn't replace a line under a key that it's copied to.
fn Sync.withholds(self, text: Str, line: Line) -> Bool {
  @reverted_text(line.origin) == text
    and @lines[line.spot.language].get(line.spot.key) is some(own)
    and own != text
}

fn check_version_files(who: Engineer, language: Language) {
  for name, shipped in Peers.stored.versions {
    written = texts_in("{who.folder}/versions/{name}/{language.name}.json")
    expect written.all((key, _) => shipped.has(key))
    for key, wording in shipped {
      expect written.get(key) == latest_good(key, language, wording)
    }
  }
}

// ## What happens

fn change_texts(path: Str, change: fn(edit Texts)) {
  var texts = texts_in(path)
  change(edit texts)
  write_file(path, json.encode(texts))
}

fn swap_keys(edit texts: Texts, first: Str, second: Str) {
  was_first = texts.swap_remove(first)
  if texts.swap_remove(second) is some(text) { texts[first] = text }
  if was_first is some(text) { texts[second] = text }
}

fn write(who: Engineer, key: Key, wording: Wording) {
  change_texts("{who.folder}/en.json", (edit texts) => texts[key.text] = wording.text)
}

fn Story.delete(edit self, who: Engineer, key: Key) {
  change_texts("{who.folder}/en.json", (edit texts) => { texts.swap_remove(key.text) })
  @memories[who].origins.swap_remove(key.text)
}

fn Story.swap(edit self, who: Engineer, first: Key, second: Key) {
  change_texts(
    "{who.folder}/en.json",
    (edit texts) => swap_keys(edit texts, first.text, second.text),
  )
  swap_keys(edit @memories[who].origins, first.text, second.text)
}

// This replaces any phrase that has the new key.
fn Story.rename(edit self, who: Engineer, from: Key, to: Key) {
  if from == to or not who.english().has(from.text) { return }
  @delete(who, to)
  @swap(who, from, to)
}

fn Story.rename_between_syncs(edit self, who: Engineer, from: Key, to: Key, in_every_file: Bool) {
  if not who.english().has(from.text) or who.english().has(to.text) { return }

  @sync(who)
  translated = Language.all.filter(language => who.lines(language).has(from.text))
  @rename(who, from, to)
  if in_every_file {
    for language in Language.all {
      path = "{who.folder}/{language.name}.json"
      change_texts(path, (edit texts) => swap_keys(edit texts, from.text, to.text))
    }
  }

  @sync(who)
  expect translated.all(language => who.lines(language).has(to.text))
}

// The old key goes in one sync, and the new key comes in the next.
fn Story.rename_over_two_syncs(edit self, who: Engineer, from: Key, to: Key) {
  wording = who.english().get(from.text) else return
  @delete(who, from)
  @sync(who)
  change_texts("{who.folder}/en.json", (edit texts) => texts[to.text] = wording)
  @sync(who)
}

// The engineer says that a key which has left the app was an earlier name of one that's in it.
fn Story.state_earlier_rename(edit self, who: Engineer, from: Key, to: Key) {
  @sync(who)
  english = who.english()
  if english.has(from.text) or not english.has(to.text) { return }
  @sync(who, Options { renames: Map.of_pairs([("{to.text}", "{from.text}")]) })
}

// What a sync had done, and had meant to write, when it was cut short.
data FirstRun {
  english: Texts,
  renames: Map<Text, Text>,
  stored: Stored,
  lines: Map<Language, Texts>,
  saved: List<Language>,  // the files that it did write
}

// The service takes a sync's changes, but only some of the language files are saved, and
// synced.json isn't. Then the sync is run again.
fn Story.sync_cut_short(
  edit self,
  who: Engineer,
  files_saved: FilesSaved,
  wanted: Options = Options {},
) {
  unsaved = Language.all.last_items(3 - files_saved)
  paths = (unsaved.map(each => "{each.name}") + ["synced"]).map(name => "{who.folder}/{name}.json")
  originals = paths.map(path => read_file(path) else "\{}")
  was = copy @memories[who]
  @sync(who, wanted)
  first = FirstRun {
    english: who.english(),
    renames: @last_renames,
    stored: Peers.stored,
    lines: Map.of(Language.all, language => (language, who.lines(language))),
    saved: Language.all.first_items(files_saved),
  }

  for at, path in paths { write_file(path, originals[at]) }
  @memories[who] = was.after(first)
  @sync(who, wanted)
  for key, _ in first.english { first.check_rerun(who, key) }
}

// With the old synced.json, nothing tells a line that was just saved from an edit.
fn Memory.after(self, first: FirstRun) -> Memory {
  var edits = @edits.filter((spot, _) => not first.saved.has(spot.language))
  for language in first.saved {
    for key, text in first.lines[language] {
      english = first.english[key]
      origin = if @synced.get(key) == english { key } else { first.renames.get(key) else key }
      edits[Spot(language, key)] = Edit { key: origin, english, text, is_synced: true }
    }
  }

  Memory { ..self, edits }
}

// The second run gives the same lines as the first. It changes nothing on the service, except that
// a renamed key gets the drafts that the first sent for its old key.
fn FirstRun.check_rerun(self, who: Engineer, key: Str) {
  lines = Language.all.map(language => (@lines[language].get(key), who.lines(language).get(key)))
  if @may_gain(key) {
    expect lines.all(((first, second)) => first is none or second is not none)
    return
  }

  var row = copy @stored.phrases[key]
  source = @stored.phrases[@renames.get(key) else key].translations
  row.translations += source.filter(each => not each.approved and not row.translations.has(each))
  expect Peers.stored.phrases[key] == row
  expect lines.all(((first, second)) => second == first)
}

// Whether the second run may give the key more than the first did (README.md, Limits). It still
// mustn't lose a line.
fn FirstRun.may_gain(self, key: Str) -> Bool {
  @has_moved_along(key) or @has_lookalike_under_old_key(key) or @is_passed_an_approval(key)
}

// If a key's old name has gone to another renamed phrase, it also gets that phrase's translations.
fn FirstRun.has_moved_along(self, key: Str) -> Bool {
  @renames.get(key) is some(origin) and @renames.has(origin)
}

// A line that was saved for the old name's new phrase looks like an edit of the renamed one, if the
// service has its text for both.
fn FirstRun.has_lookalike_under_old_key(self, key: Str) -> Bool {
  origin = @renames.get(key) else return false
  @english.get(origin) != @english[key] and @saved.any(language => {
    @lines[language].get(origin) is some(text) and is_recorded(key, language, @english[key], text)
  })
}

// Whether an old key has an approval that its new key lacks, which copying would bring to this key.
fn FirstRun.is_passed_an_approval(self, key: Str) -> Bool {
  @renames.any((heir, origin) => @stored.phrases[origin].translations.any(each => {
    each.approved
      and not @stored.phrases[heir].translations.has(each)
      and reach(links_in(@stored), heir, each.english).has(key)
  }))
}

// Syncs with the service as it was some events ago, and then undoes that. The sync either stops, or
// leaves the service with the text of every line that the language files had.
fn Story.sync_with_backup(self, who: Engineer, age: BackupAge) {
  paths = ["ha", "ig", "yo", "synced"].map(name => "{who.folder}/{name}.json")
  originals = paths.map(path => read_file(path) else "\{}")
  texts = Language.all.flat_map(language => who.lines(language).values())
  present = copy Peers.stored

  Peers.restore(@backups[@backups.size - 1 - age])
  if run_command("sync --folder {who.folder} --unrelated").exit_code >= 2 {
    expect paths.map(path => read_file(path) else "\{}") == originals
  } else {
    kept = Peers.stored.phrases.values().flat_map(row => row.translations.map(each => each.text))
    expect texts.all(text => kept.has(text))
  }

  Peers.restore(present)
  for at, path in paths { write_file(path, originals[at]) }
}

// Returns the new line, unless there's no such key.
fn Story.write_edit(edit self, who: Engineer, key: Key, language: Language, number: Int) -> Text? {
  wording = try who.english().get(key.text)
  text = "{wording} {language.name} edit {number}"
  change_texts("{who.folder}/{language.name}.json", (edit texts) => texts[key.text] = text)
  @memories[who].edits[Spot(language, key.text)] = Edit { key: key.text, english: wording, text }
  text
}

fn Story.edit_line(edit self, who: Engineer, key: Key, language: Language, number: Int) {
  text = @write_edit(who, key, language, number) else return
  @sync(who)
  expect who.lines(language).get(key.text) == text and drafts_of(key.text).has(text)
}

// The engineer says that a line is right for new English, in the sync that rewords it or a later
// one. Whoever wrote it, it's their edit from then on.
fn Story.reword_and_keep(
  edit self,
  who: Engineer,
  key: Key,
  wording: Wording,
  language: Language,
  is_put_back_later: Bool,
) {
  @sync(who)
  text = who.lines(language).get(key.text) else return
  write(who, key, wording)
  if is_put_back_later {
    @sync(who)
    change_texts("{who.folder}/{language.name}.json", (edit texts) => texts[key.text] = text)
  }

  spot = Spot(language, key.text)
  wanted = Options { kept: [spot] }
  if text.contains(`{fee}`) != (wording == :fee) {
    _ = question_of(wanted.text(who))
    return @memories[who].delete_line(who, spot)
  }

  @memories[who].edits[spot] = Edit { key: key.text, english: wording.text, text }
  @memories[who].pulled.retain((other, pulled) => other != spot or pulled != text)
  @sync(who, wanted)
  @sync(who)
  expect who.lines(language).get(key.text) == text
}

// The engineer takes a line back, in a sync that also has whatever else they've changed.
fn Story.revert(edit self, who: Engineer, key: Key, language: Language, files_saved: FilesSaved?) {
  if not who.english().has(key.text) { return }
  wanted = Options { reverted: Spot(language, key.text) }
  if files_saved is some(count) { @sync_cut_short(who, count, wanted) } else { @sync(who, wanted) }
}

fn Memory.delete_line(edit self, who: Engineer, spot: Spot) {
  change_texts("{who.folder}/{spot.language.name}.json", (edit texts) => {
    texts.swap_remove(spot.key)
  })

  @edits.swap_remove(spot)
}

fn Story.copy_other_checkout(edit self, who: Engineer) {
  other = if who == :ada { Engineer.bola } else { Engineer.ada }
  for name in ["en", "ha", "ig", "yo", "synced"] {
    write_file("{who.folder}/{name}.json", read_file("{other.folder}/{name}.json") else "\{}")
  }

  @memories[who] = @memories[other]
}

fn translate(key: Key, language: Language, quality: Quality, number: Int) {
  extra = if quality == :broken { `{extra}` } else { "" }
  text = "{english_on_service(key.text)} {language.name} {quality.name} {number}{extra}"
  Peers.translate(key.text, language.name, text, approved: quality != :draft)
}

fn approve_edit(key: Key, language: Language) {
  start = "{english_on_service(key.text)} {language.name} edit"
  if drafts_of(key.text).last_where(text => text.starts_with(start)) is some(text) {
    Peers.translate(key.text, language.name, text)
  }
}

fn Story.happen(edit self, event: Event, number: Int) {
  @backups.push(Peers.stored)
  match event {
    :write(who, key, wording) => write(who, key, wording)
    :delete(who, key) => @delete(who, key)
    :rename(who, from, to) => @rename(who, from, to)
    :rename_and_reword(who, from, to, wording) => {
      @rename(who, from, to)
      write(who, to, wording)
    }
    :swap(who, first, second) => @swap(who, first, second)
    :rename_between_syncs(who, from, to, in_every_file) =>
      @rename_between_syncs(who, from, to, in_every_file)
    :rename_over_two_syncs(who, from, to) => @rename_over_two_syncs(who, from, to)
    :state_earlier_rename(who, from, to) => @state_earlier_rename(who, from, to)
    :unlink(key) => unlink(key.text)
    :edit_line(who, key, language) => @edit_line(who, key, language, number)
    :edit_and_then_reword(who, key, language, wording) => {
      @sync(who)
      if @write_edit(who, key, language, number) is not none { write(who, key, wording) }
      @sync(who)
    }
    :reword_and_keep(who, key, wording, language, is_put_back_later) =>
      @reword_and_keep(who, key, wording, language, is_put_back_later)
    :revert(who, key, language, is_just_translated, files_saved) => {
      if is_just_translated { translate(key, language, :good, number) }
      @revert(who, key, language, files_saved)
    }
    :delete_line(who, key, language) => @memories[who].delete_line(who, Spot(language, key.text))
    :push(who) => @sync(who)
    :push_cut_short(who, files_saved) => @sync_cut_short(who, files_saved)
    :push_to_backup(who, age) => @sync_with_backup(who, age)
    :insist(who, key) => @sync(who, Options { insisted: key.text })
    :copy_other_checkout(who) => @copy_other_checkout(who)
    :ship(who, release) => if not Peers.stored.versions.has(release.name) {
      _ = run_expecting(0, "support {release.name} {who.folder}/en.json")
    }
    :end_support(release) => if Peers.stored.versions.has(release.name) {
      _ = run_expecting(0, "drop {release.name}")
    }
    :translate(key, language, quality) => translate(key, language, quality, number)
    :approve_edit(key, language) => approve_edit(key, language)
    :reword(key, wording) => Peers.reword(key.text, wording.text)
  }
}

// Both engineers start with a, b and c. Two of those have the same English, and d has been retired.
// An edit in each language is waiting for approval.
const opening: List<Event> = [
  :write(:ada, :b, :ask),
  :write(:ada, :c, :pay),
  :write(:ada, :d, :pay),
  :push(:ada),
  :translate(:a, :ha, :good),
  :translate(:a, :ig, :good),
  :translate(:b, :ha, :good),
  :translate(:b, :yo, :good),
  :translate(:c, :ha, :good),
  :delete(:ada, :d),
  :push(:ada),
  :edit_line(:ada, :a, :ha),
  :edit_line(:ada, :b, :ig),
  :edit_line(:ada, :c, :yo),
  :copy_other_checkout(:bola),
]

fn tell(events: [Event]) {
  with_app(() => {
    set_english([("a", Wording.pay.text)])
    var story = Story { memories: Map.of(Engineer.all, who => (who, Memory {})) }
    for number, event in opening + events { story.happen(event, number) }
    for who in Engineer.all { story.sync(who) }
  })
}

test "keys that move along lose nothing when their sync is cut short" {
  tell([
    :rename(:ada, :c, :d),
    :rename(:ada, :a, :c),
    :push_cut_short(:ada, each(0..=3)),
    :rename_and_reword(:ada, :b, :a, :pay),
    :rename_and_reword(:ada, :d, :b, :ask),
    :push_cut_short(:ada, each(0..=3)),
  ])
}

test "the answer to a question about renames brings no others with it" {
  tell([:rename(:ada, :a, :d), :delete(:ada, :c), :write(:ada, :b, :pay), :push(:ada)])
}

test "a sync that's run again passes on a draft that it sent for an old key" {
  tell([
    :edit_line(:ada, :c, :ha),
    :copy_other_checkout(:bola),
    :delete(:bola, :a),
    :edit_line(:ada, :c, :ha),
    :approve_edit(:c, :ha),
    :write(:bola, :a, :pay),
    :swap(:bola, :a, :c),
    :push_cut_short(:bola, 0),
  ])
}

test "an edit isn't carried over to new English, and a kept line is an edit like any other" {
  tell([
    :edit_and_then_reword(:ada, :c, :ig, each(Wording.all)),
    :reword_and_keep(:ada, :a, :ask, :ig, each(false, true)),
    :push_cut_short(:ada, 1),
    :rename_over_two_syncs(:ada, :b, :d),
  ])
}

test "a kept line is an edit again when its English comes back, though its new key has one too" {
  tell([
    :edit_line(:bola, :c, :ha),
    :copy_other_checkout(:ada),
    :swap(:ada, :d, :c),
    :reword_and_keep(:ada, :a, :ask, :ha, false),
    :rename_and_reword(:ada, :a, :d, :pay),
  ])
}

test "links and sharing come out right when their sync is cut short" {
  tell([
    :rename(:ada, :b, :d),
    :push(:ada),
    :translate(:b, :ig, :good),
    :translate(:d, :ha, :good),
    each(
      Event.rename(:ada, :d, :b),
      :rename(:ada, :d, :a),
      :rename_and_reword(:ada, :d, :b, :fee),
      :rename_and_reword(:ada, :d, :a, :fee),
      :swap(:ada, :d, :a),
    ),
    :push_cut_short(:ada, each(0, 3)),
    :state_earlier_rename(:ada, :d, :a),
    :unlink(:b),
  ])
}

test "a revert comes out right with any rename, and when its sync is cut short" {
  tell([
    :translate(:a, :ha, :good),
    :translate(:c, :ha, :good),
    each(
      Event.push(:ada),
      :rename(:ada, :a, :d),
      :swap(:ada, :a, :b),
      :swap(:ada, :a, :c),
      :rename_and_reword(:ada, :a, :d, :fee),
    ),
    :revert(:ada, each(:a, :b, :d), :ha, false, each(none, 0, 3)),
  ])
}

test "a line that another checkout has kept for other English isn't an edit after a swap" {
  tell([
    :reword_and_keep(:ada, :b, :pay, :yo, false),
    :copy_other_checkout(:ada),
    :swap(:ada, :b, :a),
    each(Event.push(:ada), :push_cut_short(:ada, 0)),
  ])
}

test "a reverted line stays when its key is renamed to one that has pulled that text" {
  tell([
    :rename(:ada, :c, :a),
    :swap(:bola, :a, :d),
    :insist(:ada, :c),
    :revert(:bola, :d, :ig, true, none),
    each(Event.push(:bola), :delete_line(:bola, :d, :ig)),
    :rename(:bola, :d, :c),
  ])
}

test "a kept line follows a swap when its sync is cut short, though the other key pulled its text" {
  tell([
    :rename_over_two_syncs(:bola, :c, :d),
    :reword_and_keep(:bola, :a, :ask, :ig, false),
    :swap(:bola, :a, :d),
    :push(:bola),
    :swap(:bola, :d, :a),
    :push_cut_short(:bola, each(0, 2)),
  ])
}

test "a key can be removed in the sync that shares an approval with it" {
  tell([:rename(:ada, :c, :d), :push(:ada), :translate(:c, :yo, :good), :delete(:ada, :d)])
}

test "a copy keeps its line when its sync is cut short, though its old key pulls another" {
  tell([
    :translate(:d, :ha, :good),
    :write(:bola, :a, :fee),
    :push(:bola),
    :rename_and_reword(:bola, :a, :d, :pay),
    :write(:bola, :a, :pay),
    :push_cut_short(:bola, 1),
  ])
}

test "a swap makes no edits of two lines that another checkout has kept for each other's English" {
  tell([
    :reword_and_keep(:bola, :b, :pay, :ha, false),
    :reword_and_keep(:bola, :c, :ask, :ha, false),
    :swap(:ada, :b, :c),
  ])
}

test "a rerun loses nothing if an old key's new phrase pulls a text that the renamed one had" {
  tell([
    :reword_and_keep(:ada, :a, :ask, :ig, false),
    :delete_line(:ada, :a, :ig),
    :push(:ada),
    :rename(:ada, :a, :d),
    :write(:ada, :a, :pay),
    :push_cut_short(:ada, 2),
  ])
}

test "a rerun takes an old key's saved line for an edit if another checkout has sent it as one" {
  tell([
    :swap(:bola, :a, :b),
    :rename_and_reword(:bola, :c, :d, :pay),
    :copy_other_checkout(:ada),
    :insist(:ada, :a),
    :swap(:ada, :c, :d),
    :write(:ada, :d, :ask),
    :copy_other_checkout(:bola),
    :insist(:bola, :d),
    :swap(:ada, :b, :c),
    :swap(:bola, :b, :d),
    :swap(:bola, :c, :d),
    :reword_and_keep(:ada, :c, :ask, :ig, false),
    :push_cut_short(:bola, 2),
  ])
}

test "a pulled line that's taken for a moved edit isn't also the edit of the phrase that had it" {
  tell([
    :reword_and_keep(:ada, :a, :ask, :ig, false),
    :write(:ada, :a, :pay),
    :translate(:b, :ig, :broken),
    :swap(:bola, :b, :a),
    :state_earlier_rename(:bola, :a, :d),
    :rename_over_two_syncs(:ada, :b, :a),
    :rename_and_reword(:ada, :b, :b, :ask),
    :reword_and_keep(:ada, :b, :pay, :yo, false),
    :rename_and_reword(:ada, :b, :b, :ask),
    :swap(:ada, :b, :a),
  ])
}

test "a renamed phrase's edit comes before one that's left from the phrase that had its key" {
  tell([
    :rename(:bola, :c, :d),
    :reword_and_keep(:bola, :d, :ask, :ha, false),
    :revert(:bola, :c, :ha, true, none),
    :swap(:bola, :c, :d),
    :reword_and_keep(:bola, :b, :pay, :ha, false),
    :write(:bola, :b, :fee),
    :rename_and_reword(:bola, :c, :c, :pay),
  ])
}

test "a pulled line is taken for a moved edit though the old key has another phrase's new edit" {
  tell([
    :reword_and_keep(:bola, :b, :pay, :yo, false),
    :rename(:bola, :b, :a),
    :push(:bola),
    :swap(:ada, :b, :a),
    :edit_line(:ada, :a, :yo),
  ])
}

test "the rules hold whatever two engineers and the translators do" (events: List<Event>) {
  set_time_limit(120s)
  tell(events)
}
