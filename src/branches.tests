// Two branches of one folder, which each sync with the real main, and are then merged.
import json { Json }
import server/scenarios { Peers, read_file, run_command, write_file }
import ./catalog { Texts }
import ./fake_service { FakeService }
import ./main { edited, line, question_of, run_expecting, set_english, set_hausa, with_app }

with scenarios
with Peers = FakeService.new()

const send = `Send {amount}`
const aika = `Aika {amount}`

data Record is Json {
  english: Texts = Map(),
  conflicts: Map<Text, Text?> = Map(),
  translations: Map<Text, Texts> = Map(),
}

// The files that are committed, apart from the other languages'.
data Commit { english: Texts, hausa: Texts, synced: Record }

fn commit() -> Commit {
  Commit {
    english: json.decode<Texts>(read_file("phrases/en.json") else ""),
    hausa: json.decode<Texts>(read_file("phrases/ha.json") else ""),
    synced: json.decode<Record>(read_file("phrases/synced.json") else ""),
  }
}

fn Commit.check_out(self) {
  write_file("phrases/en.json", json.encode(@english))
  write_file("phrases/ha.json", json.encode(@hausa))
  write_file("phrases/synced.json", json.encode(@synced))
}

// This goes key by key, so it makes every merge that git would, and some that git would refuse.
fn merge_maps<V: Equal + Copy>(
  base: Map<Text, V>,
  ours: Map<Text, V>,
  theirs: Map<Text, V>,
) -> Map<Text, V>? {
  var merged = copy ours
  for key in base.keys() + theirs.keys() {
    if theirs.get(key) == base.get(key) or theirs.get(key) == ours.get(key) { continue }
    if ours.get(key) != base.get(key) { return none }
    if theirs.get(key) is some(value) { merged[key] = value } else { merged.swap_remove(key) }
  }

  merged
}

// Returns none if both branches have changed a line.
fn Commit.merge(self, ours: Commit, theirs: Commit) -> Commit? {
  [pulled, our_pulled, their_pulled] =
    [self, ours, theirs].map(each => each.synced.translations["ha"]) else panic("there are three")
  Commit {
    english: try merge_maps(@english, ours.english, theirs.english),
    hausa: try merge_maps(@hausa, ours.hausa, theirs.hausa),
    synced: Record {
      english: try merge_maps(@synced.english, ours.synced.english, theirs.synced.english),
      conflicts: try merge_maps(@synced.conflicts, ours.synced.conflicts, theirs.synced.conflicts),
      translations: Map.of_pairs([("ha", try merge_maps(pulled, our_pulled, their_pulled))]),
    },
  }
}

fn sync(options: Str = "") -> List<Text> { run_expecting(0, "sync {options}") }

// `k` has been synced, and has no Hausa. Each change is made and synced on a branch of its own, in
// this order, and the story goes on from their merge.
fn with_merge_of(first: fn(), second: fn(), story: fn()) {
  with_app(() => {
    set_english([("k", send)])
    _ = sync()
    base = commit()
    first()
    _ = sync()
    ours = commit()
    base.check_out()
    second()
    _ = sync()
    (base.merge(ours, commit()) else panic("the merge is clean")).check_out()
    story()
  })
}

fn rename_or_edit(is_rename: Bool) {
  if is_rename { set_english([("n", send)]) } else { set_hausa([("k", aika)]) }
}

test "an edit that's merged with a rename of its key stops the sync, until it's under the new key" {
  is_renamed_first = each(true, false)
  with_merge_of(
    () => rename_or_edit(is_renamed_first),
    () => rename_or_edit(not is_renamed_first),
    () => {
      options = each("", "--dry-run", "--unrelated", "--ours k", "--keep ha:n")
      expect question_of(options).contains("ha.json has edits for [k]")

      match each("move", "copy", "state") {
        "move" => set_hausa([("n", aika)])
        "copy" => set_hausa([("k", aika), ("n", aika)])
        else => _ = sync("--rename k=n")
      }

      expect sync() == [edited("n")] and commit().hausa == Map.of_pairs([("n", aika)])
    },
  )
}

test "a line that's been approved follows a rename that it's merged with" {
  is_an_edit = each(false, true)
  with_merge_of(
    () => set_english([("n", send)]),
    () => {
      if is_an_edit { set_hausa([("k", aika)]) } else { Peers.translate("k", "ha", aika) }
    },
    () => {
      if is_an_edit { Peers.translate("k", "ha", aika) }
      _ = sync()
      expect line("ha", "n") == aika and line("ha", "k") is none
    },
  )
}

test "an edit that's merged with the removal of its key stops the sync" {
  with_merge_of(
    () => set_hausa([("k", aika)]),
    () => set_english([]),
    () => {
      expect question_of().contains("ha.json has edits for [k]")
      set_hausa([])
      expect sync().is_empty()
    },
  )
}
