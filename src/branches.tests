// Two branches of one folder, which each sync with the real main, and are then merged.
import json { Json }
import server/scenarios { Peers, read_file, run_command, write_file }
import ./catalog { Texts }
import ./fake_service { FakeService }
import ./samples { aika, send, send_stop }
import ./scenes/helpers { edited, line, question_of, set_english, set_hausa, sync, with_app }

with scenarios
with Peers = FakeService.new()

data Record is Json {
  english: Texts = Map(),
  conflicts: Map<Text, Text?> = Map(),
  translations: Map<Text, Texts> = Map(),
}

// The files that are committed, apart from the other languages'.
data Commit { english: Texts, hausa: Texts, synced: Record }

fn commit() -> Commit {
  Commit {
    english: json.decode<Texts>(read_file("phrases/en.json") else ""),
    hausa: json.decode<Texts>(read_file("phrases/ha.json") else ""),
    synced: json.decode<Record>(read_file("phrases/synced.json") else ""),
  }
}

fn Commit.check_out(self) {
  write_file("phrases/en.json", json.encode(@english))
  write_file("phrases/ha.json", json.encode(@hausa))
  write_file("phrases/synced.json", json.encode(@synced))
}

// This goes key by key, so it makes every merge that git would, and some that git would refuse.
fn merge_maps<V: Equal + Copy>(
  base: Map<Text, V>,
  ours: Map<Text, V>,
  theirs: Map<Text, V>,
) -> Map<Text, V>? {
  var merged = copy ours
  for key in base.keys() + theirs.keys() {
    if theirs.get(key) == base.get(key) or theirs.get(key) == ours.get(key) { continue }
    if ours.get(key) != base.get(key) { return none }
    if theirs.get(key) is some(value) { merged[key] = value } else { merged.swap_remove(key) }
  }

  merged
}

// Returns none if both branches have changed a line.
fn Commit.merge(self, ours: Commit, theirs: Commit) -> Commit? {
  [pulled, our_pulled, their_pulled] =
    [self, ours, theirs].map(each => each.synced.translations["ha"]) else panic("there are three")
  Commit {
    english: try merge_maps(@english, ours.english, theirs.english),
    hausa: try merge_maps(@hausa, ours.hausa, theirs.hausa),
    synced: Record {
      english: try merge_maps(@synced.english, ours.synced.english, theirs.synced.english),
      conflicts: try merge_maps(@synced.conflicts, ours.synced.conflicts, theirs.synced.conflicts),
      translations: Map.of_pairs([("ha", try merge_maps(pulled, our_pulled, their_pulled))]),
    },
  }
}

// `k` has been synced, and has no Hausa. Each change is made and synced on a branch of its own, in
// this order, and the story goes on from their merge.
fn with_merge_of(first: fn(), second: fn(), story: fn()) {
  with_app(() => {
    set_english([("k", send)])
    _ = sync()
    base = commit()
    first()
    _ = sync()
    ours = commit()
    base.check_out()
    second()
    _ = sync()
    (base.merge(ours, commit()) else panic("the merge is clean")).check_out()
    story()
  })
}

fn rename_or_edit(is_rename: Bool) {
  if is_rename { set_english([("n", send)]) } else { set_hausa([("k", aika)]) }
}

test "an edit that's merged with a rename of its key stops the sync, until it's under the new key" {
  is_renamed_first = each(true, false)
  with_merge_of(
    () => rename_or_edit(is_renamed_first),
    () => rename_or_edit(not is_renamed_first),
    () => {
      options = each("", "--dry-run", "--unrelated", "--ours k", "--keep ha:n")
      expect question_of(options).contains("ha.json has edits for [k]")

      match each("move", "copy", "state") {
        "move" => set_hausa([("n", aika)])
        "copy" => set_hausa([("k", aika), ("n", aika)])
        else => _ = sync("--rename k=n")
      }

      expect sync() == [edited("n")] and commit().hausa == Map.of_pairs([("n", aika)])
    },
  )
}

test "a line that's been approved follows a rename that it's merged with" {
  is_an_edit = each(false, true)
  with_merge_of(
    () => set_english([("n", send)]),
    () => {
      if is_an_edit { set_hausa([("k", aika)]) } else { Peers.translate("k", "ha", aika) }
    },
    () => {
      if is_an_edit { Peers.translate("k", "ha", aika) }
      _ = sync()
      expect line("ha", "n") == aika and line("ha", "k") is none
    },
  )
}

test "an edit that's merged with the removal of its key stops the sync" {
  with_merge_of(
    () => set_hausa([("k", aika)]),
    () => set_english([]),
    () => {
      expect question_of().contains("ha.json has edits for [k]")
      set_hausa([])
      expect sync().is_empty()
    },
  )
}

test "a pulled line that's merged with a rewording isn't taken for a backup's loss" {
  with_merge_of(
    () => Peers.translate("k", "ha", aika),
    () => set_english([("k", send_stop)]),
    () => {
      expect line("ha", "k") == aika
      expect sync() == ["stale     k (ha): only other wording has been translated"]
      expect line("ha", "k") is none
    },
  )
}

// ## Generated branches

type Key = k | m | n

type Step =
  | write(Key, is_reworded: Bool)
  | rename(from: Key, to: Key)
  | remove(Key)
  | edit_line(Key)
  | translate(Key)

type Steps = List<(Bool, Step)> where it.size <= 8

fn take_step(step: Step, number: Int) {
  var files = commit()
  match step {
    :write(key, is_reworded) => files.english[key.name] = if is_reworded { "Sent" } else { "Done" }
    :rename(from, to) => if files.english.swap_remove(from.name) is some(wording) {
      files.english[to.name] = wording
    }
    :remove(key) => { files.english.swap_remove(key.name) }
    :edit_line(key) => if files.english.has(key.name) { files.hausa[key.name] = "edit {number}." }
    :translate(key) => if Peers.stored.phrases.has(key.name) {
      Peers.translate(key.name, "ha", "approved {number}")
    }
  }

  files.check_out()
}

// Each step is synced on one of two branches, unless that sync stops. Then the branches are merged.
fn check_merge_after(steps: [(Bool, Step)]) {
  with_app(() => {
    set_english([("k", "Done"), ("m", "Done")])
    _ = sync()
    base = commit()
    var branches = [copy base, copy base]
    for number, (is_ours, step) in steps {
      edit branch = branches[if is_ours { 0 } else { 1 }]
      branch.check_out()
      take_step(step, number)
      if run_command("sync --unrelated").exit_code < 2 { branch = commit() }
    }

    merged = base.merge(branches[0], branches[1]) else return
    merged.check_out()
    ran = run_command("sync --unrelated")
    made = merged.hausa.filter((_, text) => text.starts_with("edit"))

    // Each edit stays, or the engineers are told. Nothing but an edit or twins stops the sync.
    if ran.exit_code < 2 {
      expect made.all((key, text) => {
        commit().hausa.get(key) == text
          or ran.stdout.contains(text)
          or ran.stdout.contains("removed   {key}")
      })
    } else if not ran.stderr.contains("the linked keys") {
      strays = made.keys().filter(key => not merged.english.has(key))
      expect ran.exit_code == 2 and commit() == merged and not strays.is_empty()
      expect ran.stderr.contains("has edits for [{strays.join(", ")}]")
    }
  })
}

test "no edit is lost when it's merged with any one step, in either order" {
  step = each(Step.rename(:k, :n), :rename(:k, :m), :remove(:k), :write(:k, true), :translate(:k))
  check_merge_after(
    each([(true, Step.edit_line(:k)), (false, step)], [(false, step), (true, :edit_line(:k))])
  )
}

test "branches that merge cleanly still sync, and lose no edit without a word" (steps: Steps) {
  set_time_limit(120s)
  check_merge_after(steps)
}
