// The engineers' folder of phrases, which they keep in version control.
import file_changes { Snapshot }
import io
import json
import ./catalog { Language, Texts, VersionName }
import ./failure { Failure }
import ./language_file { LanguageFile }
import ./placeholders
import ./sync { Checkout, Plan, Synced }

// `snapshots` has the language files as they were read, to notice an edit that's made during a
// sync.
pub type Workspace { pub readonly checkout: Checkout, snapshots: Map<Language, Snapshot> }

pub fn read(folder: Path) -> Workspace {
  english = read_english("{folder}/en.json")
  var lines = Map<Language, Texts>(), snapshots = Map<Language, Snapshot>()
  for language in Language.all {
    file: Path = "{folder}/{language.name}.json"
    snapshot = file_changes.snapshot(file) catch e { fail Failure.bad_input("{e}") }
    if snapshot.bytes is some(bytes) { lines[language] = parse_texts(file, bytes) }
    snapshots[language] = snapshot
  }

  Workspace {
    checkout: Checkout { english, lines, synced: read_synced("{folder}/synced.json") },
    snapshots,
  }
}

fn parse_texts(file: Path, bytes: [u8]) -> Texts {
  json.decode_strict<Texts>(bytes) catch e {
    fail Failure.bad_input("{file}: {first_bad_key(bytes) else describe(e)}")
  }
}

// Says which key is the first to be repeated, or to have a value that isn't a string. A json.Error
// won't do for this, since it cuts a long key short.
fn first_bad_key(bytes: [u8]) -> Text? {
  options = json.Options { allow_duplicates: true, keep_deeper_raw: true }
  document = json.parse_with(bytes, options) catch _ { return none }
  var seen = Set<Text>()
  for member in try document.root().as_object() {
    if not seen.add(member.name) { return "{member.name} appears twice" }
    if member.value.as_text() is none { return "{member.name} must be a string" }
  }

  none
}

// The error's own text has * in place of each key.
fn describe(e: json.Error) -> Text {
  if e.path.is_empty() { "{e.reason}" } else { "{e.path} {e.reason}" }
}

pub fn read_english(file: Path) -> Texts {
  bytes = io.read(file) catch e { fail Failure.bad_input("{e}") }
  english = parse_texts(file, bytes)
  for key, wording in english {
    if not placeholders.are_well_formed(wording) {
      fail Failure.bad_input("{file}: {key} has a brace that isn't part of a \{placeholder}")
    }
  }

  english
}

fn read_synced(file: Path) -> Synced {
  bytes = io.read(file) catch e {
    if e.reason is :missing { return Synced {} }
    fail Failure.bad_input("{e}")
  }

  json.decode_saved<Synced>(bytes) catch e { fail Failure.bad_input("{file}: {describe(e)}") }
}

pub fn Workspace.write(self, folder: Path, plan: Plan) {
  for file in plan.files {
    path: Path = "{folder}/{file.language.name}.json"
    @snapshots[file.language].replace_if_unchanged(path, as_file(sorted(file.lines)))
  }

  write_versions("{folder}/versions", plan.version_files)

  // This comes last, so that a run that's cut short is planned again from the same record.
  var synced = Synced {
    english: sorted(plan.synced.english),
    conflicts: sorted(plan.synced.conflicts),
  }

  for name, lines in plan.synced.translations { synced.translations[name] = sorted(lines) }
  io.save("{folder}/synced.json", as_file(synced))
}

fn write_versions(folder: Path, versions: Map<VersionName, List<LanguageFile>>) {
  // Removing comes first, since on some disks 1.0-rc and 1.0-RC are the same folder.
  entries = io.list(folder) catch io.Error { reason: :missing, .. } { [] }
  for entry in entries {
    if entry.stat.kind != :folder or versions.any((name, _) => name == entry.name) { continue }
    for language in Language.all { io.remove("{folder}/{entry.name}/{language.name}.json") }
    _ = io.remove_folder_if_empty("{folder}/{entry.name}")
  }

  for name, files in versions {
    io.make_folders("{folder}/{name}")
    for file in files {
      io.save("{folder}/{name}/{file.language.name}.json", as_file(sorted(file.lines)))
    }
  }
}

// Sorted keys, each on a line of its own, keep diffs and merges small.
fn sorted<V: Copy>(map: Map<Text, V>) -> Map<Text, V> {
  Map.of(map.keys().sorted(), key => (key, map[key]))
}

fn as_file<T: json.Json>(value: T) -> Text { json.pretty(json.encode(value)) + "\n" }
