// The engineers' folder of phrases, which they keep in version control.
import io
import json
import ./catalog { Language, Texts, VersionName }
import ./failure { Failure }
import ./language_file { LanguageFile }
import ./placeholders
import ./sync { Checkout, Plan, Synced }

pub fn read(folder: Path) -> Checkout {
  Checkout {
    english: read_english("{folder}/en.json"),
    synced: read_synced("{folder}/synced.json"),
  }
}

pub fn read_english(file: Path) -> Texts {
  bytes = io.read(file) catch e { fail Failure.bad_input("{e}") }
  english = json.decode_strict<Texts>(bytes) catch e { fail Failure.bad_input("{file}: {e}") }
  for key, wording in english {
    if not placeholders.are_well_formed(wording) {
      fail Failure.bad_input("{file}: {key} has a brace that isn't part of a \{placeholder}")
    }
  }

  english
}

fn read_synced(file: Path) -> Synced {
  bytes = io.read(file) catch e {
    if e.reason is :missing { return Synced {} }
    fail Failure.bad_input("{e}")
  }

  json.decode_saved<Synced>(bytes) catch e { fail Failure.bad_input("{file}: {e}") }
}

pub fn write(folder: Path, plan: Plan) {
  for file in plan.files { save_language_file(folder, file) }
  write_versions("{folder}/versions", plan.version_files)

  // This comes last, so that a run that's cut short is planned again from the same base.
  io.save("{folder}/synced.json", as_file(Synced { english: sorted(plan.synced.english) }))
}

fn write_versions(folder: Path, versions: Map<VersionName, List<LanguageFile>>) {
  // Removing comes first, since on some disks 1.0-rc and 1.0-RC are the same folder.
  entries = io.list(folder) catch io.Error { reason: :missing, .. } { [] }
  for entry in entries {
    if entry.stat.kind != :folder or versions.any((name, _) => name == entry.name) { continue }
    for language in Language.all { io.remove("{folder}/{entry.name}/{language.name}.json") }
    _ = io.remove_folder_if_empty("{folder}/{entry.name}")
  }

  for name, files in versions {
    io.make_folders("{folder}/{name}")
    for file in files { save_language_file("{folder}/{name}", file) }
  }
}

fn save_language_file(folder: Path, file: LanguageFile) {
  io.save("{folder}/{file.language.name}.json", as_file(sorted(file.lines)))
}

// Sorted keys, each on a line of its own, keep diffs and merges small.
fn sorted<V: Copy>(map: Map<Text, V>) -> Map<Text, V> {
  Map.of(map.keys().sorted(), key => (key, map[key]))
}

fn as_file<T: json.Json>(value: T) -> Text { json.pretty(json.encode(value)) + "\n" }
