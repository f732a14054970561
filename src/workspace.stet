// The engineers' folder of phrases, which they keep in version control.
import io
import json
import ./catalog { Texts }
import ./failure { Failure }
import ./language_file { LanguageFile }
import ./placeholders

pub fn read_english(file: Path) -> Texts {
  bytes = io.read(file) catch e { fail Failure.bad_input("{e}") }
  english = json.decode_strict<Texts>(bytes) catch e { fail Failure.bad_input("{file}: {e}") }
  for key, wording in english {
    if not placeholders.are_well_formed(wording) {
      fail Failure.bad_input("{file}: {key} has a brace that isn't part of a \{placeholder}")
    }
  }

  english
}

pub fn write_language_file(folder: Path, file: LanguageFile) {
  io.save("{folder}/{file.language.name}.json", as_file(sorted(file.lines))) catch e {
    fail Failure.write_failed("{e}")
  }
}

// Sorted keys, each on a line of its own, keep diffs and merges small.
fn sorted<V: Copy>(map: Map<Text, V>) -> Map<Text, V> {
  Map.of(map.keys().sorted(), key => (key, map[key]))
}

fn as_file<T: json.Json>(value: T) -> Text { json.pretty(json.encode(value)) + "\n" }
