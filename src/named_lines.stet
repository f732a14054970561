// The lines that --keep and --revert name.
import ./catalog { Language, Texts }
import ./failure { Failure }

// The keys that an option names in each language.
pub type NamedLines = Map<Language, Set<Text>>

// Reads the values of --keep or --revert, which are each LANGUAGES:KEY.
pub fn parse(option: Str, values: [Text], english: Texts) -> NamedLines {
  var named = NamedLines()
  for value in values {
    (names, some(key)) =
      value.cut(':') else fail Failure.bad_input("{option} {value}: expected LANGUAGES:KEY")
    if not english.has(key) {
      fail Failure.bad_input("{option} {value}: en.json doesn't have that key")
    }

    for name in names.split(',') {
      language = Language.from_name(name)
        else fail Failure.bad_input("{option} {value}: each language has to be ha, ig or yo")
      named.get_or_insert(language, Set()).add(key)
    }
  }

  named
}

pub fn check_for_overlap(kept: NamedLines, reverted: NamedLines) {
  claim succeeds == every language, keys in reverted {
    every key in keys { not (kept.get(language) is some(others) and others.has(key)) }
  }

  for language, keys in reverted {
    for key in keys {
      if kept.get(language) is some(others) and others.has(key) {
        fail Failure.bad_input("--keep and --revert both name {key} ({language.name})")
      }
    }
  }
}
