// Works out the earlier translation that --revert takes each of its lines back to.
import ./catalog { Catalog, Language, Texts }
import ./failure { Failure }
import ./language_file { LanguageFile }
import ./named_lines { NamedLines }

// The text for each line that --revert names.
pub type Reverts = Map<Language, Texts>

spec fn has_only_ways_back(
  lines: Texts,
  catalog: Catalog,
  language: Language,
  english: Texts,
  keys: Set<Text>,
) -> Bool {
  every key, text in lines {
    keys.has(key)
      and english.get(key) is some(wording)
      and catalog.goes_back_to(key, language, wording, text)
      and catalog.has_approved_for_english(key, language, wording, text)
  }
}

// Whether just the named lines are here, each with the text that it goes back to.
pub spec fn are_found(
  reverts: Reverts,
  catalog: Catalog,
  english: Texts,
  named: NamedLines,
) -> Bool {
  (every language, _ in reverts { named.has(language) }) and every language, keys in named {
    reverts.get(language) is some(lines)
      and has_only_ways_back(lines, catalog, language, english, keys)
      and every key in keys { lines.has(key) }
  }
}

// Whether --revert names the key in this file, and this is the text that it goes back to.
pub spec fn is_way_back(
  named: NamedLines,
  catalog: Catalog,
  file: LanguageFile,
  key: Str,
  text: Str,
) -> Bool {
  named.get(file.language) is some(keys)
    and keys.has(key)
    and file.english.get(key) is some(wording)
    and catalog.goes_back_to(key, file.language, wording, text)
    and catalog.has_approved_for_english(key, file.language, wording, text)
}

// Whether the file has the earlier text for each key that --revert names.
pub spec fn are_made(named: NamedLines, catalog: Catalog, file: LanguageFile) -> Bool {
  if named.get(file.language) is some(keys) {
    every key in keys {
      file.lines.get(key) is some(text) and is_way_back(named, catalog, file, key, text)
    }
  } else {
    true
  }
}

// Stops the sync if any line has nothing to go back to. Each key has to be in `english`.
pub fn find(catalog: Catalog, english: Texts, named: NamedLines) -> Reverts {
  claim if succeeds { are_found(result, catalog, english, named) }

  var reverts = Reverts(), stuck = List<Text>()
  for language, keys in named {
    invariant every done, _ in reverts { named.has(done) }
    invariant every done, wanted in named {
      _rest.has(done)
        or (reverts.get(done) is some(found)
          and has_only_ways_back(found, catalog, done, english, wanted)
          and (not stuck.is_empty() or every key in wanted { found.has(key) }))
    }

    spec was_stuck = not stuck.is_empty()
    var lines = Texts()
    for key in keys {
      invariant has_only_ways_back(lines, catalog, language, english, keys)
      invariant if stuck.is_empty() {
        not was_stuck and every done in keys { _rest.has(done) or lines.has(done) }
      }

      match catalog.superseded(key, language, english[key]) {
        some(text) => lines[key] = text
        none => stuck.push("{key} ({language.name})")
      }
    }

    reverts[language] = lines
  }

  if stuck.is_empty() { return reverts }
  fail Failure.bad_input(
    "--revert: there's no earlier approved translation to go back to for [{stuck.join(", ")}]"
  )
}
