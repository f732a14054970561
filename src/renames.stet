// Tells a renamed key from a new or reworded one, and takes its translations along.
import ./catalog { Catalog, Language, Texts, Translation }
import ./failure { Failure }

// The old key for each new key.
pub type Renames = Map<Text, Text>

// Keys that may have been renamed, though the English doesn't show how.
pub data Doubt { old_keys: List<Text>, new_keys: List<Text> }

// Reads the values of --rename, which are each OLD=NEW.
pub fn parse(pairs: [Text]) -> Renames {
  var renames = Renames()
  for pair in pairs {
    (from, some(to)) =
      pair.cut('=') else fail Failure.bad_input("--rename {pair}: expected OLD=NEW")
    if renames.has(to) {
      fail Failure.bad_input("--rename {pair}: {to} already has an old key")
    }

    renames[to] = from
  }

  renames
}

// Adds the evident renames to the stated ones. A rename is evident when a key has taken on the
// exact wording that just one other key has given up, so keys may also swap or shift along.
pub fn detect(previous: Texts, english: Texts, stated: Renames) -> Renames {
  claim every key, old_key in stated { result.get(key) == old_key }
  claim every key, _ in result { stated.has(key) or english.has(key) }

  // A plain rename is always noticed.
  claim every key, wording in english {
    every old_key, _ in previous {
      is_new = not previous.has(key) and not stated.has(key)
      if is_new and is_sole_source(previous, english, stated, old_key, wording) {
        result.get(key) == old_key
      }
    }
  }

  given_up = given_up_wordings(previous, english, stated)
  var renames = copy stated
  for key, wording in english {
    if stated.has(key) or previous.get(key) == wording { continue }
    if given_up.get(wording) is some([only]) { renames[key] = only }
  }

  renames
}

// Whether this key has left en.json, no rename accounts for it, and no other key had its wording.
spec fn is_sole_source(
  previous: Texts,
  english: Texts,
  renames: Renames,
  key: Str,
  wording: Str,
) -> Bool {
  previous.get(key) == wording
    and not english.has(key)
    and not renames.values().has(key)
    and every other, text in previous { other == key or text != wording }
}

// Returns the keys that no longer have each wording, apart from those that `renames` accounts for.
fn given_up_wordings(previous: Texts, english: Texts, renames: Renames) -> Map<Text, List<Text>> {
  claim every key, wording in previous {
    if is_sole_source(previous, english, renames, key, wording) {
      result.get(wording) is some([only]) and only == key
    }
  }

  old_keys = Set.of(renames.values())
  var given_up = Map<Text, List<Text>>()
  for key, wording in previous {
    invariant every source, text in previous {
      if is_sole_source(previous, english, renames, source, text) {
        if _rest.has(source) {
          not given_up.has(text)
        } else {
          given_up.get(text) is some([only]) and only == source
        }
      }
    }

    if english.get(key) != wording and not old_keys.has(key) {
      given_up.get_or_insert(wording, []).push(key)
    }
  }

  given_up
}

// Looks for what could be a rename that `renames` lacks: a key that was renamed and reworded at
// once, one of several with the same wording, or one whose new key was added in an earlier sync.
// A wrong guess would lose a translation or misplace one, so the engineers have to say.
pub fn find_doubt(catalog: Catalog, previous: Texts, english: Texts, renames: Renames) -> Doubt? {
  given_up = given_up_wordings(previous, english, renames)
  moved = Set.of(renames.values())
  gone = previous.keys().filter(key => not english.has(key) and not moved.has(key))

  var old_keys = Set.of(gone), new_keys = List<Text>()
  for key, wording in english {
    if renames.has(key) { continue }
    sources = given_up.get(wording) else []
    has_arrived = previous.get(key) != wording
    if sources.any(
      from => has_arrived or (not english.has(from) and has_more(catalog, from, key, wording))
    ) {
      old_keys.extend(sources)
      new_keys.push(key)
    } else if not gone.is_empty() and (not previous.has(key) or moved.has(key)) {
      new_keys.push(key)
    }
  }

  if new_keys.is_empty() { none } else { Doubt { old_keys: old_keys.keys(), new_keys } }
}

// Whether one key has this wording in a language that the other key lacks.
fn has_more(catalog: Catalog, key: Str, other: Str, wording: Str) -> Bool {
  Language.all.any(language => {
    catalog.accepted(key, language, wording) is not none
      and catalog.accepted(other, language, wording) is none
  })
}

pub fn Doubt.question(self) -> Text {
  "was any of [{@old_keys.join(", ")}] renamed to any of [{@new_keys.join(", ")}]? "
    + "Pass --rename OLD=NEW for each that was, and --unrelated if any are left"
}

// Gives each new key its old key's whole history. The old key keeps it too, for the versions of the
// app that still use it. Doing this twice repeats no translation, so a sync can be run again. But
// if an old key is also a new one, what it got the first time is passed on (NOTES.md, question 6).
pub fn carry_translations(edit catalog: Catalog, renames: Renames) {
  claim catalog.keeps_translations_of(old catalog)
  claim every key, old_key in renames {
    if (old catalog).phrases.has(key) { catalog.has_history_of(key, old catalog, old_key) }
  }

  before = copy catalog.phrases  // When keys swap, each has to get what the other had before.
  for key, edit phrase in catalog.phrases {
    invariant every done, _ in before {
      if not _rest.has(done) and renames.get(done) is some(from) {
        catalog.has_history_of(done, old catalog, from)
      }
    }

    if renames.get(key) is some(old_key) and before.get(old_key) is some(source) {
      phrase.translations = combined(phrase.translations, source.translations)
    }
  }
}

fn combined(own: [Translation], inherited: [Translation]) -> List<Translation> {
  claim every each in own { result.has(each) }
  claim every each in inherited { result.has(each) }

  own + inherited.filter(each => not own.has(each))
}
