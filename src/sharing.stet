// Links a renamed phrase's keys, and shares their translations, so that it's only translated once.
import ./catalog { Catalog, Language, Texts }
import ./failure { Failure }
import ./renames { Renames }
import ./report { Finding, Spot }

// Two keys that en.json has with the same English may be a noun and a verb. So this stops a sync if
// they're in one link for that English.
pub fn check_for_twins(catalog: Catalog, english: Texts) {
  var twins = List<Text>()
  for link in catalog.links.list() {
    in_use = link.keys.filter(key => english.get(key) == link.english)
    if in_use.size > 1 { twins.push("[{in_use.join(", ")}]") }
  }

  if twins.is_empty() { return }
  fail Failure.bad_input(
    "en.json has the same English for the linked keys {twins.join(" and ")}. "
      + "Keep one key for a phrase, or run unlink KEY if they're different phrases"
  )
}

// Links the two keys of each rename that keeps its English, unless that would make twins.
// `previous` is the English of the last sync.
pub fn link_renames(edit catalog: Catalog, previous: Texts, english: Texts, renamed: Renames) {
  plain = renamed.filter((key, old_key) => keeps_english(catalog, previous, english, key, old_key))

  // How many renames would link each key, for each English.
  var takers = Map<(Text, Text), Int>()
  for key, old_key in plain {
    wording = english[key]
    for source in catalog.links.keys_with(old_key, wording) { takers.increment((source, wording)) }
  }

  // Each new key is in en.json. So there would be twins if the old key's link had a key that is
  // too, or were joined to two new keys.
  linking = plain.filter((key, old_key) => {
    wording = english[key]
    takers[(old_key, wording)] == 1
      and catalog.links.keys_with(old_key, wording).all(source => english.get(source) != wording)
  })

  for key, old_key in linking { catalog.links.join(english[key], [old_key, key]) }
}

// Whether the old key stood for the English that the new key has. A rename may be stated long after
// it was made, when only the service or a version still has the old key with that English.
fn keeps_english(
  catalog: Catalog,
  previous: Texts,
  english: Texts,
  key: Str,
  old_key: Str,
) -> Bool {
  wording = english[key]
  if previous.get(old_key) is some(was) {
    if was == wording { return true }
    if english.get(old_key) != was and previous.get(key) != wording { return false }
  }

  catalog.phrases[old_key].english == wording
    or catalog.versions.any((_, shipped) => shipped.get(old_key) == wording)
}

// Gives each key of a link what the translators have approved under the others. A translation keeps
// its revision, so that sharing doesn't make it count as later.
pub fn share(edit catalog: Catalog, edit findings: List<Finding>) {
  gains = Map.of(catalog.phrases.keys(), key => (key, catalog.unshared(key)))
  for key, edit phrase in catalog.phrases {
    gained = gains[key]
    for language in Language.all {
      if gained.any(each => each.language == language.name) {
        findings.push(:shared(Spot { language, key }))
      }
    }

    phrase.translations += gained
  }
}
