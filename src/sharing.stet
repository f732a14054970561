// Links a renamed phrase's keys, and shares their translations, so that it's only translated once.
import ./catalog { Catalog, Language, Texts, Translation }
import ./failure { Failure }
import ./links { Links }
import ./renames { Renames }
import ./report { Finding, Spot }

// Twins are two keys that en.json has with the same English, in one link for that English. They may
// be a noun and a verb, which need different translations.
pub spec fn has_no_twins(links: Links, english: Texts) -> Bool {
  every key, wording in english {
    every other: Text {
      if links.are_linked(key, other, wording) and english.get(other) == wording { other == key }
    }
  }
}

pub fn check_for_twins(links: Links, english: Texts) {
  claim succeeds == has_no_twins(links, english)

  var twins = Set<Text>()
  for key, wording in english {
    invariant twins.is_empty() == every done, text in english {
      _rest.has(done) or every other: Text {
        if links.are_linked(done, other, text) and english.get(other) == text { other == done }
      }
    }

    in_use = links.keys_with(key, wording).filter(other => english.get(other) == wording)
    if in_use.any(other => other != key) { twins.add("[{in_use.keys().sorted().join(", ")}]") }
  }

  if twins.is_empty() { return }
  fail Failure.bad_input(
    "en.json has the same English for the linked keys {twins.keys().join(" and ")}. "
      + "Keep one key for a phrase, or run unlink KEY if they're different phrases"
  )
}

// Links the two keys of each rename that keeps its English, unless that would make twins.
pub fn link_renames(
  edit catalog: Catalog,
  synced_english: Texts,
  english: Texts,
  renamed: Renames,
) {
  claim renames.only_renames_link(catalog.links, (old catalog).links, renamed)
  claim if has_no_twins((old catalog).links, english) { has_no_twins(catalog.links, english) }

  plain =
    renamed.filter((key, old_key) => keeps_english(catalog, synced_english, english, key, old_key))
  contested = contested_keys(catalog.links, english, plain)
  for key, old_key in plain {
    // The new key is in en.json, so no key of the old key's link may be.
    wording = english[key]
    sources = catalog.links.keys_with(old_key, wording)
    if not contested.has((old_key, wording))
        and sources.all(source => english.get(source) != wording) {
      spec before = catalog.links
      catalog.links.join(wording, [old_key, key])
      proof joining_follows_a_rename(
        catalog.links,
        before,
        (old catalog).links,
        renamed,
        key,
        old_key,
        wording,
      )
      proof joining_makes_no_twins(catalog.links, before, english, key, old_key, wording)
    }
  }
}

// Returns each key that two renames would link for the same English, with that English. Neither
// rename has the better claim to it.
fn contested_keys(links: Links, english: Texts, renamed: Renames) -> Set<(Text, Text)> {
  var taken = Set<(Text, Text)>(), contested = Set<(Text, Text)>()
  for key, old_key in renamed {
    wording = english[key]
    for source in links.keys_with(old_key, wording) {
      if not taken.add((source, wording)) { contested.add((source, wording)) }
    }
  }

  contested
}

// Whether the old key stood for the English that the new key has. A rename may be stated long after
// it was made, when only the service or a version still has the old key with that English.
fn keeps_english(
  catalog: Catalog,
  synced_english: Texts,
  english: Texts,
  key: Str,
  old_key: Str,
) -> Bool {
  wording = english[key]
  if synced_english.get(old_key) is some(was) {
    if was == wording { return true }
    if english.get(old_key) != was and synced_english.get(key) != wording { return false }
  }

  catalog.phrases[old_key].english == wording
    or catalog.versions.any((_, shipped) => shipped.get(old_key) == wording)
}

// Gives each key of a link what the translators have approved under the others. A translation keeps
// its revision, so that sharing doesn't make it count as later.
pub fn share(edit catalog: Catalog, edit findings: List<Finding>) {
  claim catalog.keeps_translations_of(old catalog)
  claim only_shares(catalog, old catalog)
  claim is_in_step(catalog) by { sharing_puts_keys_in_step(catalog, old catalog) }
  claim every key, was in (old catalog).phrases {
    catalog.phrases.get(key) is some(now)
      and now.english == was.english
      and now.status == was.status
  }

  before = copy catalog
  for key, edit phrase in catalog.phrases {
    invariant catalog.keeps_translations_of(old catalog)
    invariant every done, now in catalog.phrases {
      (old catalog).phrases.get(done) is some(was)
        and if _rest.has(done) {
          identical(now, was)
        } else {
          every each: Translation {
            now.translations.has(each) == is_due(old catalog, done, each)
          }
        }
    }

    gained = before.unshared(key)
    for language in Language.all {
      if gained.any(each => each.language == language.name) {
        findings.push(:shared(Spot { language, key }))
      }
    }

    phrase.translations += gained
  }
}

// Whether the key has this entry, or it may be shared and the key's link for its English has it.
spec fn is_due(catalog: Catalog, key: Str, entry: Translation) -> Bool {
  catalog.has_entry(key, entry) or (entry.may_be_shared() and catalog.link_has_entry(key, entry))
}

// Whether each key has exactly what it was due.
pub spec fn only_shares(now: Catalog, before: Catalog) -> Bool {
  (every key, _ in before.phrases { now.phrases.has(key) }) and every key, phrase in now.phrases {
    before.phrases.has(key)
      and every each: Translation { phrase.translations.has(each) == is_due(before, key, each) }
  }
}

// Whether a link's keys all have the same accepted translation of its English, or all have none.
pub spec fn is_in_step(catalog: Catalog) -> Bool {
  opaque
  every key: Text, other: Text, language: Language, english: Text {
    if catalog.links.are_linked(key, other, english)
        and catalog.phrases.has(key)
        and catalog.phrases.has(other) {
      catalog.accepted(key, language, english) == catalog.accepted(other, language, english)
    }
  }
}

proof fn sharing_puts_keys_in_step(now: Catalog, before: Catalog) {
  require only_shares(now, before), identical(now.links, before.links)
  claim is_in_step(now)

  prove every key: Text, other: Text, language: Language, english: Text {
    if now.links.are_linked(key, other, english)
        and now.phrases.has(key)
        and now.phrases.has(other) {
      now.accepted(key, language, english) == now.accepted(other, language, english)
    }
  } by {
    if now.links.are_linked(key, other, english)
        and now.phrases.get(key) is some(own)
        and now.phrases.get(other) is some(theirs) {
      prove every each: Translation {
        if each.may_be_shared() and each.english == english {
          own.translations.has(each) == theirs.translations.has(each)
        }
      }

      catalog.same_approvals_give_the_same_line(own, theirs, language, english)
    }
  }
}

pub proof fn drafts_leave_keys_in_step(now: Catalog, before: Catalog) {
  require is_in_step(before), now.only_adds_drafts_to(before), identical(now.links, before.links)
  claim is_in_step(now)

  prove every key: Text, language: Language, english: Text {
    now.accepted(key, language, english) == before.accepted(key, language, english)
  } by {
    catalog.drafts_change_nothing_accepted(now, before, key, language, english)
  }
}

// Whether the two keys' links for this English have become one, and nothing else has changed.
spec fn has_joined(now: Links, before: Links, key: Str, old_key: Str, wording: Str) -> Bool {
  every first: Text, second: Text, text: Text {
    now.are_linked(first, second, text)
      == (before.are_linked(first, second, text)
        or (text == wording
          and (before.are_linked(key, first, text) or before.are_linked(old_key, first, text))
          and (before.are_linked(key, second, text) or before.are_linked(old_key, second, text))))
  }
}

proof fn joining_follows_a_rename(
  now: Links,
  before: Links,
  original: Links,
  renamed: Renames,
  key: Str,
  old_key: Str,
  wording: Str,
) {
  require has_joined(now, before, key, old_key, wording), renamed.get(key) == old_key
  require renames.only_renames_link(before, original, renamed)
  claim renames.only_renames_link(now, original, renamed)
}

proof fn joining_makes_no_twins(
  now: Links,
  before: Links,
  english: Texts,
  key: Str,
  old_key: Str,
  wording: Str,
) {
  require has_joined(now, before, key, old_key, wording)
  require every other: Text {
    if before.are_linked(old_key, other, wording) { english.get(other) != wording }
  }

  claim if has_no_twins(before, english) { has_no_twins(now, english) }
}
