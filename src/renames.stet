// Tells a renamed key from a new or reworded one, and takes its translations along. Throughout,
// `english` is what en.json has now, and `synced_english` is what it had at the last sync.
import ./catalog {
  Catalog, Language, Texts, Translation, agreeing_pools_show_that_links_agree, disagree,
}
import ./failure { Failure }
import ./links { Links }

// The old key for each new key.
pub type Renames = Map<Text, Text>

// Keys that may have been renamed, though the English doesn't show how.
data Doubt { old_keys: List<Text>, new_keys: List<Text> }

// Reads the values of --rename, which are each OLD=NEW.
pub fn parse(pairs: [Text]) -> Renames {
  var renames = Renames()
  for pair in pairs {
    (from, some(to)) =
      pair.cut('=') else fail Failure.bad_input("--rename {pair}: expected OLD=NEW")
    if renames.has(to) {
      fail Failure.bad_input("--rename {pair}: {to} already has an old key")
    }

    renames[to] = from
  }

  renames
}

// Adds the renames that en.json shows to the stated ones, unless those name either key.
pub fn detect(synced_english: Texts, english: Texts, stated: Renames) -> Renames {
  claim every key, old_key in stated { result.get(key) == old_key }
  claim every key, _ in result { stated.has(key) or english.has(key) }
  claim every key: Text, old_key: Text {
    is_free = not stated.has(key) and not stated.values().has(old_key)
    if is_free and is_shown(synced_english, english, old_key, key) { result.get(key) == old_key }
  }

  // Nothing else is taken for a rename, so a rewording never is, and there's no guessing.
  claim every key, old_key in result {
    stated.has(key)
      or (is_shown(synced_english, english, old_key, key) and not stated.values().has(old_key))
  }

  old_keys = Set.of(stated.values())
  var renames = copy stated
  for key, old_key in shown_renames(synced_english, english) {
    if not stated.has(key) and not old_keys.has(old_key) { renames[key] = old_key }
  }

  renames
}

// en.json shows a rename when a key has taken on the exact wording that just one other key has
// given up. So keys may swap or shift along, and others may have the same English and keep it.
fn shown_renames(synced_english: Texts, english: Texts) -> Renames {
  claim has_all_that_are_shown(synced_english, english, result)
  claim every key, old_key in result { is_shown(synced_english, english, old_key, key) }

  given_up = given_up_wordings(synced_english, english, Renames())
  var shown = Renames()
  for key, wording in english {
    if synced_english.get(key) == wording { continue }
    if given_up.get(wording) is some([only]) { shown[key] = only }
  }

  shown
}

// Whether this key had the wording and no longer does, and none of `renames` accounts for that.
spec fn gave_up(
  synced_english: Texts,
  english: Texts,
  renames: Renames,
  key: Str,
  wording: Str,
) -> Bool {
  synced_english.get(key) == wording
    and english.get(key) != wording
    and not renames.values().has(key)
}

// Whether this key gave up the wording, and no other did.
spec fn is_sole_source(
  synced_english: Texts,
  english: Texts,
  renames: Renames,
  key: Str,
  wording: Str,
) -> Bool {
  gave_up(synced_english, english, renames, key, wording) and every other, _ in synced_english {
    other == key or not gave_up(synced_english, english, renames, other, wording)
  }
}

// Whether en.json shows this rename by itself, whatever has been stated.
pub spec fn is_shown(synced_english: Texts, english: Texts, old_key: Str, key: Str) -> Bool {
  opaque
  english.get(key) is some(wording)
    and synced_english.get(key) != wording
    and is_sole_source(synced_english, english, Renames(), old_key, wording)
}

pub spec fn has_all_that_are_shown(
  synced_english: Texts,
  english: Texts,
  renames: Renames,
) -> Bool {
  every key, _ in english {
    every old_key, _ in synced_english {
      if is_shown(synced_english, english, old_key, key) { renames.get(key) == old_key }
    }
  }
}

// Returns the keys that no longer have each wording, apart from those that `renames` accounts for.
fn given_up_wordings(
  synced_english: Texts,
  english: Texts,
  renames: Renames,
) -> Map<Text, List<Text>> {
  claim every key, wording in synced_english {
    if is_sole_source(synced_english, english, renames, key, wording) {
      result.get(wording) is some([only]) and only == key
    }
  }

  claim every wording, keys in result {
    every key in keys { gave_up(synced_english, english, renames, key, wording) }
  }

  claim every key, wording in synced_english {
    if gave_up(synced_english, english, renames, key, wording) {
      result.get(wording) is some(keys) and keys.has(key)
    }
  }

  old_keys = Set.of(renames.values())
  var given_up = Map<Text, List<Text>>()
  for key, wording in synced_english {
    invariant every source, text in synced_english {
      if is_sole_source(synced_english, english, renames, source, text) {
        if _rest.has(source) {
          not given_up.has(text)
        } else {
          given_up.get(text) is some([only]) and only == source
        }
      }
    }

    invariant every source, text in synced_english {
      if not _rest.has(source) and gave_up(synced_english, english, renames, source, text) {
        given_up.get(text) is some(keys) and keys.has(source)
      }
    }

    if english.get(key) != wording and not old_keys.has(key) {
      given_up.get_or_insert(wording, []).push(key)
    }
  }

  given_up
}

// Whether this key may be an old one that `renames` doesn't account for: it has taken over that
// key's English, or it's new and that key has left en.json.
spec fn may_be_renamed(
  synced_english: Texts,
  english: Texts,
  renames: Renames,
  key: Str,
  wording: Str,
) -> Bool {
  not renames.has(key) and any old_key, was in synced_english {
    gave_up(synced_english, english, renames, old_key, was)
      and ((was == wording and synced_english.get(key) != wording)
        or (not english.has(old_key) and not synced_english.has(key)))
  }
}

pub spec fn may_miss_a_rename(synced_english: Texts, english: Texts, renames: Renames) -> Bool {
  any key, wording in english {
    may_be_renamed(synced_english, english, renames, key, wording)
  }
}

// Stops a sync that may have a rename that `renames` lacks. It's all one question, since the
// --unrelated that answered one part would hide the rest. `agreed` is the English last agreed on.
pub fn check_for_doubts(
  catalog: Catalog,
  synced_english: Texts,
  agreed: Texts,
  english: Texts,
  renames: Renames,
) {
  claim if succeeds { not may_miss_a_rename(synced_english, english, renames) }
  claim if succeeds { has_all_that_are_shown(synced_english, english, renames) }

  overruled =
    shown_renames(synced_english, english).filter((key, old_key) => renames.get(key) != old_key)
  recent = find_doubt(catalog, synced_english, english, renames)
  late = find_late_doubt(catalog, synced_english, agreed, english, renames)
  if overruled.is_empty() and recent is none and late is none { return }

  var questions = ask_about_overruled(overruled, renames)
  doubts = [recent, late].filter_map(doubt => doubt)
  if not doubts.is_empty() { questions.push(ask_about_doubts(doubts)) }
  fail Failure.bad_input(questions.join("; "))
}

// Asks about each rename that en.json shows and --rename has overruled.
fn ask_about_overruled(overruled: Renames, renames: Renames) -> List<Text> {
  old_keys = Set.of(renames.values())
  overruled.map((key, old_key) => {
    var steps = List<Text>()
    if old_keys.has(old_key) { steps.push("add --rename {old_key}={key}") }

    // A key can only be given one old key in a sync.
    if renames.get(key) is some(other) {
      steps.push("leave --rename {other}={key} for a later sync")
    }

    "was {old_key} renamed to {key}? If so, {steps.join(" and ")}. If not, pass --unrelated"
  })
}

fn ask_about_doubts(doubts: [Doubt]) -> Text {
  old_keys = Set.of(doubts.flat_map(doubt => doubt.old_keys)).keys()
  new_keys = Set.of(doubts.flat_map(doubt => doubt.new_keys)).keys()
  "was any of [{old_keys.join(", ")}] renamed to any of [{new_keys.join(", ")}]? "
    + "Pass --rename OLD=NEW for each that was, and --unrelated if any are left"
}

// Looks for what could be a rename that `renames` lacks: a key that was renamed and reworded at
// once, one of several with the same wording, or one whose new key was added in an earlier sync.
// A wrong guess would lose a translation or misplace one, so the engineers have to say.
fn find_doubt(catalog: Catalog, synced_english: Texts, english: Texts, renames: Renames) -> Doubt? {
  claim if may_miss_a_rename(synced_english, english, renames) { result is not none }

  // There's no question if `renames` accounts for every key that has lost its English.
  claim if result is not none {
    any key, wording in synced_english { gave_up(synced_english, english, renames, key, wording) }
  }

  given_up = given_up_wordings(synced_english, english, renames)
  moved = Set.of(renames.values())
  gone = synced_english.keys().filter(key => not english.has(key) and not moved.has(key))
  prove if gone.first() is some(key) {
    synced_english.get(key) is some(was) and gave_up(synced_english, english, renames, key, was)
  }

  prove every key, was in synced_english {
    if gave_up(synced_english, english, renames, key, was) and not english.has(key) {
      not gone.is_empty()
    }
  }

  var old_keys = Set.of(gone), new_keys = List<Text>()
  for key, wording in english {
    invariant new_keys.is_empty()
      or any from, was in synced_english { gave_up(synced_english, english, renames, from, was) }

    invariant every done, text in english {
      if not _rest.has(done) and may_be_renamed(synced_english, english, renames, done, text) {
        not new_keys.is_empty()
      }
    }

    if renames.has(key) { continue }
    sources = given_up.get(wording) else []
    has_arrived = synced_english.get(key) != wording
    if sources.any(
      from => has_arrived or (not english.has(from) and has_more(catalog, from, key, wording))
    ) {
      old_keys.extend(sources)
      new_keys.push(key)
    } else if not gone.is_empty() and (not synced_english.has(key) or moved.has(key)) {
      new_keys.push(key)
    }
  }

  if new_keys.is_empty() { none } else { Doubt { old_keys: old_keys.keys(), new_keys } }
}

// Whether one key has a translation of this wording, or a draft that the other key lacks, in a
// language where the other has none accepted. An engineer's edit is such a draft.
fn has_more(catalog: Catalog, key: Str, other: Str, wording: Str) -> Bool {
  Language.all.any(language => {
    catalog.accepted(other, language, wording) is none
      and (catalog.accepted(key, language, wording) is not none
        or not catalog.drafts(other, language, wording)
          .has_all(catalog.drafts(key, language, wording)))
  })
}

// Looks for a rename whose old key went in an earlier sync: a new phrase has nothing for its
// English, and a key that has left the app does. English that the app had at the last sync doesn't
// count, or every new "Done" would be asked about.
fn find_late_doubt(
  catalog: Catalog,
  synced_english: Texts,
  agreed: Texts,
  english: Texts,
  renames: Renames,
) -> Doubt? {
  familiar = Set.of(synced_english.values())
  moved = Set.of(renames.values())
  untranslated = english.filter((key, wording) => {
    is_new = not renames.has(key) and (not synced_english.has(key) or moved.has(key))
    is_new
      and not familiar.has(wording)
      and not catalog.translated_wordings(key).has(wording)
      and not catalog.unshared(key).any(each => each.english == wording)
  })

  wanted = Set.of(untranslated.values())
  var old_keys = Set<Text>(), offered = Set<Text>()
  for key, phrase in catalog.phrases {
    // A key whose removal is in conflict is still current, and still has agreed English.
    has_left = not synced_english.has(key) and (phrase.status != :current or agreed.has(key))
    if not has_left or moved.has(key) { continue }
    for wording in catalog.translated_wordings(key) {
      if wanted.has(wording) and english.get(key) != wording {
        old_keys.add(key)
        offered.add(wording)
      }
    }
  }

  new_keys = untranslated.filter((_, wording) => offered.has(wording)).keys()
  if new_keys.is_empty() { none } else { Doubt { old_keys: old_keys.keys(), new_keys } }
}

// Stops a rename to a key whose own translations may be another phrase's, unless it's in `merged`.
// The service only has one history for a key, so once they're mixed, they can't be told apart.
pub fn check_for_mixups(catalog: Catalog, renames: Renames, merged: Set<Text>) {
  claim succeeds
    == every key, old_key in renames { merged.has(key) or not would_mix(catalog, key, old_key) }
  claim if succeeds {
    every key, old_key in renames { merged.has(key) or catalog.links_agree(key, old_key) }
  }

  var mixed = List<Text>()
  for key, old_key in renames {
    invariant mixed.is_empty() == every done, from in renames {
      _rest.has(done) or merged.has(done) or not would_mix(catalog, done, from)
    }

    invariant if mixed.is_empty() {
      every done, from in renames {
        _rest.has(done) or merged.has(done) or catalog.links_agree(done, from)
      }
    }

    if not merged.has(key) and would_mix(catalog, key, old_key) { mixed.push(key) }
  }

  if mixed.is_empty() { return }
  fail Failure.bad_input(
    "each of [{mixed.join(", ")}] has other translations of the same English than its old key. "
      + "Rename to a key that has never been used, or pass --merge KEY to let the latest one win"
  )
}

// Each side counts its links' approvals. So keys that are linked for an English agree about it.
fn would_mix(catalog: Catalog, key: Str, old_key: Str) -> Bool {
  claim result or catalog.links_agree(key, old_key)

  own = catalog.pooled(key)
  inherited = catalog.pooled(old_key)
  proof agreeing_pools_show_that_links_agree(catalog, key, old_key, own, inherited)
  disagree(own, inherited)
}

pub proof fn unmixed_keys_only_revise(
  now: Catalog,
  before: Catalog,
  renames: Renames,
  key: Str,
  old_key: Str,
) {
  require approves_nothing_new(now, before, renames), renames.get(key) == old_key
  require only_renames_link(now.links, before.links, renames)
  claim if before.links_agree(key, old_key) { only_revises(now, before, renames, key, old_key) }

  if before.links_agree(key, old_key) {
    prove every language: Language, english: Text, was: Text, text: Text {
      if (before.link_has_approved_for_english(key, language, english, was)
            or before.link_has_approved_for_english(old_key, language, english, was))
          and now.has_approved_for_english(key, language, english, text)
          and not is_linked_to_another_rename(now.links, renames, key, english) {
        one_has_both(before, key, old_key, language, english, was, text)
      }
    } by {
      prove if now.has_approved_for_english(key, language, english, text)
          and not is_linked_to_another_rename(now.links, renames, key, english) {
        before.link_has_approved_for_english(key, language, english, text)
          or before.link_has_approved_for_english(old_key, language, english, text)
      }
    }
  }
}

// Whether what's shown for the new key is what each of the two sides had for that English, or a
// revision of it. A side is a key and its link. A text only counts as a revision if one side has
// had both, since two phrases with the same English may need different translations.
pub spec fn only_revises(
  now: Catalog,
  before: Catalog,
  renames: Renames,
  key: Str,
  old_key: Str,
) -> Bool {
  opaque
  every language: Language, english: Text, was: Text {
    if now.accepted(key, language, english) is some(text)
        and (before.link_has_approved_for_english(key, language, english, was)
          or before.link_has_approved_for_english(old_key, language, english, was)) {
      one_has_both(before, key, old_key, language, english, was, text)
        or is_linked_to_another_rename(now.links, renames, key, english)
    }
  }
}

// Two renames into one link aren't compared with each other (README.md, Limits).
spec fn is_linked_to_another_rename(
  links: Links,
  renames: Renames,
  key: Str,
  english: Str,
) -> Bool {
  any other, _ in renames { other != key and links.are_linked(key, other, english) }
}

spec fn one_has_both(
  catalog: Catalog,
  key: Str,
  old_key: Str,
  language: Language,
  english: Str,
  first: Str,
  second: Str,
) -> Bool {
  (catalog.link_has_approved_for_english(key, language, english, first)
      and catalog.link_has_approved_for_english(key, language, english, second))
    or (catalog.link_has_approved_for_english(old_key, language, english, first)
      and catalog.link_has_approved_for_english(old_key, language, english, second))
}

// Whether every link has lasted, and a key has only joined one by a rename of it or of its own
// link.
pub spec fn only_renames_link(now: Links, before: Links, renames: Renames) -> Bool {
  every first: Text, second: Text, english: Text {
    if before.are_linked(first, second, english) {
      now.are_linked(first, second, english)
    } else {
      not now.are_linked(first, second, english) or any key, old_key in renames {
        now.are_linked(first, key, english)
          and (before.are_linked(key, second, english)
            or before.are_linked(old_key, second, english))
      }
    }
  }
}

// Whether the key had this entry before, or its old key did.
pub spec fn inherits(before: Catalog, renames: Renames, key: Str, entry: Translation) -> Bool {
  before.has_entry(key, entry)
    or (renames.get(key) is some(old_key) and before.has_entry(old_key, entry))
}

// The same, or else the entry may be shared, and that holds for a key that's linked for its
// English.
pub spec fn is_accounted_for(
  links: Links,
  before: Catalog,
  renames: Renames,
  key: Str,
  entry: Translation,
) -> Bool {
  inherits(before, renames, key, entry)
    or (entry.may_be_shared() and any other: Text {
      links.are_linked(key, other, entry.english) and inherits(before, renames, other, entry)
    })
}

// Whether each approval in the catalog was there before, for the same key, its old key or its link.
pub spec fn approves_nothing_new(now: Catalog, before: Catalog, renames: Renames) -> Bool {
  every key, phrase in now.phrases {
    every each in phrase.translations {
      not each.approved or is_accounted_for(now.links, before, renames, key, each)
    }
  }
}

// The same for every translation, approved or not.
pub spec fn only_copies_or_shares(now: Catalog, before: Catalog, renames: Renames) -> Bool {
  opaque
  every key, phrase in now.phrases {
    every each in phrase.translations { is_accounted_for(now.links, before, renames, key, each) }
  }
}

// Whether each translation was there before, for the same key or for its old key.
pub spec fn only_copies(now: Catalog, before: Catalog, renames: Renames) -> Bool {
  opaque
  every key, phrase in now.phrases {
    every each in phrase.translations { inherits(before, renames, key, each) }
  }
}

// Gives each new key its old key's whole history. The old key keeps it too, for the versions of the
// app that still use it. Doing this twice repeats no translation, so a sync can be run again. But
// if an old key is also a new one, what it got the first time is passed on (README.md, Limits).
pub fn carry_translations(edit catalog: Catalog, renames: Renames) {
  claim catalog.keeps_translations_of(old catalog)
  claim only_copies(catalog, old catalog, renames)
  claim every key, was in (old catalog).phrases {
    catalog.phrases.get(key) is some(now)
      and now.english == was.english
      and now.status == was.status
  }

  claim every key, old_key in renames {
    if (old catalog).phrases.has(key) { catalog.has_history_of(key, old catalog, old_key) }
  }

  before = copy catalog.phrases  // When keys swap, each has to get what the other had before.
  for key, edit phrase in catalog.phrases {
    invariant catalog.keeps_translations_of(old catalog)
    invariant only_copies(catalog, old catalog, renames)
    invariant every done, _ in before {
      if not _rest.has(done) and renames.get(done) is some(from) {
        catalog.has_history_of(done, old catalog, from)
      }
    }

    if renames.get(key) is some(old_key) and before.get(old_key) is some(source) {
      phrase.translations = combined(phrase.translations, source.translations)
    }
  }
}

fn combined(own: [Translation], inherited: [Translation]) -> List<Translation> {
  claim own.size <= result.size and every at, each in own { result[at] == each }
  claim every each in inherited { result.has(each) }
  claim every each in result { own.has(each) or inherited.has(each) }

  own + inherited.filter(each => not own.has(each))
}
