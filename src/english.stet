// Merges the engineers' English into the catalog. The English of the last sync, the base, shows
// which side has changed a phrase.
import ./catalog { Catalog, Phrase, Texts }
import ./report { Finding }

// What to do about one key of en.json.
type Step = push | behind | conflict

fn step_for(base: Text?, ours: Str, theirs: Phrase, is_forced: Bool) -> Step {
  is_current = theirs.status == :current
  if is_forced { return :push }
  if base == ours {
    return if is_current and theirs.english == ours { :push } else { :behind }
  }

  if base == theirs.english or ours == theirs.english { return :push }

  // A key that has left the app is free to be used again.
  if base is none and not is_current { :push } else { :conflict }
}

// Whether English that somebody else has written on the service is only replaced on request.
spec fn keeps_their_changes(now: Catalog, before: Catalog, base: Texts, forced: Set<Text>) -> Bool {
  every key, was in before.phrases {
    if was.status == :current and base.get(key) != was.english and not forced.has(key) {
      now.has_current(key, was.english)
    }
  }
}

// Whether the service has each phrase that we've added or reworded, and that nobody else has.
spec fn takes_our_changes(now: Catalog, before: Catalog, base: Texts, english: Texts) -> Bool {
  every key, ours in english {
    if is_only_our_change(before, base, key, ours) { now.has_current(key, ours) }
  }
}

spec fn is_only_our_change(catalog: Catalog, base: Texts, key: Str, ours: Str) -> Bool {
  base.get(key) != ours
    and if catalog.phrases.get(key) is some(theirs) {
      base.get(key) == theirs.english
    } else {
      true
    }
}

pub spec fn has_merged(
  now: Catalog,
  before: Catalog,
  base: Texts,
  english: Texts,
  forced: Set<Text>,
) -> Bool {
  keeps_their_changes(now, before, base, forced) and takes_our_changes(now, before, base, english)
}

// Whether each new wording in the base is one that en.json and the service both have.
spec fn only_moves_to_agreement(
  next_base: Texts,
  base: Texts,
  english: Texts,
  now: Catalog,
) -> Bool {
  every key, wording in next_base {
    base.get(key) == wording or (english.get(key) == wording and now.has_current(key, wording))
  }
}

// Returns the base for the next sync. A key in conflict keeps its old base, so that the conflict is
// listed until somebody settles it. For the keys in `forced`, our wording wins.
pub fn merge(
  edit catalog: Catalog,
  base: Texts,
  english: Texts,
  forced: Set<Text>,
  edit findings: List<Finding>,
) -> Texts {
  claim catalog.keeps_translations_of(old catalog)
  claim every key, _ in english { catalog.phrases.has(key) }
  claim every key, phrase in catalog.phrases {
    every each in phrase.translations { (old catalog).has_entry(key, each) }
  }

  claim keeps_their_changes(catalog, old catalog, base, forced)
  claim takes_our_changes(catalog, old catalog, base, english)
  claim only_moves_to_agreement(result, base, english, catalog)

  var next_base = copy base
  for key, ours in english {
    invariant every other, _ in english {
      if _rest.has(other) {
        identical(catalog.phrases.get(other), (old catalog).phrases.get(other))
      }
    }

    invariant every done, wording in english {
      if not _rest.has(done) and is_only_our_change(old catalog, base, done, wording) {
        catalog.has_current(done, wording)
      }
    }

    invariant only_moves_to_agreement(next_base, base, english, catalog)

    if merge_phrase(edit catalog, key, base.get(key), ours, forced.has(key), edit findings) {
      next_base[key] = ours
    }
  }

  for key, edit theirs in catalog.phrases {
    invariant takes_our_changes(catalog, old catalog, base, english)
    invariant only_moves_to_agreement(next_base, base, english, catalog)

    if english.has(key) { continue }
    if merge_absence(edit theirs, key, base.get(key), forced.has(key), edit findings) {
      next_base.swap_remove(key)
    }
  }

  next_base
}

// Returns false if the phrase is in conflict.
fn merge_phrase(
  edit catalog: Catalog,
  key: Str,
  base: Text?,
  ours: Str,
  is_forced: Bool,
  edit findings: List<Finding>,
) -> Bool {
  edit theirs = catalog.phrases.get_or_insert_by(key, () => {
    Phrase { english: ours, status: :current, translations: [] }
  })

  match step_for(base, ours, theirs, is_forced) {
    :push => {
      if base is none or theirs.status != :current {
        findings.push(:added(key))
      } else if base != ours or theirs.english != ours {
        findings.push(:reworded(key))
      }

      theirs.english = ours
      theirs.status = :current
    }
    :behind if theirs.status != :current => findings.push(:removed_elsewhere(key))
    :behind => findings.push(:reworded_elsewhere(key, theirs.english))
    :conflict => {
      findings.push(:english_conflict(key, ours, theirs.english))
      return false
    }
  }

  true
}

// Handles a phrase that en.json doesn't have, and returns false if it's in conflict. Whether it's
// then retired is up to the supported versions.
fn merge_absence(
  edit theirs: Phrase,
  key: Str,
  base: Text?,
  is_forced: Bool,
  edit findings: List<Finding>,
) -> Bool {
  if theirs.status != :current {
    if base is not none { findings.push(:removed(key)) }
  } else if is_forced or base == theirs.english {
    theirs.status = :legacy
    findings.push(:removed(key))
  } else if base is none {
    findings.push(:added_elsewhere(key))  // It probably belongs to another engineer's branch.
  } else {
    findings.push(:removal_conflict(key, theirs.english))
    return false
  }

  true
}
