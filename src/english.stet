// Merges the engineers' English into the catalog. The English that this checkout and the service
// last agreed on shows which side has changed a phrase.
import ./catalog { Catalog, Phrase, Texts }
import ./report { Finding }

pub data Merged {
  // A key in conflict keeps the English that was agreed before, so that the conflict is listed
  // until somebody settles it.
  agreed: Texts,
  removed: Set<Text>,  // the keys whose removal has gone through in this sync
}

// What to do about one key of en.json.
type Step = push | behind | conflict

// What has become of a phrase that en.json doesn't have.
type Absence = removed | not_ours | conflict

fn step_for(agreed: Text?, ours: Str, theirs: Phrase, is_forced: Bool) -> Step {
  is_current = theirs.status == :current
  if is_forced { return :push }
  if agreed == ours {
    return if is_current and theirs.english == ours { :push } else { :behind }
  }

  if agreed == theirs.english or ours == theirs.english { return :push }

  // A key that has left the app is free to be used again.
  if agreed is none and not is_current { :push } else { :conflict }
}

// Whether English that somebody else has written on the service is only replaced on request.
spec fn keeps_their_changes(
  now: Catalog,
  before: Catalog,
  agreed: Texts,
  forced: Set<Text>,
) -> Bool {
  every key, was in before.phrases {
    if was.status == :current and agreed.get(key) != was.english and not forced.has(key) {
      now.has_current(key, was.english)
    }
  }
}

// Whether the service has each phrase that we've added or reworded, and that nobody else has.
spec fn takes_our_changes(now: Catalog, before: Catalog, agreed: Texts, english: Texts) -> Bool {
  every key, ours in english {
    if is_only_our_change(before, agreed, key, ours) { now.has_current(key, ours) }
  }
}

spec fn is_only_our_change(catalog: Catalog, agreed: Texts, key: Str, ours: Str) -> Bool {
  agreed.get(key) != ours
    and if catalog.phrases.get(key) is some(theirs) {
      agreed.get(key) == theirs.english
    } else {
      true
    }
}

pub spec fn has_merged(
  now: Catalog,
  before: Catalog,
  agreed: Texts,
  english: Texts,
  forced: Set<Text>,
) -> Bool {
  keeps_their_changes(now, before, agreed, forced)
    and takes_our_changes(now, before, agreed, english)
}

// Whether each newly agreed wording is one that en.json and the service both have.
pub spec fn only_moves_to_agreement(
  next_agreed: Texts,
  agreed: Texts,
  english: Texts,
  now: Catalog,
) -> Bool {
  every key, wording in next_agreed {
    agreed.get(key) == wording or (english.get(key) == wording and now.has_current(key, wording))
  }
}

// For the keys in `forced`, our wording wins.
pub fn merge(
  edit catalog: Catalog,
  agreed: Texts,
  english: Texts,
  forced: Set<Text>,
  edit findings: List<Finding>,
) -> Merged {
  claim catalog.keeps_translations_of(old catalog)
  claim every key, _ in english { catalog.phrases.has(key) }
  claim every key, phrase in catalog.phrases {
    every each in phrase.translations { (old catalog).has_entry(key, each) }
  }

  claim keeps_their_changes(catalog, old catalog, agreed, forced)
  claim takes_our_changes(catalog, old catalog, agreed, english)
  claim only_moves_to_agreement(result.agreed, agreed, english, catalog)

  var next_agreed = copy agreed
  for key, ours in english {
    invariant every other, _ in english {
      if _rest.has(other) {
        identical(catalog.phrases.get(other), (old catalog).phrases.get(other))
      }
    }

    invariant every done, wording in english {
      if not _rest.has(done) and is_only_our_change(old catalog, agreed, done, wording) {
        catalog.has_current(done, wording)
      }
    }

    invariant only_moves_to_agreement(next_agreed, agreed, english, catalog)

    if merge_phrase(edit catalog, key, agreed.get(key), ours, forced.has(key), edit findings) {
      next_agreed[key] = ours
    }
  }

  var removed = Set<Text>()
  for key, edit theirs in catalog.phrases {
    invariant takes_our_changes(catalog, old catalog, agreed, english)
    invariant only_moves_to_agreement(next_agreed, agreed, english, catalog)

    if english.has(key) { continue }
    absence = merge_absence(edit theirs, key, agreed.get(key), forced.has(key), edit findings)
    if absence != :conflict { next_agreed.swap_remove(key) }
    if absence == :removed { removed.add(key) }
  }

  Merged { agreed: next_agreed, removed }
}

// Returns false if the phrase is in conflict.
fn merge_phrase(
  edit catalog: Catalog,
  key: Str,
  agreed: Text?,
  ours: Str,
  is_forced: Bool,
  edit findings: List<Finding>,
) -> Bool {
  edit theirs = catalog.phrases.get_or_insert_by(key, () => {
    Phrase { english: ours, status: :current, translations: [] }
  })

  match step_for(agreed, ours, theirs, is_forced) {
    :push => {
      if agreed is none or theirs.status != :current {
        findings.push(:added(key))
      } else if agreed != ours or theirs.english != ours {
        findings.push(:reworded(key))
      }

      theirs.english = ours
      theirs.status = :current
    }
    :behind if theirs.status != :current => findings.push(:removed_elsewhere(key))
    :behind => findings.push(:reworded_elsewhere(key, theirs.english))
    :conflict => {
      findings.push(:english_conflict(key, ours, theirs.english))
      return false
    }
  }

  true
}

// Handles a phrase that en.json doesn't have. Whether it's then retired is up to the supported
// versions.
fn merge_absence(
  edit theirs: Phrase,
  key: Str,
  agreed: Text?,
  is_forced: Bool,
  edit findings: List<Finding>,
) -> Absence {
  if theirs.status != :current {
    if agreed is none { return :not_ours }
  } else if is_forced or agreed == theirs.english {
    theirs.status = :legacy
  } else if agreed is none {
    findings.push(:added_elsewhere(key))  // It probably belongs to another engineer's branch.
    return :not_ours
  } else {
    findings.push(:removal_conflict(key, theirs.english))
    return :conflict
  }

  findings.push(:removed(key))
  :removed
}
