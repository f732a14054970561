// Merges the engineers' English into the catalog. The English of the last sync, the base, shows
// which side has changed a phrase.
import ./catalog { Catalog, Phrase, Texts }
import ./report { Finding }

// What to do about one key of en.json.
type Step = push | behind | conflict

fn step_for(base: Text?, ours: Str, theirs: Phrase, is_forced: Bool) -> Step {
  if is_forced or base == theirs.english or ours == theirs.english { return :push }
  if base == ours { :behind } else { :conflict }
}

// Returns the base for the next sync. A key in conflict keeps its old base, so that the conflict is
// listed until somebody settles it. For the keys in `forced`, our wording wins.
pub fn merge(
  edit catalog: Catalog,
  base: Texts,
  english: Texts,
  forced: Set<Text>,
  edit findings: List<Finding>,
) -> Texts {
  var next_base = copy base
  for key, ours in english {
    if merge_phrase(edit catalog, key, base.get(key), ours, forced.has(key), edit findings) {
      next_base[key] = ours
    }
  }

  next_base
}

// Returns false if the phrase is in conflict.
fn merge_phrase(
  edit catalog: Catalog,
  key: Str,
  base: Text?,
  ours: Str,
  is_forced: Bool,
  edit findings: List<Finding>,
) -> Bool {
  edit theirs = catalog.phrases.get_or_insert(key, Phrase { english: ours, translations: [] })
  match step_for(base, ours, theirs, is_forced) {
    :push => {
      if base is none {
        findings.push(:added(key))
      } else if base != ours or theirs.english != ours {
        findings.push(:reworded(key))
      }

      theirs.english = ours
    }
    :behind => findings.push(:reworded_elsewhere(key, theirs.english))
    :conflict => {
      findings.push(:english_conflict(key, ours, theirs.english))
      return false
    }
  }

  true
}
