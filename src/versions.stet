// The supported versions of the app, and the phrases that they keep from being retired. The list is
// kept on the service, so that a checkout that's out of date can't overlook a version.
import ./catalog { Catalog, NewVersionName, Phrase, Status, Texts, VersionName }
import ./failure { Failure }
import ./report { Finding }

// Records the English that a version shipped with.
pub fn support(edit catalog: Catalog, name: NewVersionName, english: Texts) {
  claim catalog.can_follow(old catalog)
  claim adds_no_long_name(catalog, old catalog)
  claim if succeeds { catalog.versions.get(name) == english }
  claim every other, texts in (old catalog).versions { catalog.versions.get(other) == texts }
  claim if succeeds and not (old catalog).versions.has(name) {
    every other, _ in (old catalog).versions { not other.equals_no_case_ascii(name) }
  }

  if catalog.versions.get(name) is some(recorded) and recorded != english {
    fail Failure.bad_input("version {name} is already supported, with other phrases")
  }

  // On a Mac's disk they'd share a folder, and one would get translations of the other's English.
  if not catalog.versions.has(name)
      and catalog.versions.keys().first_where(other => other.equals_no_case_ascii(name))
        is some(other) {
    fail Failure.bad_input(
      "version {name} differs from {other} only in case, so give it another name"
    )
  }

  for key, wording in english {
    if not catalog.phrases.has(key) {
      catalog.phrases[key] = Phrase { english: wording, status: :legacy, translations: [] }
    }
  }

  catalog.versions[name] = english
}

// Returns false if the version wasn't supported.
pub fn drop(edit catalog: Catalog, name: VersionName) -> Bool {
  claim catalog.can_follow(old catalog)
  claim not catalog.versions.has(name)
  claim every other, texts in (old catalog).versions {
    other == name or catalog.versions.get(other) == texts
  }

  catalog.versions.swap_remove(name) is not none
}

pub spec fn is_used(catalog: Catalog, key: Str) -> Bool {
  any _, english in catalog.versions { english.has(key) }
}

pub spec fn retires_nothing_in_use(catalog: Catalog) -> Bool {
  every key, phrase in catalog.phrases { not (phrase.status == :retired and is_used(catalog, key)) }
}

// Every engineer's sync makes a folder for each version, so one long name would stop them all.
pub spec fn adds_no_long_name(now: Catalog, before: Catalog) -> Bool {
  every name, _ in now.versions { before.versions.has(name) or name.size <= 100 }
}

// Retires the phrases that have left the app and that no supported version uses. A retired phrase
// that a version does use is brought back.
pub fn retire_unused(edit catalog: Catalog, edit findings: List<Finding>) {
  claim retires_nothing_in_use(catalog)
  claim identical(catalog.versions, (old catalog).versions)
  claim every key, was in (old catalog).phrases {
    catalog.phrases.get(key) is some(now)
      and now.english == was.english
      and now.translations == was.translations
      and (now.status == :retired) == (was.status != :current and not is_used(catalog, key))
  }

  for key, edit phrase in catalog.phrases {
    status = status_for(phrase.status, catalog.versions.any((_, english) => english.has(key)))
    if status == :retired and phrase.status != :retired { findings.push(:retired(key)) }
    if status != :retired and phrase.status == :retired { findings.push(:restored(key)) }
    phrase.status = status
  }
}

table status_for(status: Status, is_in_use: Bool) -> Status {
  :current | _     => :current
  _        | true  => :legacy
  _        | false => :retired
}
