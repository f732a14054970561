// Works out all that a sync does, without touching the disk or the network.
import json { Json }
import ./catalog { Catalog, Language, Texts }
import ./english
import ./failure { Failure }
import ./language_file { LanguageFile }
import ./report { Finding }

// What this checkout and the service last agreed on. It's saved as synced.json.
pub data Synced { english: Texts = Map() }

pub Synced is Json { is_saved = true }

// What the engineers' folder holds.
pub data Checkout { english: Texts, synced: Synced }

// What the engineers have said on the command line, to settle what the files can't.
pub data Choices { ours: Set<Text> = Set() }

// What to write to the folder, once the service has taken the changes to the catalog.
pub data Plan { files: List<LanguageFile>, synced: Synced }

pub fn plan(
  edit catalog: Catalog,
  checkout: Checkout,
  choices: Choices,
  edit findings: List<Finding>,
) -> Plan {
  check_keys(catalog, checkout, choices)
  base = checkout.synced.english
  next_base = english.merge(edit catalog, base, checkout.english, choices.ours, edit findings)

  var files = List<LanguageFile>()
  for language in Language.all {
    files.push(language_file.from_service(catalog, language, checkout.english, edit findings))
  }

  for file in files {
    findings.push(:coverage(file.language, file.lines.size, file.english.size))
  }

  Plan { files, synced: Synced { english: next_base } }
}

fn check_keys(catalog: Catalog, checkout: Checkout, choices: Choices) {
  // A service never deletes a phrase. Syncing with the wrong one would empty the language files.
  for key, _ in checkout.synced.english {
    if not catalog.phrases.has(key) {
      fail Failure.service_failed(
        "synced.json has {key}, but the service doesn't. Is TRANSLATION_URL right?"
      )
    }
  }

  for key in choices.ours {
    if not catalog.phrases.has(key) and not checkout.english.has(key) {
      fail Failure.bad_input("--ours {key}: there's no such key")
    }
  }
}
