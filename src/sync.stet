// Works out all that a sync does, without touching the disk or the network.
part sync/terms, sync/lemmas

import json { Json }
import ./catalog { Catalog, Language, Texts, VersionName, drafts_change_nothing_accepted }
import ./edits
import ./english
import ./failure { Failure }
import ./language_file { LanguageFile }
import ./links { Links }
import ./renames { Renames }
import ./report { Finding, Spot }
import ./reverts
import ./sharing
import ./named_lines { NamedLines }

// How things stood at this checkout's last sync. It's saved as synced.json.
pub data Synced {
  english: Texts = Map(),                  // what en.json had
  conflicts: Map<Text, Text?> = Map(),     // for each key in conflict, the English last agreed on
  translations: Map<Text, Texts> = Map(),  // the lines that were pulled, in each language
}

pub Synced is Json { is_saved = true }

fn Synced.of(english: Texts, agreed: Texts, pulled: Map<Text, Texts>) -> Synced {
  claim identical(result.english, english)
  claim every key: Text { result.agreed(key) == agreed.get(key) }

  var conflicts = Map<Text, Text?>()
  keys = english.keys() + agreed.keys()
  for at, key in keys {
    invariant every done, wording in conflicts { wording == agreed.get(done) }
    invariant every done in keys[..at] {
      conflicts.has(done) or agreed.get(done) == english.get(done)
    }

    if agreed.get(key) != english.get(key) { conflicts[key] = agreed.get(key) }
  }

  Synced { english, conflicts, translations: pulled }
}

// Returns the English that this checkout and the service last agreed on.
fn Synced.agreed_english(self) -> Texts {
  claim every key: Text { result.get(key) == @agreed(key) }

  var agreed = copy @english
  for key, last_agreed in @conflicts {
    if last_agreed is some(wording) { agreed[key] = wording } else { agreed.swap_remove(key) }
  }

  agreed
}

// What the engineers' folder holds.
pub data Checkout { english: Texts, lines: Map<Language, Texts>, synced: Synced }

fn Checkout.local(self, language: Language, choices: Choices) -> edits.Local {
  edits.Local {
    lines: @lines.get(language) else Texts(),
    pulled: @synced.translations.get(language.name) else Texts(),
    synced_english: @synced.english,
    kept: choices.kept.get(language) else Set(),
  }
}

// What the engineers have said on the command line, to settle what the files can't.
pub data Choices {
  ours: Set<Text> = Set(),
  renames: Renames = Map(),
  unrelated: Bool = false,    // There are no renames but those that are stated or shown.
  merged: Set<Text> = Set(),  // New keys whose own translations may mix with their old key's.
  // Lines that are right for the English that en.json has now.
  kept: NamedLines = Map(),
  reverted: NamedLines = Map(),  // Lines that go back to an earlier approval.
}

// Returns the renames since the last sync that are stated, or that en.json shows.
pub fn Checkout.renames(self, choices: Choices) -> Renames {
  renames.detect(@synced.english, @english, choices.renames)
}

// Returns the service's English for each old key that had left the app by the last sync.
fn Checkout.departed_english(self, catalog: Catalog, renamed: Renames) -> Texts {
  claim every key, _ in result { not @synced.english.has(key) and not @english.has(key) }

  var departed = Texts()
  is_first_sync = @synced == Synced {}
  if is_first_sync { return departed }

  for _, old_key in renamed {
    if not @synced.english.has(old_key) and not @english.has(old_key) {
      departed[old_key] = catalog.phrases[old_key].english
    }
  }

  departed
}

// What to write to the folder, once the service has taken the changes to the catalog.
pub data Plan {
  files: List<LanguageFile>,
  version_files: Map<VersionName, List<LanguageFile>>,
  synced: Synced,
}

pub fn plan(
  edit catalog: Catalog,
  checkout: Checkout,
  choices: Choices,
  edit findings: List<Finding>,
) -> Plan {
  claim catalog.keeps_translations_of(old catalog)
  claim identical(catalog.versions, (old catalog).versions)

  // No file is written from a service that has lost one of the app's pulled lines.
  claim if succeeds { checkout.synced.has_only_lines_from(old catalog) }

  // A renamed key gets all of its old key's translations, and a possible rename stops the sync.
  claim if succeeds {
    every key, old_key in checkout.renames(choices) {
      catalog.has_history_of(key, old catalog, old_key)
    }
  }

  claim if succeeds and not choices.unrelated {
    not renames.may_miss_a_rename(
      checkout.synced.english,
      checkout.english,
      checkout.renames(choices),
    )
  }

  // A rename that en.json shows counts, unless it's overruled with both --rename and --unrelated.
  claim if succeeds and (not choices.unrelated or choices.renames.is_empty()) {
    renames.has_all_that_are_shown(
      checkout.synced.english,
      checkout.english,
      checkout.renames(choices),
    )
  }

  // No other counts unless it's stated.
  claim if succeeds {
    every key, old_key in checkout.renames(choices) {
      choices.renames.get(key) == old_key
        or renames.is_shown(checkout.synced.english, checkout.english, old_key, key)
    }
  }

  // Unless it's told to, a rename puts no other phrase's translation in the app or in a version.
  claim if succeeds {
    every key, old_key in checkout.renames(choices) {
      choices.merged.has(key)
        or renames.only_revises(catalog, old catalog, checkout.renames(choices), key, old_key)
    }
  }

  // Links last, only renames make them, and their keys end up with the same translations.
  claim if succeeds {
    renames.only_renames_link(catalog.links, (old catalog).links, checkout.renames(choices))
  }

  claim if succeeds { sharing.is_in_step(catalog) }

  // A noun and a verb that en.json both has are never given each other's translations by a link.
  claim if succeeds { sharing.has_no_twins(catalog.links, checkout.english) }

  // The app has a file for each language, with a line for each phrase that's translated.
  claim if succeeds {
    language_file.are_files_for(result.files, checkout.english)
      and every file in result.files { file.covers(catalog) }
  }

  // So a renamed key has its line wherever the old key had a translation of that English.
  claim if succeeds {
    every key, old_key in checkout.renames(choices) {
      checkout.english.get(key) is some(wording) and every file in result.files {
        if (old catalog).accepted(old_key, file.language, wording) is not none {
          file.lines.has(key)
        }
      }
    }
  }

  // Each line is the accepted translation of the app's English, unless the engineers wrote it or
  // reverted to it.
  claim if succeeds {
    every file in result.files {
      has_only_accepted_or_edited(
        file,
        catalog,
        old catalog,
        checkout,
        choices,
        checkout.renames(choices),
      )
    }
  }

  // A reverted line is the approval before the accepted one, in the catalog as the sync leaves it.
  claim if succeeds {
    every file in result.files { reverts.are_made(choices.reverted, catalog, file) }
  }

  // Each supported version has its files too, with just what's accepted for the English it shipped.
  claim if succeeds {
    (every name, _ in result.version_files { catalog.versions.has(name) })
      and every name, shipped in catalog.versions {
        result.version_files.get(name) is some(files) and are_from_service(files, catalog, shipped)
      }
  }

  // Nobody is shown a draft from the service, or its translation of other wording.
  claim if succeeds {
    every file in result.files {
      has_only_approved_or_edited(
        file,
        old catalog,
        catalog.links,
        checkout,
        choices,
        checkout.renames(choices),
      )
    }
  }

  claim if succeeds {
    every _, files in result.version_files {
      every file in files {
        has_only_approved(file, old catalog, catalog.links, checkout.renames(choices))
      }
    }
  }

  // No line is carried over to changed English, unless --keep says so for its key and language.
  claim if succeeds {
    every file in result.files {
      carries_nothing_over(
        file,
        old catalog,
        catalog.links,
        checkout,
        choices,
        checkout.renames(choices),
      )
    }
  }

  // Only translators approve, and an approval is only shared within a link for its English.
  claim if succeeds {
    renames.approves_nothing_new(catalog, old catalog, checkout.renames(choices))
  }

  // Our English reaches the service, but never over somebody else's change, now or next time.
  claim if succeeds {
    english.has_merged(
      catalog,
      old catalog,
      checkout.synced.agreed_english(),
      checkout.english,
      choices.ours,
    )
  }

  claim if succeeds {
    result.synced.follows(checkout.synced.agreed_english(), checkout.english, catalog)
  }

  // Stop if the service, the options or the renames are in doubt.
  check_service(catalog, checkout.synced)
  check_keys(catalog, checkout, choices)
  sharing.check_for_twins(catalog.links, checkout.english)
  renamed = checkout.renames(choices)
  check_renames(catalog, checkout, choices, renamed)

  // Push the English, and take translations along renames and links.
  fetched = copy catalog
  merged = merge_english(edit catalog, checkout, renamed, choices.ours, edit findings)
  spec carried = catalog

  // Pull the service's lines, and put the engineers' own in among them.
  context = edits.Context {
    fetched,
    renamed,
    departed_english: checkout.departed_english(catalog, renamed),
    removed: merged.removed,
    forced: choices.ours,
    reverted: reverts.find(catalog, checkout.english, choices.reverted),
  }

  var files = language_files(catalog, checkout.english)
  check_edits_are_clear(catalog, files, checkout, choices, context)
  pulled = merge_edits(edit catalog, edit files, checkout, choices, context, edit findings)
  version_files = files_of_versions(catalog)
  proof steps_add_up(files, version_files, catalog, carried, checkout, choices, context)

  // Say what's still untranslated.
  findings.append(translation_problems(catalog, checkout.english))
  for file in files {
    findings.push(:coverage(file.language, file.lines.size, file.english.size))
  }

  Plan { files, version_files, synced: Synced.of(checkout.english, merged.agreed, pulled) }
}

fn merge_english(
  edit catalog: Catalog,
  checkout: Checkout,
  renamed: Renames,
  forced: Set<Text>,
  edit findings: List<Finding>,
) -> english.Merged {
  claim catalog.keeps_translations_of(old catalog)
  claim renames.approves_nothing_new(catalog, old catalog, renamed)
  claim renames.only_copies_or_shares(catalog, old catalog, renamed)
  claim renames.only_renames_link(catalog.links, (old catalog).links, renamed)
  claim sharing.is_in_step(catalog)
  claim if sharing.has_no_twins((old catalog).links, checkout.english) {
    sharing.has_no_twins(catalog.links, checkout.english)
  }

  claim english.has_merged(
    catalog,
    old catalog,
    checkout.synced.agreed_english(),
    checkout.english,
    forced,
  )
  claim english.only_moves_to_agreement(
    result.agreed,
    checkout.synced.agreed_english(),
    checkout.english,
    catalog,
  )

  claim every key, old_key in renamed {
    if checkout.english.has(key) { catalog.has_history_of(key, old catalog, old_key) }
  }

  // Linking comes first, since it goes by the English that the service had for each old key.
  sharing.link_renames(edit catalog, checkout.synced.english, checkout.english, renamed)
  agreed = checkout.synced.agreed_english()
  merged = english.merge(edit catalog, agreed, checkout.english, forced, edit findings)
  renames.carry_translations(edit catalog, renamed)
  report_renames(renamed, edit findings)
  spec copied = catalog
  prove copied.keeps_translations_of(old catalog)
  prove renames.only_copies(copied, old catalog, renamed)
  sharing.share(edit catalog, edit findings)
  proof copies_may_be_shared(catalog, copied, old catalog, renamed)
  merged
}

fn check_edits_are_clear(
  catalog: Catalog,
  files: [LanguageFile],
  checkout: Checkout,
  choices: Choices,
  context: edits.Context,
) {
  unclear = files.flat_map(file => {
    checkout.local(file.language, choices).unclear_edits(context, catalog, file)
  })

  if unclear.is_empty() { return }
  fail Failure.bad_input(
    "which English are the edits of [{unclear.join(", ")}] for? It has changed since the last sync. "
      + "Delete each line, or pass --keep LANGUAGES:KEY if it's right for the new English"
  )
}

// Returns the lines to record as pulled, in each language.
fn merge_edits(
  edit catalog: Catalog,
  edit files: List<LanguageFile>,
  checkout: Checkout,
  choices: Choices,
  context: edits.Context,
  edit findings: List<Finding>,
) -> Map<Text, Texts> {
  proved require are_from_service(files, catalog, checkout.english)
  proved require reverts.are_found(context.reverted, catalog, checkout.english, choices.reverted)
  claim catalog.only_adds_drafts_to(old catalog)
  claim language_file.are_files_for(files, checkout.english)
  claim every file in files { file.covers(old catalog) }
  claim every file in files {
    has_only_accepted_or_edited(
      file,
      old catalog,
      context.fetched,
      checkout,
      choices,
      context.renamed,
    )
  }

  claim if succeeds {
    every file in files {
      has_only_clear_lines(file, old catalog, checkout, choices, context)
    }
  }

  claim if succeeds {
    every file in files { reverts.are_made(choices.reverted, old catalog, file) }
  }

  var pulled = Map<Text, Texts>()
  for at, edit file in files {
    invariant every later in at..Language.all.size {
      catalog.adds_nothing_in(old catalog, Language.all[later])
    }

    local = checkout.local(file.language, choices)
    prove every key, _ in file.english {
      if context.reverted_line(file.language, key) is some(text) {
        reverts.is_way_back(choices.reverted, old catalog, file, key, text)
          and local.is_clear(context, old catalog, file, key, text)
      }
    }

    pulled[file.language.name] = edits.merge(edit catalog, edit file, local, context, edit findings)
    prove reverts.are_made(choices.reverted, old catalog, file)
    prove every key, text in file.lines { local.is_clear(context, old catalog, file, key, text) }

    local.check_no_edit_is_lost(context, catalog, file)
  }

  pulled
}

// A rename is listed as one change, and not as an addition and a removal.
fn report_renames(renamed: Renames, edit findings: List<Finding>) {
  old_keys = Set.of(renamed.values())
  findings.retain(finding => match finding {
    :added(key) | :reworded(key) => not renamed.has(key)
    :removed(key) => not old_keys.has(key)
    else => true
  })

  for key, old_key in renamed { findings.push(:renamed(old_key, key)) }
}

fn files_of_versions(catalog: Catalog) -> Map<VersionName, List<LanguageFile>> {
  claim every name, _ in result { catalog.versions.has(name) }
  claim every name, shipped in catalog.versions {
    result.get(name) is some(files) and are_from_service(files, catalog, shipped)
  }

  var version_files = Map<VersionName, List<LanguageFile>>()
  for name, shipped in catalog.versions { version_files[name] = language_files(catalog, shipped) }
  version_files
}

fn language_files(catalog: Catalog, english: Texts) -> List<LanguageFile> {
  claim are_from_service(result, catalog, english)

  Language.all.map(language => language_file.from_service(catalog, language, english))
}

// Lists the stale and refused translations. Wording that several versions share is listed once.
fn translation_problems(catalog: Catalog, current: Texts) -> List<Finding> {
  var problems = List<Finding>(), seen = Set<(Text, Text)>()
  for key, wording in current {
    seen.add((key, wording))
    problems.append(problems_of(catalog, key, wording, none))
  }

  for name, shipped in catalog.versions {
    for key, wording in shipped {
      if seen.add((key, wording)) { problems.append(problems_of(catalog, key, wording, name)) }
    }
  }

  problems
}

fn problems_of(catalog: Catalog, key: Str, wording: Str, version: Text?) -> List<Finding> {
  phrase = catalog.phrases.get(key) else return []
  var problems = List<Finding>()
  for language in Language.all {
    spot = Spot { language, key, version }
    if phrase.refused(language, wording) is some(text) {
      problems.push(:refused(spot, wording, text))
    } else if phrase.is_stale(language, wording) {
      problems.push(:stale(spot))
    }
  }

  problems
}

// A service never deletes a phrase or a translation. Syncing with the wrong one, or with one that
// has been restored from a backup, would empty the language files.
fn check_service(catalog: Catalog, synced: Synced) {
  claim succeeds
    == ((every key, _ in synced.english { catalog.phrases.has(key) })
      and synced.has_only_lines_from(catalog))

  for key, _ in synced.english {
    if not catalog.phrases.has(key) { fail wrong_service(key) }
  }

  // Any English will do, since merging two branches may have put a line beside a rewording.
  for language, lines in synced.translations {
    for key, text in lines {
      if not catalog.is_approved_for_any_english(key, language, text) {
        fail wrong_service("a translation of {key} ({language})")
      }
    }
  }
}

fn wrong_service(missing: Str) -> Failure {
  :service_failed("synced.json has {missing}, but the service doesn't. Is TRANSLATION_URL right?")
}

fn check_keys(catalog: Catalog, checkout: Checkout, choices: Choices) {
  claim if succeeds {
    every key, _ in choices.renames { checkout.english.has(key) }
  }

  for key, old_key in choices.renames {
    if not catalog.phrases.has(old_key) {
      fail Failure.bad_input("--rename: the service doesn't have {old_key}")
    }

    if not checkout.english.has(key) {
      fail Failure.bad_input("--rename: en.json doesn't have {key}")
    }
  }

  for key in choices.ours {
    if not catalog.phrases.has(key) and not checkout.english.has(key) {
      fail Failure.bad_input("--ours {key}: there's no such key")
    }
  }
}

fn check_renames(catalog: Catalog, checkout: Checkout, choices: Choices, renamed: Renames) {
  if not choices.unrelated {
    agreed = checkout.synced.agreed_english()
    renames.check_for_doubts(catalog, checkout.synced.english, agreed, checkout.english, renamed)
  }

  renames.check_for_mixups(catalog, renamed, choices.merged)
}
