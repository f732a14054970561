// The terms that the claims about a sync are written in. None of this is built into the program.
part of sync

spec fn are_from_service(files: [LanguageFile], catalog: Catalog, english: Texts) -> Bool {
  language_file.are_files_for(files, english) and every file in files { file.is_from(catalog) }
}

spec fn has_only_accepted_or_edited(
  file: LanguageFile,
  catalog: Catalog,
  fetched: Catalog,
  checkout: Checkout,
  choices: Choices,
  renamed: Renames,
) -> Bool {
  every key, text in file.lines {
    file.english.get(key) is some(wording)
      and (catalog.accepted(key, file.language, wording) == text
        or checkout.local(file.language, choices).wrote(file.english, key, renamed, text)
        or checkout.local(file.language, choices).moved(fetched, file, renamed, key, text)
        or reverts.is_way_back(choices.reverted, catalog, file, key, text))
  }
}

// Whether the translators had approved this line for the file's English, under its key or one
// that's linked to it for that English, or under such a key's old key.
spec fn was_approved(
  catalog: Catalog,
  links: Links,
  renamed: Renames,
  file: LanguageFile,
  key: Str,
  text: Str,
) -> Bool {
  file.english.get(key) is some(wording) and any source: Text {
    links.are_linked(key, source, wording)
      and (catalog.has_approved_for_english(source, file.language, wording, text)
        or (renamed.get(source) is some(old_key)
          and catalog.has_approved_for_english(old_key, file.language, wording, text)))
  }
}

spec fn has_only_approved(
  file: LanguageFile,
  catalog: Catalog,
  links: Links,
  renamed: Renames,
) -> Bool {
  opaque
  every key, text in file.lines { was_approved(catalog, links, renamed, file, key, text) }
}

spec fn has_only_approved_or_edited(
  file: LanguageFile,
  catalog: Catalog,
  links: Links,
  checkout: Checkout,
  choices: Choices,
  renamed: Renames,
) -> Bool {
  opaque
  every key, text in file.lines {
    was_approved(catalog, links, renamed, file, key, text)
      or checkout.local(file.language, choices).wrote(file.english, key, renamed, text)
      or checkout.local(file.language, choices).moved(catalog, file, renamed, key, text)
  }
}

proof fn accepted_lines_were_approved(
  file: LanguageFile,
  now: Catalog,
  before: Catalog,
  checkout: Checkout,
  choices: Choices,
  renamed: Renames,
) {
  require renames.approves_nothing_new(now, before, renamed)
  claim if file.is_from(now) { has_only_approved(file, before, now.links, renamed) }
  claim if has_only_accepted_or_edited(file, now, before, checkout, choices, renamed) {
    has_only_approved_or_edited(file, before, now.links, checkout, choices, renamed)
  }

  prove every key, text in file.lines {
    file.english.get(key) is some(wording)
      and (not now.has_approved_for_english(key, file.language, wording, text)
        or was_approved(before, now.links, renamed, file, key, text))
  }
}

// Whether each line is known to be for the English that it's shown for. The service had it for that
// English, or the engineers have said so, or it's under a key that had no other at the last sync.
spec fn carries_nothing_over(
  file: LanguageFile,
  catalog: Catalog,
  links: Links,
  checkout: Checkout,
  choices: Choices,
  renamed: Renames,
) -> Bool {
  opaque
  local = checkout.local(file.language, choices)
  every key, text in file.lines {
    old_key = renamed.get(key) else key
    file.english.get(key) is some(wording)
      and (catalog.records(key, file.language, wording, text)
        or catalog.records(old_key, file.language, wording, text)
        or was_approved(catalog, links, renamed, file, key, text)
        or local.kept.has(key)
        or local.wrote_for(file.english, key, old_key, checkout.synced.english.get(old_key), text))
  }
}

spec fn has_only_clear_lines(
  file: LanguageFile,
  catalog: Catalog,
  checkout: Checkout,
  choices: Choices,
  context: edits.Context,
) -> Bool {
  opaque
  every key, text in file.lines {
    checkout.local(file.language, choices).is_clear(context, catalog, file, key, text)
  }
}

proof fn clear_lines_are_not_carried_over(
  file: LanguageFile,
  now: Catalog,
  before: Catalog,
  checkout: Checkout,
  choices: Choices,
  context: edits.Context,
) {
  require renames.only_copies_or_shares(now, before, context.renamed)
  require has_only_clear_lines(file, now, checkout, choices, context)
  claim carries_nothing_over(file, before, now.links, checkout, choices, context.renamed)
}

proof fn copies_may_be_shared(now: Catalog, copied: Catalog, before: Catalog, renamed: Renames) {
  require renames.only_copies(copied, before, renamed)
  require sharing.only_shares(now, copied), identical(now.links, copied.links)
  claim renames.only_copies_or_shares(now, before, renamed)
  claim renames.approves_nothing_new(now, before, renamed)
}

spec fn Synced.agreed(self, key: Str) -> Text? {
  if @conflicts.get(key) is some(agreed) { agreed } else { @english.get(key) }
}

// Whether each line that was pulled is still an approval on the service, for its key or its link.
spec fn Synced.has_only_lines_from(self, catalog: Catalog) -> Bool {
  opaque
  every language, lines in @translations {
    every key, text in lines {
      catalog.link_has_approved_for_any_english(key, language, text)
    }
  }
}

// Whether this records en.json, and only newly agrees on English that the service has too. If it
// took up their side of a conflict, the next sync would overwrite that.
spec fn Synced.follows(self, agreed: Texts, ours: Texts, now: Catalog) -> Bool {
  identical(@english, ours) and every key: Text {
    if @agreed(key) is some(wording) {
      agreed.get(key) == wording or (ours.get(key) == wording and now.has_current(key, wording))
    }
  }
}
