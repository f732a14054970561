// The terms that the claims about a sync are written in. None of this is built into the program.
part of sync

spec fn are_from_service(files: [LanguageFile], catalog: Catalog, english: Texts) -> Bool {
  language_file.are_files_for(files, english) and every file in files { file.is_from(catalog) }
}

spec fn has_only_accepted_or_edited(
  file: LanguageFile,
  catalog: Catalog,
  fetched: Catalog,
  checkout: Checkout,
  choices: Choices,
  renamed: Renames,
) -> Bool {
  every key, text in file.lines {
    file.english.get(key) is some(wording)
      and (catalog.accepted(key, file.language, wording) == text
        or checkout.local(file.language, choices).wrote(file.english, key, renamed, text)
        or checkout.local(file.language, choices).moved(fetched, file, renamed, key, text)
        or reverts.is_way_back(choices.reverted, catalog, file, key, text))
  }
}

// Whether the translators had approved this line for the file's English, under its key or one
// that's linked to it for that English, or under such a key's old key.
spec fn was_approved(
  catalog: Catalog,
  links: Links,
  renamed: Renames,
  file: LanguageFile,
  key: Str,
  text: Str,
) -> Bool {
  file.english.get(key) is some(wording) and any source: Text {
    links.are_linked(key, source, wording)
      and (catalog.has_approved_for_english(source, file.language, wording, text)
        or (renamed.get(source) is some(old_key)
          and catalog.has_approved_for_english(old_key, file.language, wording, text)))
  }
}

spec fn has_only_approved(
  file: LanguageFile,
  catalog: Catalog,
  links: Links,
  renamed: Renames,
) -> Bool {
  opaque
  every key, text in file.lines { was_approved(catalog, links, renamed, file, key, text) }
}

spec fn has_only_approved_or_edited(
  file: LanguageFile,
  catalog: Catalog,
  links: Links,
  checkout: Checkout,
  choices: Choices,
  renamed: Renames,
) -> Bool {
  opaque
  every key, text in file.lines {
    was_approved(catalog, links, renamed, file, key, text)
      or checkout.local(file.language, choices).wrote(file.english, key, renamed, text)
      or checkout.local(file.language, choices).moved(catalog, file, renamed, key, text)
  }
}

// Whether each line is known to be for the English that it's shown for. The service had it for that
// English, or the engineers have said so, or it's under a key that had no other at the last sync.
spec fn carries_nothing_over(
  file: LanguageFile,
  catalog: Catalog,
  links: Links,
  checkout: Checkout,
  choices: Choices,
  renamed: Renames,
) -> Bool {
  opaque
  local = checkout.local(file.language, choices)
  every key, text in file.lines {
    old_key = renamed.get(key) else key
    file.english.get(key) is some(wording)
      and (catalog.records(key, file.language, wording, text)
        or catalog.records(old_key, file.language, wording, text)
        or was_approved(catalog, links, renamed, file, key, text)
        or local.kept.has(key)
        or local.wrote_for(file.english, key, old_key, checkout.synced.english.get(old_key), text))
  }
}

spec fn has_only_clear_lines(
  file: LanguageFile,
  catalog: Catalog,
  checkout: Checkout,
  choices: Choices,
  context: edits.Context,
) -> Bool {
  opaque
  every key, text in file.lines {
    checkout.local(file.language, choices).is_clear(context, catalog, file, key, text)
  }
}

spec fn Synced.agreed(self, key: Str) -> Text? {
  if @conflicts.get(key) is some(agreed) { agreed } else { @english.get(key) }
}

// Whether each line that was pulled is still an approval on the service, for its key or its link.
spec fn Synced.has_only_lines_from(self, catalog: Catalog) -> Bool {
  opaque
  every language, lines in @translations {
    every key, text in lines {
      catalog.link_has_approved_for_any_english(key, language, text)
    }
  }
}

// Whether this records en.json, and only newly agrees on English that the service has too. If it
// took up their side of a conflict, the next sync would overwrite that.
spec fn Synced.follows(self, agreed: Texts, ours: Texts, now: Catalog) -> Bool {
  identical(@english, ours) and every key: Text {
    if @agreed(key) is some(wording) {
      agreed.get(key) == wording or (ours.get(key) == wording and now.has_current(key, wording))
    }
  }
}
