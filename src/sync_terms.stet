// The terms that the claims about a sync are written in. None of this is built into the program.
part of sync

spec fn are_from_service(files: [LanguageFile], catalog: Catalog, english: Texts) -> Bool {
  language_file.are_files_for(files, english) and every file in files { file.is_from(catalog) }
}

spec fn has_only_accepted_or_edited(
  file: LanguageFile,
  catalog: Catalog,
  checkout: Checkout,
  renamed: Renames,
) -> Bool {
  every key, text in file.lines {
    file.english.get(key) is some(wording)
      and (catalog.accepted(key, file.language, wording) == text
        or checkout.local(file.language).wrote(key, renamed, text))
  }
}

// Whether the translators had approved this line for the file's English, under its key or old key.
spec fn was_approved(
  catalog: Catalog,
  renamed: Renames,
  file: LanguageFile,
  key: Str,
  text: Str,
) -> Bool {
  file.english.get(key) is some(wording)
    and (catalog.has_approved(key, file.language, wording, text)
      or (renamed.get(key) is some(old_key)
        and catalog.has_approved(old_key, file.language, wording, text)))
}

spec fn has_only_approved(file: LanguageFile, catalog: Catalog, renamed: Renames) -> Bool {
  every key, text in file.lines { was_approved(catalog, renamed, file, key, text) }
}

spec fn has_only_approved_or_edited(
  file: LanguageFile,
  catalog: Catalog,
  checkout: Checkout,
  renamed: Renames,
) -> Bool {
  every key, text in file.lines {
    was_approved(catalog, renamed, file, key, text)
      or checkout.local(file.language).wrote(key, renamed, text)
  }
}

proof fn accepted_lines_were_approved(
  file: LanguageFile,
  now: Catalog,
  before: Catalog,
  renamed: Renames,
) {
  require renames.approves_nothing_new(now, before, renamed)
  claim every key, text in file.lines {
    file.english.get(key) is some(wording)
      and (now.accepted(key, file.language, wording) != text
        or was_approved(before, renamed, file, key, text))
  }
}
