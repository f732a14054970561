// What's proved about the line that's chosen for one phrase. These claims are in terms of the
// files, and not of PhraseLines, so they also check how that's put together. None of this is built
// into the program.
part of edits

proof fn edited_line_is_an_edit(
  local: Local,
  context: Context,
  catalog: Catalog,
  file: LanguageFile,
  key: Str,
) {
  require file.english.has(key), catalog.phrases.has(key)
  require catalog.phrases.has(context.renamed.get(key) else key)

  spec old_key = context.renamed.get(key) else key
  spec wording = file.english[key]
  spec phrase = local.phrase_lines(context, catalog, file, key, file.lines.get(key))
  claim if phrase.edited_line() is some(text) {
    local.is_edit(context, catalog, file, key, text)
      or (local.lines.get(key) == text
        and local.pulled.get(old_key) != text
        and old_key != key
        and catalog.records(key, file.language, wording, text)
        and context.fetched.has_draft(old_key, file.language, wording, text))
      or (local.is_unsent(context.fetched, file, key, old_key, text)
        and local.has_changed(file.english, key, old_key, text)
        and local.wrote_for_phrase(context, file, key, text))
  }

  // The key's own edit is only passed over for being left from another phrase.
  claim if local.lines.get(key) is some(text) and local.is_edit(context, catalog, file, key, text) {
    phrase.edited_line() == text
      or (old_key != key
        and local.was_sent_for_other(context.fetched, file, context.renamed, key, text)
        and not catalog.has_open_draft(key, file.language, wording, text))
  }
}

proof fn kept_line_is_the_phrases_own(
  local: Local,
  context: Context,
  catalog: Catalog,
  file: LanguageFile,
  key: Str,
) {
  require file.english.has(key), catalog.phrases.has(key)
  require catalog.phrases.has(context.renamed.get(key) else key)

  spec old_key = context.renamed.get(key) else key
  spec wording = file.english[key]
  spec phrase = local.phrase_lines(context, catalog, file, key, file.lines.get(key))
  claim if phrase.kept_line() is some(text) {
    local.lines.get(key) == text or local.lines.get(old_key) == text
  }

  // The key's own line is only passed over for being another phrase's.
  claim if local.lines.get(key) is some(text) {
    phrase.kept_line() == text
      or (old_key != key and catalog.is_outdated(key, file.language, wording, text))
  }

  // Without --revert, a line is named just if --keep names it and it isn't the service's.
  spec is_reverted = context.reverted_line(file.language, key) is not none
  claim if not is_reverted and phrase.named_line() is some(text) {
    local.kept.has(key)
      and local.wrote(file.english, key, context.renamed, text)
      and file.lines.get(key) != text
  }

  claim if not is_reverted
      and local.kept.has(key)
      and local.lines.get(key) is some(text)
      and not (context.renamed.has(key)
        and catalog.is_outdated(key, file.language, wording, text)) {
    phrase.named_line() == if file.lines.get(key) == text { none } else { text }
  }
}

// Whether the text may take the place of the service's line.
spec fn Local.may_choose(
  self,
  context: Context,
  catalog: Catalog,
  file: LanguageFile,
  key: Str,
  text: Str,
) -> Bool {
  context.reverted_line(file.language, key) == text
    or (@is_clear(context, catalog, file, key, text)
      and (@has_edit(catalog, file, context.renamed, key, text)
        or @moved(context.fetched, file, context.renamed, key, text)
        or (@wrote(file.english, key, context.renamed, text)
          and (@kept.has(key)
            or @is_unsent(context.fetched, file, key, context.renamed.get(key) else key, text)))))
}

// Returns the line that the key has to be left with, if the claims on `merge` say.
spec fn Local.required_line(
  self,
  context: Context,
  catalog: Catalog,
  file: LanguageFile,
  key: Str,
) -> Text? {
  if context.reverted_line(file.language, key) is some(reverted) { return reverted }
  text = try @lines.get(key)
  is_own_edit = @has_edit(catalog, file, context.renamed, key, text)
    and @is_clear(context, catalog, file, key, text)
    and not @was_sent_for_other(context.fetched, file, context.renamed, key, text)
  if is_own_edit or (@kept.has(key) and not context.renamed.has(key)) { text } else { none }
}
