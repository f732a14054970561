// Stops a sync if it can't tell which English an edit is for, or if it would lose an edit.
part of edits

// Names each new edit whose English has changed since the last sync, apart from those that --keep
// answers for or --revert replaces. The files can't say whether it was written before that change
// or after it.
pub fn Local.unclear_edits(
  self,
  context: Context,
  catalog: Catalog,
  file: LanguageFile,
) -> List<Text> {
  // There's a question if `merge` wouldn't keep an edit, unless --keep has its phrase's new key,
  // or --revert replaces it and it can't be for any phrase that isn't reverted.
  claim if result.is_empty() {
    every key, text in @lines {
      if @has_edit(catalog, file, context.renamed, key, text) {
        @is_clear(context, catalog, file, key, text)
          or @is_kept_elsewhere(context.renamed, key)
          or context.replaces(file.language, key)
      }
    }
  }

  // If a kept line is under an old key, it isn't for the phrase that has that key now.
  var taken = Set<Text>()
  for key, text in @kept_lines(context, catalog, file) {
    invariant every old_key in taken { @is_kept_elsewhere(context.renamed, old_key) }

    if context.renamed.get(key) is some(old_key) and @lines.get(old_key) == text {
      taken.add(old_key)
    }
  }

  // The line under such a key may be for a phrase that --revert doesn't name.
  passed_on = Set.of(
    context.renamed.filter((key, _) => context.reverted_line(file.language, key) is none).values()
  )
  var unclear = List<Text>()
  for key, wording in file.english {
    invariant if unclear.is_empty() {
      every done, text in @lines {
        if not _rest.has(done) and @has_edit(catalog, file, context.renamed, done, text) {
          @is_clear(context, catalog, file, done, text)
            or taken.has(done)
            or context.replaces(file.language, done)
        }
      }
    }

    if @kept.has(key) { continue }
    old_key = context.renamed.get(key) else key
    for line_key in [key, old_key] {
      if taken.has(line_key) or not @is_reworded(context, line_key, old_key, wording) { continue }
      if context.reverted_line(file.language, key) is not none
          and (line_key != key or not passed_on.has(key)) {
        continue
      }

      text = @lines.get(line_key) else continue
      phrase = catalog.phrases[key]
      if not @is_pulled(context.fetched, phrase, file, key, old_key, text)
          and is_new_edit(phrase, file, key, line_key, text) {
        name = if line_key == key { "{key}" } else { "{old_key} -> {key}" }
        unclear.push("{name} ({file.language.name})")
        break
      }
    }
  }

  unclear
}

// Stops the sync if an edit would leave the file without a word. `file` is as the sync leaves it.
pub fn Local.check_no_edit_is_lost(self, context: Context, catalog: Catalog, file: LanguageFile) {
  new_keys = context.renamed.keys().group_by(key => context.renamed[key])
  var lost = List<Text>()
  for key, text in @lines {
    if @pulled.get(key) == text or file.lines.get(key) == text { continue }
    heirs = new_keys.get(key) else []
    if heirs.any(
      heir => context.reverted_line(file.language, heir) is not none or file.lines.get(heir) == text
    ) {
      continue
    }

    // If its key leaves the app in this sync, that's listed. After a merge, it may have left
    // before.
    is_leaving = not heirs.is_empty() or @synced_english.has(key) or context.removed.has(key)
    may_go = file.english.has(key)
      or (is_leaving
        and ([key] + heirs).any(each => is_recorded(catalog, each, file.language, text)))
      or has_served_its_purpose(catalog, file, key, text)
    if not may_go
        or heirs.any(heir => @is_displaced(context.fetched, catalog, file, heir, key, text)) {
      lost.push(key)
    }
  }

  if lost.is_empty() { return }
  fail Failure.bad_input(
    "{file.language.name}.json has edits for [{lost.join(", ")}], which en.json doesn't have, "
      + "or has for another phrase. Move each line to its phrase's key, or delete it"
  )
}

// Whether translators have accepted an edit that was sent, or a linked key has it in the file.
fn has_served_its_purpose(catalog: Catalog, file: LanguageFile, key: Str, text: Str) -> Bool {
  phrase = catalog.phrases.get(key) else return false
  phrase.has_text(file.language, text)
    and (phrase.accepted(file.language, phrase.english) == text
      or catalog.links.keys_with(key, phrase.english).any(other => file.lines.get(other) == text))
}

// Whether the old key's line is an edit that would have followed the rename, but for the new key's.
// --keep chooses between the two. If translators have just approved it, the conflict is listed.
fn Local.is_displaced(
  self,
  fetched: Catalog,
  catalog: Catalog,
  file: LanguageFile,
  key: Str,
  old_key: Str,
  text: Str,
) -> Bool {
  phrase = catalog.phrases[key]
  wording = file.english[key]
  is_copy = file.english.get(old_key) == wording
  is_theirs = phrase.accepted(file.language, wording) == text and not @had(key, old_key, text)
  not (is_copy or is_theirs or @kept.has(key))
    and phrase.has_text_for(file.language, wording, text)
    and not @is_pulled(fetched, phrase, file, key, old_key, text)
}
