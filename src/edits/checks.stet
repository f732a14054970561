// Stops a sync if it can't tell which English an edit is for, or if it would lose an edit.
part of edits

// Names each new edit whose English has changed since the last sync, apart from those that --keep
// answers for or --revert replaces. The files can't say whether it was written before that change
// or after it.
pub fn Local.unclear_edits(
  self,
  context: Context,
  catalog: Catalog,
  file: LanguageFile,
) -> List<Text> {
  // There's a question if `merge` wouldn't keep an edit, unless --keep has its phrase's new key,
  // or --revert replaces it and it can't be for any phrase that isn't reverted.
  claim if result.is_empty() {
    every key, text in @lines {
      if @has_edit(catalog, file, context.renamed, key, text) {
        @is_clear(context, catalog, file, key, text)
          or @is_kept_elsewhere(context.renamed, key)
          or context.replaces(file.language, key)
      }
    }
  }

  taken = @keys_of_kept_lines(context, catalog, file)
  unreverted = context.renamed.filter((key, _) => context.reverted_line(file.language, key) is none)
  passed_on = Set.of(unreverted.values())
  var unclear = List<Text>()
  for key, wording in file.english {
    invariant if unclear.is_empty() {
      every done, text in @lines {
        if not _rest.has(done) and @has_edit(catalog, file, context.renamed, done, text) {
          @is_clear(context, catalog, file, done, text)
            or taken.has(done)
            or context.replaces(file.language, done)
        }
      }
    }

    if @kept.has(key) or not @had_other_english(context, key, wording) { continue }
    phrase = @phrase_lines(context, catalog, file, key, file.lines.get(key))
    if phrase.name_if_unclear(taken, passed_on) is some(name) {
      unclear.push("{name} ({file.language.name})")
    }
  }

  unclear
}

// Whether either of the phrase's keys had other English before the sync. Few do, and only their
// lines can be unclear.
fn Local.had_other_english(self, context: Context, key: Str, wording: Str) -> Bool {
  if @synced_english.get(key) is some(was) and was != wording { return true }
  old_key = context.renamed.get(key) else key
  (@synced_english.get(old_key) else context.departed_english.get(old_key)) is some(was)
    and was != wording
}

// Returns each old key whose line --keep has chosen for a renamed phrase.
fn Local.keys_of_kept_lines(
  self,
  context: Context,
  catalog: Catalog,
  file: LanguageFile,
) -> Set<Text> {
  claim every old_key in result { @is_kept_elsewhere(context.renamed, old_key) }

  var old_keys = Set<Text>()
  for key in @kept {
    old_key = context.renamed.get(key) else continue
    phrase = @phrase_lines(context, catalog, file, key, file.lines.get(key))
    if phrase.named_line() is some(text) and phrase.old_key.line == text { old_keys.add(old_key) }
  }

  old_keys
}

// The line under a key in `taken` is known to be another phrase's. One under a key in `passed_on`
// may be for a phrase that isn't reverted, so this phrase's --revert doesn't answer for it.
fn PhraseLines.name_if_unclear(self, taken: Set<Text>, passed_on: Set<Text>) -> Text? {
  for key in [@new_key, @old_key] {
    if @kind_of(key) != :unclear or taken.has(key.name) { continue }
    is_new_key = key.name == @new_key.name
    if @reverted is none or (is_new_key and passed_on.has(key.name)) {
      return if is_new_key { "{key.name}" } else { "{key.name} -> {@new_key.name}" }
    }
  }

  none
}

// Stops the sync if an edit would leave the file without a word. `file` is as the sync leaves it.
pub fn Local.check_no_edit_is_lost(self, context: Context, catalog: Catalog, file: LanguageFile) {
  new_keys = context.renamed.keys().group_by(key => context.renamed[key])
  var lost = List<Text>()
  for key, text in @lines {
    if @pulled.get(key) == text or file.lines.get(key) == text { continue }
    heirs = new_keys.get(key) else []
    is_reverted = heirs.any(heir => context.reverted_line(file.language, heir) is not none)
    if is_reverted or heirs.any(heir => file.lines.get(heir) == text) { continue }

    // If its key leaves the app in this sync, that's listed. After a merge, it may have left
    // before.
    is_leaving = not heirs.is_empty() or @synced_english.has(key) or context.removed.has(key)
    may_go = file.english.has(key)
      or (is_leaving
        and ([key] + heirs).any(each => is_recorded(catalog, each, file.language, text)))
      or has_served_its_purpose(catalog, file, key, text)
    is_displaced = heirs.any(heir => {
      theirs = catalog.accepted(heir, file.language, file.english[heir])
      @phrase_lines(context, catalog, file, heir, theirs).is_displaced(text)
    })

    if not may_go or is_displaced { lost.push(key) }
  }

  if lost.is_empty() { return }
  fail Failure.bad_input(
    "{file.language.name}.json has edits for [{lost.join(", ")}], which en.json doesn't have, "
      + "or has for another phrase. Move each line to its phrase's key, or delete it"
  )
}

// Whether translators have accepted an edit that was sent, or a linked key has it in the file.
fn has_served_its_purpose(catalog: Catalog, file: LanguageFile, key: Str, text: Str) -> Bool {
  phrase = catalog.phrases.get(key) else return false
  phrase.has_text(file.language, text)
    and (phrase.accepted(file.language, phrase.english) == text
      or catalog.links.keys_with(key, phrase.english).any(other => file.lines.get(other) == text))
}

// Whether the old key's line is an edit that would have followed the rename, but for the new key's.
// --keep chooses between the two. If translators have just approved it, the conflict is listed.
fn PhraseLines.is_displaced(self, text: Str) -> Bool {
  not (@is_copy() or @is_kept or @new_approval() == text)
    and @is_known_for_wording(text)
    and not @is_pulled(text)
}
