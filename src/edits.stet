// Lines that engineers have changed by hand in a language file. Such an edit stays in the file, and
// goes to the translators as a draft.
part edits/merge, edits/checks, edits/terms

import ./catalog { Catalog, Language, Phrase, Texts }
import ./failure { Failure }
import ./language_file { LanguageFile }
import ./renames { Renames }
import ./reverts { Reverts }
import ./report { Finding, Spot }

// A language file as the engineers left it.
pub data Local {
  lines: Texts,
  pulled: Texts,  // the service's lines at the last sync, which show which side has changed one
  synced_english: Texts,  // what en.json had then
  kept: Set<Text>,  // the keys that --keep names
}

// What the sync has worked out before it comes to the edits. It's the same for every language.
pub data Context {
  fetched: Catalog,  // the catalog from before renames mixed their keys' histories
  renamed: Renames,
  departed_english: Texts,  // the service's English for each old key that left in an earlier sync
  removed: Set<Text>,       // the keys that this sync removes
  forced: Set<Text>,        // the keys that --ours names
  reverted: Reverts,
}

pub fn Context.reverted_line(self, language: Language, key: Str) -> Str? {
  (try @reverted.get(language)).get(key)
}

// Whether the last sync got this text from the service, under either of the phrase's keys.
fn Local.had(self, key: Str, old_key: Str, text: Str) -> Bool {
  @pulled.get(key) == text or @pulled.get(old_key) == text
}

// Whether a line under one of the phrase's keys is the service's from the last sync, and so isn't
// an edit. When engineers rename a key in en.json, they may or may not move its line in this file.
fn Local.is_pulled(
  self,
  fetched: Catalog,
  phrase: Phrase,
  file: LanguageFile,
  key: Str,
  old_key: Str,
  text: Str,
) -> Bool {
  if @pulled.get(old_key) == text {
    is_changed = @lines.get(key) == text and @pulled.get(key) != text
    return not (is_changed and @synced_english.get(key) == file.english[key])
  }

  if @pulled.get(key) != text { return false }

  // Only the new key had pulled this text. It can't have been moved to the old key, unless another
  // phrase has taken that key.
  is_taken = file.english.get(old_key) is some(now) and @synced_english.get(old_key) != now
  if @lines.get(old_key) == text and not is_taken { return false }
  not @is_edit_of_old_key(fetched, phrase, file, key, old_key, text)
}

// A line with the text that the new key had pulled may still be that, or be the old key's edit.
// It's the edit if the phrase has no other line, and the service or the file bears that out.
fn Local.is_edit_of_old_key(
  self,
  fetched: Catalog,
  phrase: Phrase,
  file: LanguageFile,
  key: Str,
  old_key: Str,
  text: Str,
) -> Bool {
  wording = file.english[key]
  is_sent = @synced_english.get(old_key) == wording
    and fetched.phrases[old_key].has_open_draft(file.language, wording, text)
    and phrase.has_open_draft(file.language, wording, text)
  is_unmoved = @lines.get(old_key) == text
  is_swap = file.english.has(old_key) and file.english.get(old_key) == @synced_english.get(key)

  // If the lines had been swapped along with the keys, the old key would have one.
  other_key = if is_unmoved { key } else { old_key }
  other = @lines.get(other_key) else return is_sent and (is_unmoved or not is_swap)
  may_be_its_line = @pulled.get(old_key) == other
    or phrase.has_text_for(file.language, wording, other)
    or is_new_edit(phrase, file, key, other_key, other)
  if other == text or not may_be_its_line { return is_sent or is_unmoved }

  // The line under the new key may yet be an edit of the phrase that had that key.
  is_sent and is_unmoved and @is_left_over(fetched, phrase, file, key, other)
}

// Whether the text is an edit that was sent for other English which the key had at the last sync,
// and not for the English that it has now.
fn Local.is_left_over(
  self,
  fetched: Catalog,
  phrase: Phrase,
  file: LanguageFile,
  key: Str,
  text: Str,
) -> Bool {
  @synced_english.get(key) is some(was)
    and was != file.english[key]
    and fetched.phrases[key].has_open_draft(file.language, was, text)
    and not phrase.has_open_draft(file.language, file.english[key], text)
}

// Returns the line that --keep means for each of its keys, unless there's none or it's the
// service's.
fn Local.kept_lines(self, context: Context, catalog: Catalog, file: LanguageFile) -> Texts {
  claim every key, text in result {
    @kept.has(key)
      and @wrote(file.english, key, context.renamed, text)
      and file.lines.get(key) != text
  }

  // The key's own line is only passed over for being another phrase's.
  claim every key, text in @lines {
    if @kept.has(key)
        and file.english.get(key) is some(wording)
        and not (context.renamed.has(key)
          and catalog.is_outdated(key, file.language, wording, text)) {
      result.get(key) == if file.lines.get(key) == text { none } else { text }
    }
  }

  var kept = Texts()
  for key in @kept {
    invariant every done, text in @lines {
      if @kept.has(done)
          and not _rest.has(done)
          and file.english.get(done) is some(wording)
          and not (context.renamed.has(done)
            and catalog.is_outdated(done, file.language, wording, text)) {
        kept.get(done) == if file.lines.get(done) == text { none } else { text }
      }
    }

    invariant every done, _ in kept { not _rest.has(done) }

    old_key = context.renamed.get(key) else key
    text = @line_to_keep(context, catalog, file, key, old_key) else continue
    if file.lines.get(key) != text { kept[key] = text }
  }

  kept
}

// The line under the new key comes first. But the new key may have been another phrase's, and the
// old key may be another's now, so the line under either may belong to that phrase.
fn Local.line_to_keep(
  self,
  context: Context,
  catalog: Catalog,
  file: LanguageFile,
  key: Str,
  old_key: Str,
) -> Text? {
  claim if result is some(text) { @lines.get(key) == text or @lines.get(old_key) == text }
  claim if @lines.get(key) is some(text) and file.english.get(key) is some(wording) {
    result == text or (old_key != key and catalog.is_outdated(key, file.language, wording, text))
  }

  own = @lines.get(key)
  inherited = @lines.get(old_key) else return own
  if is_only_for(
    catalog,
    file.language,
    old_key,
    inherited,
    file.english.get(old_key),
    @old_wording(context, old_key),
  ) {
    return own
  }

  if own is some(text)
      and not is_only_for(
        catalog,
        file.language,
        key,
        text,
        @synced_english.get(key),
        file.english.get(key),
      ) {
    return text
  }

  inherited
}

// Whether the service has this text for one English of the key, and not for the other.
fn is_only_for(
  catalog: Catalog,
  language: Language,
  key: Str,
  text: Str,
  english: Str?,
  other: Str?,
) -> Bool {
  phrase = catalog.phrases.get(key) else return false
  english is some(wording)
    and phrase.has_text_for(language, wording, text)
    and not (other is some(rival) and phrase.has_text_for(language, rival, text))
}

// Returns the engineers' lines, under either of the phrase's keys, that were for other wording.
fn Local.stale_lines(
  self,
  fetched: Catalog,
  phrase: Phrase,
  file: LanguageFile,
  key: Str,
  old_key: Str,
) -> List<Text> {
  var stale = List<Text>()
  for line_key in [key, old_key] {
    text = @lines.get(line_key) else continue
    is_for_other_wording = phrase.has_text(file.language, text)
      and not phrase.has_text_for(file.language, file.english[key], text)
    if is_for_other_wording and not @is_pulled(fetched, phrase, file, key, old_key, text) {
      stale.push_unique(text)
    }
  }

  // An edit of the phrase that had the new key is listed, though this phrase may have its text too.
  if old_key != key
      and @lines.get(key) is some(text)
      and @pulled.get(key) != text
      and @is_left_over(fetched, phrase, file, key, text) {
    stale.push_unique(text)
  }

  stale
}

// Returns the engineers' own translation of a phrase, if it isn't the service's.
fn Local.edited_line(
  self,
  context: Context,
  phrase: Phrase,
  file: LanguageFile,
  key: Str,
  old_key: Str,
) -> Text? {
  proved require old_key == (context.renamed.get(key) else key)
  claim if result is some(text) {
    @is_edit(context, phrase, file, key, text)
      or (file.english.get(key) is some(wording)
        and @lines.get(key) == text
        and @pulled.get(old_key) != text
        and old_key != key
        and phrase.has_text_for(file.language, wording, text)
        and context.fetched.has_draft(old_key, file.language, wording, text))
      or (@is_unsent(context.fetched, file, key, old_key, text)
        and @has_changed(file.english, key, old_key, text)
        and @wrote_for_phrase(context, file, key, text))
  }

  claim if @lines.get(key) is some(text) and @is_edit(context, phrase, file, key, text) {
    result == text or (old_key != key and @is_left_over(context.fetched, phrase, file, key, text))
  }

  // The line under the new key comes first, unless it's left from another phrase that had the key.
  wording = file.english[key]
  is_left_over =
    @lines.get(key) is some(own) and @is_left_over(context.fetched, phrase, file, key, own)
  for line_key in if is_left_over { [old_key, key] } else { [key, old_key] } {
    text = @lines.get(line_key) else continue
    if @is_pulled(context.fetched, phrase, file, key, old_key, text) { continue }
    if file.lines.get(key) == text {
      // The key's own edit doesn't give way to the old key's, though it's now the service's line.
      // Nor does a copy's line, which a sync that was cut short may have saved.
      is_copy = file.english.get(old_key) == wording
      if line_key == key and (is_copy or @synced_english.get(key) == wording) { return none }
      continue
    }

    if phrase.has_text_for(file.language, wording, text) { return text }

    is_clear = @kept.has(key) or not @is_reworded(context, line_key, old_key, wording)
    if is_clear and is_new_edit(phrase, file, key, line_key, text) { return text }

    // What the other key had for other English doesn't make a new line stale.
    is_plain = @old_wording(context, old_key) == wording
      and (line_key == old_key or @synced_english.get(key) == wording)
    is_unsent = not is_recorded(context.fetched, line_key, file.language, text)
    if is_plain and is_unsent and belongs_to(file, key, line_key) { return text }
  }

  none
}

// Whether the line under `line_key` is this key's, since no other phrase has it.
fn belongs_to(file: LanguageFile, key: Str, line_key: Str) -> Bool {
  line_key == key or not file.english.has(line_key)
}

// Whether the line under `line_key` belongs to this key, and the service hasn't seen it.
fn is_new_edit(phrase: Phrase, file: LanguageFile, key: Str, line_key: Str, text: Str) -> Bool {
  belongs_to(file, key, line_key) and not phrase.has_text(file.language, text)
}

// Whether the line under `line_key` stood for other wording at the last sync. If that key is new,
// the line may have been moved there from the old key.
fn Local.is_reworded(self, context: Context, line_key: Str, old_key: Str, wording: Str) -> Bool {
  (@synced_english.get(line_key) else @old_wording(context, old_key)) is some(was)
    and was != wording
}

// Returns the English that a phrase had under its old key.
fn Local.old_wording(self, context: Context, old_key: Str) -> Str? {
  @synced_english.get(old_key) else context.departed_english.get(old_key)
}

fn is_recorded(catalog: Catalog, key: Str, language: Language, text: Str) -> Bool {
  catalog.phrases.get(key) is some(phrase) and phrase.has_text(language, text)
}
