// Lines that engineers have changed by hand in a language file. Such an edit stays in the file, and
// goes to the translators as a draft.
import ./catalog { Catalog, Language, Phrase, Texts }
import ./failure { Failure }
import ./language_file { LanguageFile }
import ./renames { Renames }
import ./report { Finding, Spot }

// A language file as the engineers left it.
pub data Local {
  lines: Texts,
  pulled: Texts,  // the service's lines at the last sync, which show which side has changed one
  synced_english: Texts,  // what en.json had then
  kept: Set<Text>,  // the keys that --keep names
  reverted: Set<Text>,  // the keys that --revert names
}

// Whether the engineers have this text under one of the phrase's keys, and either they've said to
// keep it, or the last sync didn't get it from the service.
pub spec fn Local.wrote(self, english: Texts, key: Str, renamed: Renames, text: Str) -> Bool {
  old_key = renamed.get(key) else key
  @has_changed(english, key, old_key, text)
    or (@kept.has(key) and (@lines.get(key) == text or @lines.get(old_key) == text))
}

// Whether one of the phrase's keys has this text, and didn't pull it. The old key's pulled line may
// have been moved to the new key, so it only counts there if that key's English is unchanged.
spec fn Local.has_changed(self, english: Texts, key: Str, old_key: Str, text: Str) -> Bool {
  (@lines.get(old_key) == text and @pulled.get(old_key) != text)
    or (@lines.get(key) == text
      and @pulled.get(key) != text
      and (@pulled.get(old_key) != text or @synced_english.get(key) == english.get(key)))
}

// Whether this is a sent edit that may have been moved from the old key to the new one.
pub spec fn Local.moved(
  self,
  fetched: Catalog,
  file: LanguageFile,
  renamed: Renames,
  key: Str,
  text: Str,
) -> Bool {
  renamed.get(key) is some(old_key)
    and @lines.get(key) == text
    and @pulled.get(old_key) != text
    and file.english.get(key) is some(wording)
    and fetched.has_draft(old_key, file.language, wording, text)
}

// Whether the text is under one of the phrase's keys, and the service hasn't seen it under that
// key.
spec fn Local.is_unsent(
  self,
  fetched: Catalog,
  file: LanguageFile,
  key: Str,
  old_key: Str,
  text: Str,
) -> Bool {
  (@lines.get(key) == text and not is_recorded(fetched, key, file.language, text))
    or (@lines.get(old_key) == text and not is_recorded(fetched, old_key, file.language, text))
}

// Whether the engineers have this text under one of the phrase's keys, which had no other English
// at the last sync. If the phrase's key is new, it stands for the old one.
pub spec fn Local.wrote_for(
  self,
  english: Texts,
  earlier: Texts,
  key: Str,
  old_key: Str,
  text: Str,
) -> Bool {
  wording = english.get(key)
  old_key_agrees = not earlier.has(old_key) or earlier.get(old_key) == wording
  key_agrees = if earlier.has(key) { earlier.get(key) == wording } else { old_key_agrees }
  (@lines.get(key) == text and key_agrees)
    or (@lines.get(old_key) == text and old_key_agrees and not english.has(old_key))
}

// Whether the key's line is the engineers' own, and isn't left over from other wording.
spec fn Local.has_edit(
  self,
  catalog: Catalog,
  file: LanguageFile,
  renamed: Renames,
  key: Str,
  text: Str,
) -> Bool {
  file.english.get(key) is some(wording)
    and file.lines.get(key) != text
    and @wrote(file.english, key, renamed, text)
    and not catalog.is_outdated(key, file.language, wording, text)
}

// Whether the key has passed to this phrase from another, for which the text is a draft.
spec fn Local.was_sent_for_other(
  self,
  fetched: Catalog,
  file: LanguageFile,
  renamed: Renames,
  key: Str,
  text: Str,
) -> Bool {
  renamed.has(key)
    and @synced_english.get(key) is some(was)
    and file.english.get(key) != was
    and fetched.has_draft(key, file.language, was, text)
}

// Whether --revert names the key, and this is the text that it goes back to.
pub spec fn Local.reverts_to(
  self,
  catalog: Catalog,
  file: LanguageFile,
  key: Str,
  text: Str,
) -> Bool {
  @reverted.has(key)
    and file.english.get(key) is some(wording)
    and catalog.goes_back_to(key, file.language, wording, text)
    and catalog.has_approved_for_english(key, file.language, wording, text)
}

// Whether the file has the earlier text for each key that --revert names.
pub spec fn Local.has_reverted(self, catalog: Catalog, file: LanguageFile) -> Bool {
  every key in @reverted {
    file.lines.get(key) is some(text) and @reverts_to(catalog, file, key, text)
  }
}

// Whether the text is known to be for the key's present English: the service has it for that, or
// the engineers have said so, or they can't have written it for any other.
pub spec fn Local.is_clear(
  self,
  catalog: Catalog,
  file: LanguageFile,
  earlier: Texts,
  renamed: Renames,
  key: Str,
  text: Str,
) -> Bool {
  file.english.get(key) is some(wording)
    and (catalog.records(key, file.language, wording, text)
      or @kept.has(key)
      or @wrote_for(file.english, earlier, key, renamed.get(key) else key, text))
}

// Puts the engineers' edits into a file of the service's translations, and returns the lines to
// record as pulled. `earlier` is from Checkout.earlier_english, and `fetched` is the catalog from
// before renames mixed their keys' histories. For the keys in `forced`, an edit isn't in conflict
// with what the service has now. Nor is a reverted line, which is the answer to that.
pub fn merge(
  edit catalog: Catalog,
  edit file: LanguageFile,
  fetched: Catalog,
  local: Local,
  reverted_lines: Texts,
  earlier: Texts,
  renamed: Renames,
  forced: Set<Text>,
  edit findings: List<Finding>,
) -> Texts {
  claim catalog.only_adds_drafts_to(old catalog)
  claim file.language == (old file).language and identical(file.english, (old file).english)
  claim every key, _ in (old file).lines { file.lines.has(key) }

  // Only an edit replaces the service's line, and the translators get it too.
  claim every key, text in file.lines {
    (old file).lines.get(key) == text
      or local.has_edit(old catalog, old file, renamed, key, text)
      or local.moved(fetched, old file, renamed, key, text)
      or (local.wrote(file.english, key, renamed, text)
        and (local.kept.has(key)
          or local.is_unsent(fetched, old file, key, renamed.get(key) else key, text)))
      or reverted_lines.get(key) == text
  }

  claim if succeeds {
    every key, text in reverted_lines { not file.english.has(key) or file.lines.get(key) == text }
  }

  claim if succeeds {
    every key, text in file.lines {
      (old file).lines.get(key) == text
        or (file.english.get(key) is some(wording)
          and catalog.awaits_review(key, file.language, wording, text))
    }
  }

  claim every key, text in file.lines {
    (old file).lines.get(key) == text
      or local.is_clear(old catalog, old file, earlier, renamed, key, text)
      or reverted_lines.get(key) == text
  }

  claim every other: Language {
    other == file.language or catalog.adds_nothing_in(old catalog, other)
  }

  // Only --revert overwrites an edit that's known to be for this phrase and this English.
  claim if succeeds {
    every key, text in local.lines {
      if local.has_edit(old catalog, old file, renamed, key, text)
          and local.is_clear(old catalog, old file, earlier, renamed, key, text)
          and not local.was_sent_for_other(fetched, old file, renamed, key, text)
          and not reverted_lines.has(key) {
        file.lines.get(key) == text
      }
    }
  }

  // The same goes for a line that they've said to keep, whatever the service has it for.
  claim if succeeds {
    every key, text in local.lines {
      if local.kept.has(key)
          and file.english.has(key)
          and not renamed.has(key)
          and not reverted_lines.has(key) {
        file.lines.get(key) == text
      }
    }
  }

  // The next sync won't take an edit for a line that was pulled, and so replace it.
  claim if succeeds {
    every key, text in file.lines { (old file).lines.get(key) == text or result.get(key) != text }
  }

  kept_lines = local.kept_lines(catalog, file, earlier, renamed)
  accepted = copy file.lines
  var next_pulled = copy accepted
  wordings = copy file.english
  for key, wording in wordings {
    invariant file.language == (old file).language and identical(file.english, (old file).english)
    invariant every other, _ in file.english {
      if _rest.has(other) {
        file.lines.get(other) == accepted.get(other)
          and identical(catalog.phrases.get(other), (old catalog).phrases.get(other))
      }
    }

    invariant every done, text in file.lines {
      accepted.get(done) == text
        or local.has_edit(old catalog, old file, renamed, done, text)
        or local.moved(fetched, old file, renamed, done, text)
        or (local.wrote(file.english, done, renamed, text)
          and (local.kept.has(done)
            or local.is_unsent(fetched, old file, done, renamed.get(done) else done, text)))
        or reverted_lines.get(done) == text
    }

    invariant every done, text in reverted_lines {
      _rest.has(done) or not file.english.has(done) or file.lines.get(done) == text
    }

    invariant every done, text in file.lines {
      accepted.get(done) == text
        or (file.english.get(done) is some(english)
          and catalog.awaits_review(done, file.language, english, text))
    }

    invariant every done, text in file.lines {
      accepted.get(done) == text
        or local.is_clear(old catalog, old file, earlier, renamed, done, text)
        or reverted_lines.get(done) == text
    }

    invariant every other: Language {
      other == file.language or catalog.adds_nothing_in(old catalog, other)
    }

    invariant every done, text in local.lines {
      if not _rest.has(done)
          and local.has_edit(old catalog, old file, renamed, done, text)
          and local.is_clear(old catalog, old file, earlier, renamed, done, text)
          and not local.was_sent_for_other(fetched, old file, renamed, done, text)
          and not reverted_lines.has(done) {
        file.lines.get(done) == text
      }
    }

    invariant every done, text in local.lines {
      if not _rest.has(done)
          and local.kept.has(done)
          and file.english.has(done)
          and not renamed.has(done)
          and not reverted_lines.has(done) {
        file.lines.get(done) == text
      }
    }

    invariant every done, text in file.lines {
      accepted.get(done) == text or next_pulled.get(done) != text
    }

    invariant every other, _ in file.english {
      if _rest.has(other) { next_pulled.get(other) == accepted.get(other) }
    }

    spot = Spot { language: file.language, key }
    old_key = renamed.get(key) else key
    edit phrase = catalog.phrases[key]
    named_line = reverted_lines.get(key) else kept_lines.get(key)
    chosen = named_line else local.edited_line(fetched, phrase, file, earlier, key, old_key)
    for text in local.stale_lines(fetched, phrase, file, key, old_key) {
      if (chosen else accepted.get(key)) != text { findings.push(:stale_edit(spot, text)) }
    }

    ours = chosen else continue

    // A sync that's run again finds what it reverted under the old key, and mustn't pass that on.
    has_other_line = local.lines.get(key) is some(own) and own != ours
    if named_line is none and has_other_line and reverted_lines.get(old_key) == ours { continue }

    if not file.put(key, ours) {
      fail Failure.bad_input("{spot.language.name}.json: {key}: {report.misfit(wording, ours)}")
    }

    phrase.propose(spot.language, wording, ours, catalog.revision)
    is_reverted = reverted_lines.has(key)
    if is_reverted { findings.push(:reverted(spot, ours)) }
    theirs = accepted.get(key)
    is_settled = is_reverted or forced.has(key)
    if theirs is some(text) and not local.had(key, old_key, text) and not is_settled {
      findings.push(:translation_conflict(spot, ours, text))

      // What was pulled before is kept, so that the conflict is listed until somebody settles it.
      // But if that's our line, by --keep, the next sync would take it for one that was pulled.
      next_pulled.swap_remove(key)
      if (local.pulled.get(old_key) else local.pulled.get(key)) is some(was) and was != ours {
        next_pulled[key] = was
      }
    } else {
      findings.push(:awaits_approval(spot))
    }
  }

  next_pulled
}

// Whether the last sync got this text from the service, under either of the phrase's keys.
fn Local.had(self, key: Str, old_key: Str, text: Str) -> Bool {
  @pulled.get(key) == text or @pulled.get(old_key) == text
}

// Whether a line under one of the phrase's keys is the service's from the last sync, and so isn't
// an edit. When engineers rename a key in en.json, they may or may not move its line in this file.
fn Local.is_pulled(
  self,
  fetched: Catalog,
  phrase: Phrase,
  file: LanguageFile,
  key: Str,
  old_key: Str,
  text: Str,
) -> Bool {
  if @pulled.get(old_key) == text {
    is_changed = @lines.get(key) == text and @pulled.get(key) != text
    return not (is_changed and @synced_english.get(key) == file.english[key])
  }

  if @pulled.get(key) != text { return false }

  // Only the new key had pulled this text. It can't have been moved to the old key, unless another
  // phrase has taken that key.
  is_taken = file.english.get(old_key) is some(now) and @synced_english.get(old_key) != now
  if @lines.get(old_key) == text and not is_taken { return false }
  not @is_edit_of_old_key(fetched, phrase, file, key, old_key, text)
}

// A line with the text that the new key had pulled may still be that, or be the old key's edit.
// It's the edit if the phrase has no other line, and the service or the file bears that out.
fn Local.is_edit_of_old_key(
  self,
  fetched: Catalog,
  phrase: Phrase,
  file: LanguageFile,
  key: Str,
  old_key: Str,
  text: Str,
) -> Bool {
  wording = file.english[key]
  is_sent = @synced_english.get(old_key) == wording
    and fetched.phrases[old_key].has_open_draft(file.language, wording, text)
    and phrase.has_open_draft(file.language, wording, text)
  is_unmoved = @lines.get(old_key) == text
  is_swap = file.english.has(old_key) and file.english.get(old_key) == @synced_english.get(key)

  // If the lines had been swapped along with the keys, the old key would have one.
  other_key = if is_unmoved { key } else { old_key }
  other = @lines.get(other_key) else return is_sent and (is_unmoved or not is_swap)
  may_be_its_line = @pulled.get(old_key) == other
    or phrase.has_text_for(file.language, wording, other)
    or is_new_edit(phrase, file, key, other_key, other)
  if other == text or not may_be_its_line { return is_sent or is_unmoved }

  // The line under the new key may yet be an edit of the phrase that had that key.
  is_sent and is_unmoved and @is_left_over(fetched, phrase, file, key, other)
}

// Whether the text is an edit that was sent for other English which the key had at the last sync,
// and not for the English that it has now.
fn Local.is_left_over(
  self,
  fetched: Catalog,
  phrase: Phrase,
  file: LanguageFile,
  key: Str,
  text: Str,
) -> Bool {
  @synced_english.get(key) is some(was)
    and was != file.english[key]
    and fetched.phrases[key].has_open_draft(file.language, was, text)
    and not phrase.has_open_draft(file.language, file.english[key], text)
}

// Returns the line that --keep means for each of its keys, unless there's none or it's the
// service's.
fn Local.kept_lines(
  self,
  catalog: Catalog,
  file: LanguageFile,
  earlier: Texts,
  renamed: Renames,
) -> Texts {
  claim every key, text in result {
    @kept.has(key) and @wrote(file.english, key, renamed, text) and file.lines.get(key) != text
  }

  // The key's own line is only passed over for being another phrase's.
  claim every key, text in @lines {
    if @kept.has(key)
        and file.english.get(key) is some(wording)
        and not (renamed.has(key) and catalog.is_outdated(key, file.language, wording, text)) {
      result.get(key) == if file.lines.get(key) == text { none } else { text }
    }
  }

  var kept = Texts()
  for key in @kept {
    invariant every done, text in @lines {
      if @kept.has(done)
          and not _rest.has(done)
          and file.english.get(done) is some(wording)
          and not (renamed.has(done) and catalog.is_outdated(done, file.language, wording, text)) {
        kept.get(done) == if file.lines.get(done) == text { none } else { text }
      }
    }

    invariant every done, _ in kept { not _rest.has(done) }

    old_key = renamed.get(key) else key
    text = @line_to_keep(catalog, file, earlier, key, old_key) else continue
    if file.lines.get(key) != text { kept[key] = text }
  }

  kept
}

// The line under the new key comes first. But the new key may have been another phrase's, and the
// old key may be another's now, so the line under either may belong to that phrase.
fn Local.line_to_keep(
  self,
  catalog: Catalog,
  file: LanguageFile,
  earlier: Texts,
  key: Str,
  old_key: Str,
) -> Text? {
  claim if result is some(text) { @lines.get(key) == text or @lines.get(old_key) == text }
  claim if @lines.get(key) is some(text) and file.english.get(key) is some(wording) {
    result == text or (old_key != key and catalog.is_outdated(key, file.language, wording, text))
  }

  own = @lines.get(key)
  inherited = @lines.get(old_key) else return own
  if is_only_for(catalog, file.language, old_key, inherited, file.english, earlier) { return own }
  if own is some(text)
      and not is_only_for(catalog, file.language, key, text, earlier, file.english) {
    return text
  }

  inherited
}

// Whether the service has this text for the key's wording in `english`, and not for that in
// `other`.
fn is_only_for(
  catalog: Catalog,
  language: Language,
  key: Str,
  text: Str,
  english: Texts,
  other: Texts,
) -> Bool {
  phrase = catalog.phrases.get(key) else return false
  english.get(key) is some(wording)
    and phrase.has_text_for(language, wording, text)
    and not (other.get(key) is some(rival) and phrase.has_text_for(language, rival, text))
}

// Returns the engineers' lines, under either of the phrase's keys, that were for other wording.
fn Local.stale_lines(
  self,
  fetched: Catalog,
  phrase: Phrase,
  file: LanguageFile,
  key: Str,
  old_key: Str,
) -> List<Text> {
  var stale = List<Text>()
  for line_key in [key, old_key] {
    text = @lines.get(line_key) else continue
    is_for_other_wording = phrase.has_text(file.language, text)
      and not phrase.has_text_for(file.language, file.english[key], text)
    if is_for_other_wording and not @is_pulled(fetched, phrase, file, key, old_key, text) {
      stale.push_unique(text)
    }
  }

  // An edit of the phrase that had the new key is listed, though this phrase may have its text too.
  if old_key != key
      and @lines.get(key) is some(text)
      and @pulled.get(key) != text
      and @is_left_over(fetched, phrase, file, key, text) {
    stale.push_unique(text)
  }

  stale
}

spec fn Local.is_edit(
  self,
  phrase: Phrase,
  file: LanguageFile,
  earlier: Texts,
  key: Str,
  old_key: Str,
  text: Str,
) -> Bool {
  file.english.get(key) is some(wording)
    and @has_changed(file.english, key, old_key, text)
    and file.lines.get(key) != text
    and (phrase.has_text_for(file.language, wording, text)
      or (not phrase.has_text(file.language, text)
        and (@kept.has(key) or @wrote_for(file.english, earlier, key, old_key, text))))
}

// Returns the engineers' own translation of a phrase, if it isn't the service's.
fn Local.edited_line(
  self,
  fetched: Catalog,
  phrase: Phrase,
  file: LanguageFile,
  earlier: Texts,
  key: Str,
  old_key: Str,
) -> Text? {
  claim if result is some(text) {
    @is_edit(phrase, file, earlier, key, old_key, text)
      or (file.english.get(key) is some(wording)
        and @lines.get(key) == text
        and @pulled.get(old_key) != text
        and old_key != key
        and phrase.has_text_for(file.language, wording, text)
        and fetched.has_draft(old_key, file.language, wording, text))
      or (@is_unsent(fetched, file, key, old_key, text)
        and @has_changed(file.english, key, old_key, text)
        and @wrote_for(file.english, earlier, key, old_key, text))
  }

  claim if @lines.get(key) is some(text) and @is_edit(phrase, file, earlier, key, old_key, text) {
    result == text or (old_key != key and @is_left_over(fetched, phrase, file, key, text))
  }

  // The line under the new key comes first, unless it's left from another phrase that had the key.
  wording = file.english[key]
  is_left_over = @lines.get(key) is some(own) and @is_left_over(fetched, phrase, file, key, own)
  for line_key in if is_left_over { [old_key, key] } else { [key, old_key] } {
    text = @lines.get(line_key) else continue
    if @is_pulled(fetched, phrase, file, key, old_key, text) { continue }
    if file.lines.get(key) == text {
      // The key's own edit doesn't give way to the old key's, though it's now the service's line.
      // Nor does a copy's line, which a sync that was cut short may have saved.
      is_copy = file.english.get(old_key) == wording
      if line_key == key and (is_copy or earlier.get(key) == wording) { return none }
      continue
    }

    if phrase.has_text_for(file.language, wording, text) { return text }

    is_clear = @kept.has(key) or not is_reworded(earlier, line_key, old_key, wording)
    if is_clear and is_new_edit(phrase, file, key, line_key, text) { return text }

    // What the other key had for other English doesn't make a new line stale.
    is_plain = earlier.get(line_key) == wording and earlier.get(old_key) == wording
    is_unsent = not is_recorded(fetched, line_key, file.language, text)
    if is_plain and is_unsent and belongs_to(file, key, line_key) { return text }
  }

  none
}

// Whether the line under `line_key` is this key's, since no other phrase has it.
fn belongs_to(file: LanguageFile, key: Str, line_key: Str) -> Bool {
  line_key == key or not file.english.has(line_key)
}

// Whether the line under `line_key` belongs to this key, and the service hasn't seen it.
fn is_new_edit(phrase: Phrase, file: LanguageFile, key: Str, line_key: Str, text: Str) -> Bool {
  belongs_to(file, key, line_key) and not phrase.has_text(file.language, text)
}

// Whether the line under `line_key` stood for other wording at the last sync. If that key is new,
// the line may have been moved there from the old key.
fn is_reworded(earlier: Texts, line_key: Str, old_key: Str, wording: Str) -> Bool {
  (earlier.get(line_key) else earlier.get(old_key)) is some(was) and was != wording
}

spec fn Local.is_kept_elsewhere(self, renamed: Renames, key: Str) -> Bool {
  any new_key, old_key in renamed { old_key == key and @kept.has(new_key) }
}

spec fn Local.is_replaced(self, renamed: Renames, key: Str) -> Bool {
  @reverted.has(key)
    and every new_key, old_key in renamed { old_key != key or @reverted.has(new_key) }
}

// Names each new edit whose English has changed since the last sync, apart from those that --keep
// answers for or --revert replaces. The files can't say whether it was written before that change
// or after it.
pub fn Local.unclear_edits(
  self,
  fetched: Catalog,
  catalog: Catalog,
  file: LanguageFile,
  earlier: Texts,
  renamed: Renames,
) -> List<Text> {
  // There's a question if `merge` wouldn't keep an edit, unless --keep has its phrase's new key,
  // or --revert replaces it and it can't be for any phrase that isn't reverted.
  claim if result.is_empty() {
    every key, text in @lines {
      if @has_edit(catalog, file, renamed, key, text) {
        @is_clear(catalog, file, earlier, renamed, key, text)
          or @is_kept_elsewhere(renamed, key)
          or @is_replaced(renamed, key)
      }
    }
  }

  // If a kept line is under an old key, it isn't for the phrase that has that key now.
  var taken = Set<Text>()
  for key, text in @kept_lines(catalog, file, earlier, renamed) {
    invariant every old_key in taken { @is_kept_elsewhere(renamed, old_key) }

    if renamed.get(key) is some(old_key) and @lines.get(old_key) == text { taken.add(old_key) }
  }

  // The line under such a key may be for a phrase that --revert doesn't name.
  passed_on = Set.of(renamed.filter((key, _) => not @reverted.has(key)).values())
  var unclear = List<Text>()
  for key, wording in file.english {
    invariant if unclear.is_empty() {
      every done, text in @lines {
        if not _rest.has(done) and @has_edit(catalog, file, renamed, done, text) {
          @is_clear(catalog, file, earlier, renamed, done, text)
            or taken.has(done)
            or @is_replaced(renamed, done)
        }
      }
    }

    if @kept.has(key) { continue }
    old_key = renamed.get(key) else key
    for line_key in [key, old_key] {
      if taken.has(line_key) or not is_reworded(earlier, line_key, old_key, wording) { continue }
      if @reverted.has(key) and (line_key != key or not passed_on.has(key)) { continue }
      text = @lines.get(line_key) else continue
      phrase = catalog.phrases[key]
      if not @is_pulled(fetched, phrase, file, key, old_key, text)
          and is_new_edit(phrase, file, key, line_key, text) {
        name = if line_key == key { "{key}" } else { "{old_key} -> {key}" }
        unclear.push("{name} ({file.language.name})")
        break
      }
    }
  }

  unclear
}

// Stops the sync if an edit would leave the file without a word. `file` is as the sync leaves it,
// and `removed` has the keys that it removes.
pub fn Local.check_no_edit_is_lost(
  self,
  fetched: Catalog,
  catalog: Catalog,
  file: LanguageFile,
  renamed: Renames,
  removed: Set<Text>,
) {
  new_keys = renamed.keys().group_by(key => renamed[key])
  var lost = List<Text>()
  for key, text in @lines {
    if @pulled.get(key) == text or file.lines.get(key) == text { continue }
    heirs = new_keys.get(key) else []
    if heirs.any(heir => @reverted.has(heir) or file.lines.get(heir) == text) { continue }

    // If its key leaves the app in this sync, that's listed. After a merge, it may have left
    // before.
    is_leaving = not heirs.is_empty() or @synced_english.has(key) or removed.has(key)
    may_go = file.english.has(key)
      or (is_leaving
        and ([key] + heirs).any(each => is_recorded(catalog, each, file.language, text)))
      or has_served_its_purpose(catalog, file, key, text)
    if not may_go or heirs.any(heir => @is_displaced(fetched, catalog, file, heir, key, text)) {
      lost.push(key)
    }
  }

  if lost.is_empty() { return }
  fail Failure.bad_input(
    "{file.language.name}.json has edits for [{lost.join(", ")}], which en.json doesn't have, "
      + "or has for another phrase. Move each line to its phrase's key, or delete it"
  )
}

// Whether translators have accepted an edit that was sent, or a linked key has it in the file.
fn has_served_its_purpose(catalog: Catalog, file: LanguageFile, key: Str, text: Str) -> Bool {
  phrase = catalog.phrases.get(key) else return false
  phrase.has_text(file.language, text)
    and (phrase.accepted(file.language, phrase.english) == text
      or catalog.links.keys_with(key, phrase.english).any(other => file.lines.get(other) == text))
}

// Whether the old key's line is an edit that would have followed the rename, but for the new key's.
// --keep chooses between the two. If translators have just approved it, the conflict is listed.
fn Local.is_displaced(
  self,
  fetched: Catalog,
  catalog: Catalog,
  file: LanguageFile,
  key: Str,
  old_key: Str,
  text: Str,
) -> Bool {
  phrase = catalog.phrases[key]
  wording = file.english[key]
  is_copy = file.english.get(old_key) == wording
  is_theirs = phrase.accepted(file.language, wording) == text and not @had(key, old_key, text)
  not (is_copy or is_theirs or @kept.has(key))
    and phrase.has_text_for(file.language, wording, text)
    and not @is_pulled(fetched, phrase, file, key, old_key, text)
}

fn is_recorded(catalog: Catalog, key: Str, language: Language, text: Str) -> Bool {
  catalog.phrases.get(key) is some(phrase) and phrase.has_text(language, text)
}
