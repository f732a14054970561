// The terms that the claims about edits are written in. None of this is built into the program.
part of edits

// Whether the engineers have this text under one of the phrase's keys, and either they've said to
// keep it, or the last sync didn't get it from the service.
pub spec fn Local.wrote(self, english: Texts, key: Str, renamed: Renames, text: Str) -> Bool {
  old_key = renamed.get(key) else key
  @has_changed(english, key, old_key, text)
    or (@kept.has(key) and (@lines.get(key) == text or @lines.get(old_key) == text))
}

// Whether one of the phrase's keys has this text, and didn't pull it. The old key's pulled line may
// have been moved to the new key, so it only counts there if that key's English is unchanged.
spec fn Local.has_changed(self, english: Texts, key: Str, old_key: Str, text: Str) -> Bool {
  (@lines.get(old_key) == text and @pulled.get(old_key) != text)
    or (@lines.get(key) == text
      and @pulled.get(key) != text
      and (@pulled.get(old_key) != text or @synced_english.get(key) == english.get(key)))
}

// Whether this is a sent edit that may have been moved from the old key to the new one.
pub spec fn Local.moved(
  self,
  fetched: Catalog,
  file: LanguageFile,
  renamed: Renames,
  key: Str,
  text: Str,
) -> Bool {
  renamed.get(key) is some(old_key)
    and @lines.get(key) == text
    and @pulled.get(old_key) != text
    and file.english.get(key) is some(wording)
    and fetched.has_draft(old_key, file.language, wording, text)
}

// Whether the text is under one of the phrase's keys, and the service hasn't seen it under that
// key.
spec fn Local.is_unsent(
  self,
  fetched: Catalog,
  file: LanguageFile,
  key: Str,
  old_key: Str,
  text: Str,
) -> Bool {
  (@lines.get(key) == text and not is_recorded(fetched, key, file.language, text))
    or (@lines.get(old_key) == text and not is_recorded(fetched, old_key, file.language, text))
}

// Whether the engineers have this text under one of the phrase's keys, which had no other English
// before the sync. If the phrase's key is new, it stands for the old one, which had `old_wording`.
pub spec fn Local.wrote_for(
  self,
  english: Texts,
  key: Str,
  old_key: Str,
  old_wording: Text?,
  text: Str,
) -> Bool {
  wording = english.get(key)
  old_key_agrees = old_wording is none or old_wording == wording
  key_agrees = if @synced_english.has(key) {
    @synced_english.get(key) == wording
  } else {
    old_key_agrees
  }

  (@lines.get(key) == text and key_agrees)
    or (@lines.get(old_key) == text and old_key_agrees and not english.has(old_key))
}

// The same, where an old key that left in an earlier sync had the service's English.
spec fn Local.wrote_for_phrase(
  self,
  context: Context,
  file: LanguageFile,
  key: Str,
  text: Str,
) -> Bool {
  old_key = context.renamed.get(key) else key
  old_wording = @synced_english.get(old_key) else context.departed_english.get(old_key)
  @wrote_for(file.english, key, old_key, old_wording, text)
}

// Whether the key's line is the engineers' own, and isn't left over from other wording.
spec fn Local.has_edit(
  self,
  catalog: Catalog,
  file: LanguageFile,
  renamed: Renames,
  key: Str,
  text: Str,
) -> Bool {
  file.english.get(key) is some(wording)
    and file.lines.get(key) != text
    and @wrote(file.english, key, renamed, text)
    and not catalog.is_outdated(key, file.language, wording, text)
}

// Whether the text is a change that the engineers made for the phrase's present English.
spec fn Local.is_edit(
  self,
  context: Context,
  catalog: Catalog,
  file: LanguageFile,
  key: Str,
  text: Str,
) -> Bool {
  old_key = context.renamed.get(key) else key
  file.english.get(key) is some(wording)
    and @has_changed(file.english, key, old_key, text)
    and file.lines.get(key) != text
    and (catalog.records(key, file.language, wording, text)
      or (not is_recorded(catalog, key, file.language, text)
        and (@kept.has(key) or @wrote_for_phrase(context, file, key, text))))
}

// Whether the key has passed to this phrase from another, for which the text is a draft.
spec fn Local.was_sent_for_other(
  self,
  fetched: Catalog,
  file: LanguageFile,
  renamed: Renames,
  key: Str,
  text: Str,
) -> Bool {
  renamed.has(key)
    and @synced_english.get(key) is some(was)
    and file.english.get(key) != was
    and fetched.has_draft(key, file.language, was, text)
}

// Whether the text is known to be for the key's present English: the service has it for that, or
// the engineers have said so, or they can't have written it for any other.
pub spec fn Local.is_clear(
  self,
  context: Context,
  catalog: Catalog,
  file: LanguageFile,
  key: Str,
  text: Str,
) -> Bool {
  file.english.get(key) is some(wording)
    and (catalog.records(key, file.language, wording, text)
      or @kept.has(key)
      or @wrote_for_phrase(context, file, key, text))
}

// Whether --keep names a phrase whose old key this is.
spec fn Local.is_kept_elsewhere(self, renamed: Renames, key: Str) -> Bool {
  any new_key, old_key in renamed { old_key == key and @kept.has(new_key) }
}

// Whether --revert names each phrase that the line under this key may be for.
spec fn Context.replaces(self, language: Language, key: Str) -> Bool {
  @reverted_line(language, key) is not none and every new_key, old_key in @renamed {
    old_key != key or @reverted_line(language, new_key) is not none
  }
}
