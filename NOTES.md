# Notes

## Rules that must always hold

1. A translation reaches a language file only if it has exactly the placeholders of its English.
2. Renaming a key never loses its translations.
3. A phrase that any supported version uses is never retired.
4. Nobody is shown a translation of other wording than their version of the app has, unless `--keep`
   says so for that key and language. A line from the service has been approved for that exact English
   and language, and is only shared within its link.
5. Nobody's change is overwritten unasked. When engineers and translators both change a phrase, each
   keeps their own. A rename, on any branch, never drops or replaces an engineer's edit without a word.
   If it doesn't reword, a sent edit stays an edit whatever the other key had, and so does a line that's
   changed under a key whose English is unchanged. This stops where the files can't show an edit: if a
   key passes to another phrase, an edit with the very text that the other key pulled can give the same
   files as no edit.
6. A run that's cut short at any point loses nothing. Running it again finishes the job, and takes
   `--revert` no further back.
7. `--ours`, `--keep` and `--revert` approve nothing. `--keep` and `--revert` change no version's files,
   and `--revert` changes no line that it doesn't name.
8. After a sync, a link's keys all have the same line for its English, in the app and in every
   supported version, apart from the engineers' own edits in the app.
9. A rename that en.json shows is counted or asked about, unless the engineers overrule it with both
   `--rename` and `--unrelated`. No other counts unless they state it.

## Other rules

### English and conflicts

- It's only a conflict if both sides change the same text: the English, or one translation. If engineers
  reword the English while translators revise a translation, that translation is stale.
- A key that has left the app is free to be added again, with any English, and that's no conflict.

### Renames

- `--rename OLD=NEW` copies a key's translations at any time, even after it has been retired. The first
  `=` ends OLD.
- A rename over two syncs is asked about if a translation or a draft in Hausa, Igbo or Yoruba would be
  left behind:
  - when a key is removed, and has one that's missing from an untranslated key with the same English.
    One that the removed key is only about to get from a link doesn't count.
  - when a key is added with none for its English, and a key that has left the app has one. One that the
    new key is about to get from a link counts as its own. A key has left even if its removal is in
    conflict, and a key that's renamed and used again at once counts as added.
- If a renamed key's old name left in an earlier sync, it counts as reworded if the service has other
  English for the old name.
- `--merge` goes by the links from before the sync. A linked key's approvals only count for the link's
  English.

### Links

- A rename only links for the English that en.json has for the new key. The old key must have had that
  English at the last sync, or have it on the service or in a supported version. But if the old key gives
  up other English in the sync in which the new key takes on its own, that's a rewording.
- A rename only copies if its old key, or a key that's linked to it, is in en.json with that English,
  or if another rename in the sync would link one of those keys for it. The sync's other renames
  still link.
- Only `sync` shares, and it does so after renames have copied. After `unlink`, an approval that no sync
  has shared yet stays with its own key.
- Every approval is shared, with its revision, and not just the latest. So a key can be listed as
  `shared` though its line stays the same.
- Of two approvals with the same revision, the text that sorts last counts as the later one, for any
  key and for `--revert`.

### Edits

- A line is an edit unless the last sync pulled it for its key, or the service only has it for other
  wording. So a first sync's lines are edits, and a line that the service has for its key's new English
  stays. If a sync saves a line but not synced.json, and translators then revise it, that's a conflict.
- An edit that's still in the file is sent as a draft again after translators approve another text. That's
  no conflict if it's the text that the edit replaced, even one that `--revert` took back.
- A sync stops if an edit has the wrong placeholders or is blank, or if its key isn't in en.json, unless
  `--revert` replaces it. But a sent edit goes quietly if its key leaves the app in that sync, even in
  conflict, or if translators have accepted it, or if a linked key has the same line.

### Edits that meet a rename

- A line may be moved along with its key, or not. A pulled line that's moved isn't an edit, unless the new
  key already had that English at the last sync. If the rename keeps the English, a new line isn't stale
  just because the other key had its text.
- When a key passes from one phrase to another, a line with the text that the new key had pulled may be
  either phrase's. It's the renamed phrase's edit if that has no other line in the file, and either the
  text was sent for it and hasn't been approved since, or it's under the old key and the new key still has
  a line. A swap whose language file is just as it was pulled has no edits.
- A new edit is asked about if the key that it's under had other English at the last sync, even if that
  key is a plain rename's new name, as in a swap. `--keep` for either phrase says whose it is. `--revert`
  only answers if it names each phrase that the edit may be for.
- Of a phrase's two lines, the one under the new name comes first, unless it's left from another phrase
  which had that name. Two different edits stop the sync even if the old name is used again, or if the
  new key's edit is now the service's line. If translators have just approved the old key's, that's a
  conflict instead.
- A copy doesn't stop the sync, and keeps any line of its own that wasn't pulled. Nor does a text that
  the sync reverts its old key to replace a line that the copy has.
- `--keep` only looks under the old name in a sync that has the rename, so in a later one, pass `--rename`
  again. It doesn't take a line there that the service only has for the phrase which has that name now.
- `--revert` replaces a phrase's line under either of its names, and settles any conflict over it. What it
  replaces isn't sent as a draft.

### Versions, files and the service

- A supported version's phrases can't be changed. Give a hotfix a version name of its own.
- A version's name has letters, digits, `.`, `-`, `_` and `+`, and doesn't begin with a dot. It can't
  differ from a supported version's only in case. One that's over the limit of 100 characters, and is
  already recorded, can be listed and dropped.
- A placeholder's name has ASCII letters, digits and `_`, and its case matters.
- If a phrase file repeats a key, or has a value that isn't a string, the error names the first such
  key. A repeat counts from where the key comes for the second time.
- In the check for a wrong or restored service, a pulled line has to be approved for its key or in one of
  that key's links. A draft doesn't count, but any of the key's English does.
- A command gives up after others have changed the catalog under it eight times in a row, or if the
  catalog is over 1 GiB.
