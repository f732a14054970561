# Notes

## Open questions about the spec

- Is it enough that rules 14 and 15 stop where the files can't show an edit? If a key passes to another
  phrase, and an edit has the very text that the other key pulled, moving it or not sending it can give
  the same files as no edit at all. README.md's limits say how that's read. Asking would also stop
  engineers who have edited nothing.

## Rules that must always hold

1. A translation reaches a language file only if it has exactly the placeholders of its English.
2. Renaming a key never loses its translations.
3. A phrase that any supported version uses is never retired.
4. Nobody is shown a translation of other wording than their version of the app has, or one from the
   service that isn't approved. So a stale translation stays out of the app, apart from `--keep`.
5. When engineers and translators both change a phrase, neither change is overwritten unasked.
6. A run that's cut short at any point loses nothing, and running it again finishes the job.
7. `--keep` approves nothing, changes no version's files, and passes no wrong placeholder.
8. A sync never carries a line over to changed English, unless `--keep` says so for that key and
   language.
9. After a sync, a link's keys all have the same line for its English, in the app and in every
   supported version, apart from the engineers' own edits in the app.
10. A translation is only shared within its link, for that exact English and language, and only once
    translators have approved it.
11. `--revert` approves nothing, and changes no version's files and no line that it doesn't name.
12. Running the same sync again takes `--revert` no further back.
13. A rename that en.json shows is counted or asked about, unless the engineers overrule it with both
    `--rename` and `--unrelated`. No other counts unless they state it.
14. An edit that has been sent stays an edit when its phrase is renamed without rewording, whatever the
    other key had. So does a line that's changed under a key whose English is unchanged.
15. A rename, on any branch, never drops or replaces an engineer's edit without a word.

## Other rules

- The command speaks the API that README.md gives. Another service needs an adapter, or a new
  src/service.stet, and has to be able to refuse a write that was planned against an older state.
- It's only a conflict if both sides change the same text: the English, or one translation. If engineers
  reword the English while translators revise a translation, that translation is stale.
- A key has one history, which a rename adds to, and using the key again doesn't clear it.
- `--rename OLD=NEW` copies a key's translations at any time, even after it has been retired.
- Removing a key is asked about, as the second half of a rename, if it has a translation or a draft
  that's missing from an untranslated key with the same English. One that it's only about to get from a
  link doesn't count.
- Adding a key is asked about in the same way if it has no translation or draft of its English, and a
  key that has left the app has one, unless any key had that English at the last sync. Only Hausa,
  Igbo and Yoruba count. A key has left even if its removal is in conflict, and a key that's renamed
  and used again at once counts as added. A translation that the key is about to get from a link
  counts as its own.
- In `--rename OLD=NEW`, the first `=` ends OLD.
- A rename only ever links for the English that en.json has for the new key. The old key must have had
  that English at the last sync, or have it on the service or in a supported version. But if the old
  key gives up other English in the sync in which the new key takes on its own, that's a rewording,
  and links nothing.
- A rename only copies if its old key, or a key that's linked to it, is in en.json with that English,
  or if another rename in the sync would link one of those keys for it. The sync's other renames
  still link.
- Renames copy before translations are shared. So a rename that links nothing doesn't pass on what its
  old key gains in the same sync, unless that sync is cut short and run again.
- `--merge` goes by the links from before the sync. A linked key's approvals only count for the link's
  English.
- Every approval is shared, with its revision, and not just the latest. So a key can be listed as
  `shared` though its line stays the same.
- Of two approvals with the same revision, the text that sorts last wins, whether or not the key is
  linked.
- Only `sync` shares. After `unlink`, an approval that no sync has shared yet stays with its own key.
- `--ours KEY` settles the key's English and all of its translations. For a key that isn't in
  en.json, it removes the phrase. It never approves an engineer's translation.
- An engineer's edit doesn't reach a version's files until it's approved. It's taken out of the
  language file, as stale, when its English is reworded, unless `--keep` names it.
- An edit that's still in the file is sent as a draft again after the translators approve another
  text for it.
- A sync stops if an edit has the wrong placeholders or is blank, or if its key isn't in en.json, unless
  `--revert` replaces that edit. But a sent edit goes quietly if its key leaves the app in that sync, even
  in conflict, or if translators have accepted it, or if a linked key has the same line.
- A phrase with different edits under its two names stops the sync even if the old name is used again, or
  if the new key's edit is now the service's line. If translators have just approved the old key's, that's
  a conflict instead. A copy keeps any line of its own that wasn't pulled, and doesn't stop it.
- A line isn't an edit if it's the same as the last sync pulled for its key, or if the service only has
  it for other wording, unless `--keep` names it. In a rename that keeps the English, a new line isn't
  stale just because the other key had its text.
- A pulled line may be moved along with its key, and still isn't an edit, unless the new key already had
  that English at the last sync.
- When a key passes from one phrase to another, a line with the text that the new key had pulled may be
  either phrase's. It's the renamed phrase's edit if that has no other line in the file, and either the
  text was sent for it and hasn't been approved since, or it's under the old key and the new key still has
  a line. A swap whose language file is just as it was pulled has no edits (rules 4 and 8). Of two edits,
  the one under the new key comes last if it was only sent for the other phrase.
- A new edit is asked about if the key that it's under had other English at the last sync, even if that
  key is a plain rename's new name, as in a swap. `--keep` for either phrase then says whose it is.
- If a renamed key's old name left in an earlier sync, it counts as reworded if the service has other
  English for the old name.
- A line that the service already has for the key's new English isn't carried over, so it stays.
- If a renamed key has a line under both names, `--keep` takes the one under the new name, unless that's
  left from another phrase which had the name. It doesn't take a line under the old name that the
  service only has for the phrase which has that name now. It only looks under the old name in a sync
  that has the rename, so in a later one, pass `--rename` again.
- `--revert` passes over an approval that's of other English than en.json has for the key, or that's blank
  or has the wrong placeholders (rules 1 and 4). Of two with the same revision, it comes first to the
  text that sorts last.
- `--revert` replaces a phrase's line under either of its names, and settles any conflict over it. What it
  replaces isn't sent as a draft. A new edit under changed English is only asked about if it may be for
  a phrase that isn't reverted, as in a swap.
- If translators approve the very text that was taken back once more, that's no conflict, as with any
  edit. The reverted line stays, and is sent as a draft again.
- In a sync that reverts a key and also copies it by `--rename`, the reverted text doesn't replace a line
  that the copy has.
- If translators revise a line after a sync that saved it but not synced.json, the next sync can't
  tell that line from an edit, and lists a conflict.
- A key that has left the app is free to be added again, with any English, and that's no conflict.
- On the first sync, lines that are already in the language files count as engineers' edits.
- A supported version's phrases can't be changed. Give a hotfix a version name of its own.
- A version's name has letters, digits, `.`, `-`, `_` and `+`, and doesn't begin with a dot. It can't
  differ from a supported version's only in case.
- `support` refuses a name of over 100 characters. A longer one that's already recorded can be listed
  and dropped.
- A placeholder's name has ASCII letters, digits and `_`, and its case matters.
- A sync stops if synced.json has a key that the service lacks, or a line whose text is approved neither
  for its key nor in that key's links. A draft doesn't count, but any of the key's English does. That
  suggests the wrong service, or one restored from a backup. To go on with it, delete synced.json, and
  record the versions again. The app's lines then go to it as drafts, but the versions' lines don't.
- A command gives up after others have changed the catalog under it eight times in a row, or if the
  catalog is over 1 GiB.
- If a phrase file repeats a key, or has a value that isn't a string, the error names the first such
  key. A repeat counts from where the key comes for the second time.
