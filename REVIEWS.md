# Reviews

## 2027-01-07, after `--revert`

All of this was seen with the built command and the demo's service. Each case starts from an empty
service, and is in Hausa. `k` is "Send {amount}". "Aika", "Karɓi" and "Tura" stand for
"Aika {amount}" and so on, and "Karɓi" is the bad translation.

### Bugs, worst first

**1. A rename silently undoes a revert, and the bad translation is back in the app.**

1. Translators approve "Aika" for `k`, and you sync.
2. Add `n` beside `k`, with the same English, and run `sync --rename k=n`.
3. Translators approve "Karɓi" for `n`. Run `sync`, and then `sync --revert ha:n`. `n` has "Aika".
4. Finish the rename: remove `k` from en.json, and run `sync --rename k=n`.

Right: `n` keeps "Aika", and is listed as `edited`, as it is if the edit has any other text. README.md
and the ticket say that later syncs keep a reverted line, and NOTES.md's rule 5 that no edit is
overwritten unasked.

Seen: ha.json has "Karɓi" for `n`, and the exit code is 0. Neither the sync nor `--dry-run` lists `n (ha)`
at all. If you type "Aika" by hand in place of the revert, the edit is lost and no draft is sent.

It needs no option. Let `k` have "Aika" and then "Karɓi", and let `n`, "Transfer {amount}", have "Aika".
Run `sync --revert ha:k`, swap the two keys in en.json, and run `sync`. "Send {amount}" has "Karɓi"
again, and only the two renames are listed. The same happens if `k` just takes the place of `n`.

NOTES.md's "A line isn't an edit if it's the same as the last sync pulled, for its key or for the old
key" describes this, but here the line was known to be an edit, and had been sent as one.

**2. A service that's restored from a backup can take lines out of the app without stopping the sync.**

1. `a` and `b` are both "Done". Translators approve "An gama" for `a`. Back up the service.
2. They approve "An gama" for `b`, and you sync.
3. Restore the backup, and run `sync`.

Right: it stops with 3. NOTES.md says that a sync stops if synced.json has a translation that the
service lacks, and the service has none for `b`.

Seen: `b` leaves ha.json and synced.json, the exit code is 0, and only the Hausa count changes. With one
key, the line also goes if the lost approval was of the same text after an English typo was mended. That
one is listed as `stale`. And if the lost approval was the one that accepted a revert, the app goes from
"Aika" back to "Karɓi" with nothing listed.

### For the owner to decide

These follow the written rules, or are named as limits, but could hurt a user. Each exits with 0.

- **Should a rename that the English shows be refusable?** 1.0 has `noun`, "Transfer". Reword it to
  "Transfers", and add `verb`, "Transfer", in one sync. That's listed as a rename, and links them, even
  with `--unrelated`. The verb's next approval replaces the noun's in 1.0, and `unlink` doesn't undo it.
- **Should a revert outlast its line?** "Karɓi" comes back, with no line about it, if `k` is removed and
  later renamed with `--rename k=n`, or is reworded and later worded as before. Git can undo it too. If
  one branch reverts before it has pulled "Karɓi", its ha.json doesn't change, so a branch that has pulled
  it merges in cleanly, and the next sync lists nothing.
- **Should approving the bad text again be a conflict?** The ticket says that the next approval accepts
  a revert or conflicts with it. If translators stand by "Karɓi", the sync says "waiting for a
  translator's approval" and sends the draft again, so engineers never hear the answer. That also clears
  a conflict with "Tura" that was being listed.
- **Should `--revert` go back from a mended line?** Revert, have translators approve "Aika", and run the
  same command. The app gets "Karɓi", which is at least printed.
- **Should a `--rename` that only copies do the same when it's run twice?** With a new edit under `k`,
  `--rename k=m` gives `m` the approved line, and a second run, or one lost reply, gives it the edit. If
  a key that's linked to `k` has an approval that isn't shared yet, `--rename k=m --revert ha:m` gives
  "Aika" and then "Karɓi". If `k` was reverted earlier, `--rename k=m` gives `m` "Aika", but with
  `--revert ha:k` as well, `m` keeps "Karɓi".
- **Should a split get its link's approvals?** 1.0 has `j`, since renamed to `k`. Translators approve a
  line under `j`, and the next sync splits `k` into `n` and `m`. 1.0 gets the line, and the app never does.
- **Should an edit leave the file without a word?** If `k` and `n` both have waiting edits, and `k` is
  renamed to `n`, that of `k` is left only as a draft on the service.
- **Should a backup be noticed by its versions?** If it lacks a version, the sync deletes that version's
  files, and retires its phrases once they leave the app. If it lacks a translation that only a version
  shows, that line goes. Neither the files nor the line are listed.
- **Does the real service store `links`?** If it ignores them, a rename is listed as usual, and isn't linked.
- **Do README.md's other limits still stand?** "Aika" with no amount is accepted for "Send %1$s". A key
  that's used again for the verb "Transfer" shows the noun's line, and then gives 1.0's noun the verb's.
  Two renames into one link do that too, which the ticket has accepted.

### Also tried, with no bug found

- 1,500 random stories of renames, swaps, edits, `--keep`, `--merge` and `--revert`, with 15,000 syncs. Each
  that got through was compared with its dry run, a rerun, a run that was cut short, a plain sync after
  it, and the same sync without `--revert`. None panicked. The shortest story for each kind of difference
  was bug 1, or a `--rename` that copies or is run again, as above and in README.md's limits.
- Odd keys and text, Unicode blanks, a byte order mark, files that are cut short, symbolic links, one
  folder inside another, and an edit during a sync.
- Redirects, errors, cut and lost replies, and ten syncs at once from five checkouts.
- 100,000 phrases in a 220 MiB catalog (under 6 s a command), a key with 2,000 approvals, and a key that's
  renamed 199 times.
