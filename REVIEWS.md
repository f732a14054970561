# Reviews

These are as they were written. The five bugs have since been fixed. The owner has let the other behavior
stand, and README.md gives its limits.

## 2027-01-07, after `--revert`

All of this was seen with the built command and the demo's service. Each case starts from an empty
service, and is in Hausa. `k` is "Send {amount}". "Aika", "Karɓi" and "Tura" stand for
"Aika {amount}" and so on, and "Karɓi" is the bad translation.

### Bugs, worst first

**1. A rename silently undoes a revert, and the bad translation is back in the app.**

1. Translators approve "Aika" for `k`, and you sync.
2. Add `n` beside `k`, with the same English, and run `sync --rename k=n`.
3. Translators approve "Karɓi" for `n`. Run `sync`, and then `sync --revert ha:n`. `n` has "Aika".
4. Finish the rename: remove `k` from en.json, and run `sync --rename k=n`.

Right: `n` keeps "Aika", and is listed as `edited`, as it is if the edit has any other text. README.md
and the ticket say that later syncs keep a reverted line, and NOTES.md's rule 5 that no edit is
overwritten unasked.

Seen: ha.json has "Karɓi" for `n`, and the exit code is 0. Neither the sync nor `--dry-run` lists `n (ha)`
at all. If you type "Aika" by hand in place of the revert, the edit is lost and no draft is sent.

It needs no option. Let `k` have "Aika" and then "Karɓi", and let `n`, "Transfer {amount}", have "Aika".
Run `sync --revert ha:k`, swap the two keys in en.json, and run `sync`. "Send {amount}" has "Karɓi"
again, and only the two renames are listed. The same happens if `k` just takes the place of `n`.

NOTES.md's "A line isn't an edit if it's the same as the last sync pulled, for its key or for the old
key" describes this, but here the line was known to be an edit, and had been sent as one.

**2. A service that's restored from a backup can take lines out of the app without stopping the sync.**

1. `a` and `b` are both "Done". Translators approve "An gama" for `a`. Back up the service.
2. They approve "An gama" for `b`, and you sync.
3. Restore the backup, and run `sync`.

Right: it stops with 3. NOTES.md says that a sync stops if synced.json has a translation that the
service lacks, and the service has none for `b`.

Seen: `b` leaves ha.json and synced.json, the exit code is 0, and only the Hausa count changes. With one
key, the line also goes if the lost approval was of the same text after an English typo was mended. That
one is listed as `stale`. And if the lost approval was the one that accepted a revert, the app goes from
"Aika" back to "Karɓi" with nothing listed.

### For the owner to decide

These follow the written rules, or are named as limits, but could hurt a user. Each exits with 0.

- **Should a rename that the English shows be refusable?** 1.0 has `noun`, "Transfer". Reword it to
  "Transfers", and add `verb`, "Transfer", in one sync. That's listed as a rename, and links them, even
  with `--unrelated`. The verb's next approval replaces the noun's in 1.0, and `unlink` doesn't undo it.
- **Should a revert outlast its line?** "Karɓi" comes back, with no line about it, if `k` is removed and
  later renamed with `--rename k=n`, or is reworded and later worded as before. Git can undo it too. If
  one branch reverts before it has pulled "Karɓi", its ha.json doesn't change, so a branch that has pulled
  it merges in cleanly, and the next sync lists nothing.
- **Should approving the bad text again be a conflict?** The ticket says that the next approval accepts
  a revert or conflicts with it. If translators stand by "Karɓi", the sync says "waiting for a
  translator's approval" and sends the draft again, so engineers never hear the answer. That also clears
  a conflict with "Tura" that was being listed.
- **Should `--revert` go back from a mended line?** Revert, have translators approve "Aika", and run the
  same command. The app gets "Karɓi", which is at least printed.
- **Should a `--rename` that only copies do the same when it's run twice?** With a new edit under `k`,
  `--rename k=m` gives `m` the approved line, and a second run, or one lost reply, gives it the edit. If
  a key that's linked to `k` has an approval that isn't shared yet, `--rename k=m --revert ha:m` gives
  "Aika" and then "Karɓi". If `k` was reverted earlier, `--rename k=m` gives `m` "Aika", but with
  `--revert ha:k` as well, `m` keeps "Karɓi".
- **Should a split get its link's approvals?** 1.0 has `j`, since renamed to `k`. Translators approve a
  line under `j`, and the next sync splits `k` into `n` and `m`. 1.0 gets the line, and the app never does.
- **Should an edit leave the file without a word?** If `k` and `n` both have waiting edits, and `k` is
  renamed to `n`, that of `k` is left only as a draft on the service.
- **Should a backup be noticed by its versions?** If it lacks a version, the sync deletes that version's
  files, and retires its phrases once they leave the app. If it lacks a translation that only a version
  shows, that line goes. Neither the files nor the line are listed.
- **Does the real service store `links`?** If it ignores them, a rename is listed as usual, and isn't linked.
- **Do README.md's other limits still stand?** "Aika" with no amount is accepted for "Send %1$s". A key
  that's used again for the verb "Transfer" shows the noun's line, and then gives 1.0's noun the verb's.
  Two renames into one link do that too, which the ticket has accepted.

### Also tried, with no bug found

- 1,500 random stories of renames, swaps, edits, `--keep`, `--merge` and `--revert`, with 15,000 syncs. Each
  that got through was compared with its dry run, a rerun, a run that was cut short, a plain sync after
  it, and the same sync without `--revert`. None panicked. The shortest story for each kind of difference
  was bug 1, or a `--rename` that copies or is run again, as above and in README.md's limits.
- Odd keys and text, Unicode blanks, a byte order mark, files that are cut short, symbolic links, one
  folder inside another, and an edit during a sync.
- Redirects, errors, cut and lost replies, and ten syncs at once from five checkouts.
- 100,000 phrases in a 220 MiB catalog (under 6 s a command), a key with 2,000 approvals, and a key that's
  renamed 199 times.

## 2027-01-07, a second look: branches, versions, and options that meet

The code is as it was in the review above, so bugs 1 and 2 are still open, and the numbers go on from
there. The cases are set up in the same way, and the branches are real ones in git.

### Bugs, worst first

**3. A `--rename` hides a plain rename in the same sync, and the key loses its translations.**

1. Translators approve "Aika" for `k`. Add the Igbo "Zipu {amount}" by hand, and sync.
2. Record version 0.9, whose only phrase is `old`, "Send {amount}".
3. Rename `k` to `n` in en.json. Run `sync --rename old=n`, which README.md says links an older version's
   key "at any time".

Right: `n` keeps both lines, as it does without the option, or else the sync stops and asks. SPEC.md says
that renaming a key never loses its translations. README.md calls it proved that a rename counts, or stops
the sync, if a key has taken on English that another gave up.

Seen: exit 0, with `removed   k`, `renamed   old -> n` and `retired   k`. ha.json and ig.json are empty, and
later syncs list nothing. Adding `--rename k=n` is refused with 2. Passing it in a later sync brings back
the Hausa, but not the Igbo edit. If the stated old key has "Karɓi", which translators have since
corrected to "Aika" under `k` alone, the app goes back to "Karɓi".

It also happens if the option names the old key. Replace `k` with `n`, "Send {amount}", and `m`,
"Send {amount} now". `sync --dry-run` lists `renamed   k -> n`. But `sync --rename k=m --keep ha:m` lists
`added     n`, asks nothing, and leaves `n` with no line.

**4. The sync asks which keys were renamed, and then overrules the answer.**

1. `a`, the verb, and `b`, the noun, are both "Transfer", approved as "Tura" and "Canji". 1.0 has both.
2. Rename `a` to `c`, remove `b`, and add a new verb `d`, also "Transfer". `sync` asks "was any of [a, b]
   renamed to any of [c, d]? Pass --rename OLD=NEW for each that was, and --unrelated if any are left".
3. Run `sync --rename a=c --unrelated`.
4. Translators approve "Aika" for `d`, and you sync.

Right: `b` is removed, `d` is added with no line, and 1.0 keeps "Canji". That's the answer that was given,
in the form that the question and README.md ask for.

Seen: step 3 exits with 0, lists `renamed   b -> d`, links them, and gives the verb the noun's "Canji". After
step 4, the noun in 1.0 is "Aika", and `unlink d` doesn't undo it. The first question in the review above
is related, but there the English showed one rename, and nothing was asked.

**5. An edit is dropped without a word when it's merged with another engineer's rename.**

1. Sync `k`, which has no Hausa yet, and commit.
2. On one branch, rename `k` to `n`, sync and commit.
3. On another, add "Aika" for `k` to ha.json, sync and commit. It's listed as `edited`.
4. Merge the two, which git does cleanly, and run `sync`.

Right: the line follows the rename, as it does on one branch, or the sync stops, as it does if step 3
didn't sync. SPEC.md says that a rename never loses translations, and NOTES.md that a sync stops if an
edit's key isn't in en.json.

Seen: ha.json is empty, the exit code is 0, and neither the sync nor `--dry-run` lists anything. The only
draft is under `k`, which is retired, so the translators have none for `n`. With steps 2 and 3 the other
way round, `n` has the draft, but the line still leaves the app.

### For the owner to decide

- **Should an edit be checked against a rewording that git brings in?** Add "Aika" for `k`, and before you
  sync, merge a branch that has reworded `k` to "Request {amount}" and synced. The sync exits with 0, and
  the app shows "Aika" for "Request". On one branch, that's asked about.
- **Should a rename be able to bring back a corrected line?** `k` has "Karɓi" and then "Aika". `n`, with
  the same English, gets "Karɓi" after that, and is later removed. Renaming `k` to `n` needs no `--merge`,
  and both the app and 1.0 go back to "Karɓi". Only `renamed` and `shared` are listed.
- **Should `--ours` keep the line from before a conflict?** "Aika" was pulled, and your "Tura" conflicts
  with their "Karɓi". Put "Aika" back, and run `sync --ours k`. The app gets "Karɓi", with exit 0 and
  nothing listed, since synced.json still has "Aika" as the pulled line.
- **Can translators work on English that only a version has?** The demo's can't. If 1.0's line is `refused`
  and `k` is then reworded, every sync exits with 1 for as long as 1.0 is supported. If `k` is reworded and
  then removed, its `legacy` phrase keeps the new English, which no version has, and 1.0 never gets a line.
- **Is rewording a key that another branch has renamed a conflict?** It is if the rewording syncs first.
  If the rename does, the rewording exits with 0, and brings the old key back as `added`.
- **Should a sync notice a change of branch while it waits for the service?** If the language files are the
  same on both, it saves the first branch's synced.json in the second. The next sync there undoes the
  first branch's rewordings on the service and retires its new keys. That's listed, but not as a conflict.
- **Should a sync that fails still say what it took out?** If it takes out a stale edit and then exits with 4,
  neither it nor the rerun lists that edit.

### Also tried, with no bug found

- 800 random stories on three branches, with renames, rewordings, edits, approvals, `--ours`, `support`,
  `drop` and `unlink`: 16,700 syncs and 3,300 clean merges. Each sync was checked for lost edits, lines of
  other wording, the versions' files, retired phrases in use, and a rerun that changes anything. The only
  edits that went unlisted were those of a key that had left en.json, as in bug 5.
- A 409 with five kinds of body, an error that names 3,000 keys, and a write that fails part of the way.
- `support` from a pipe, a folder and the wrong file, several spellings of `--folder`, links inside
  versions/, and a key that two branches add with different English.
- 60 versions of 10,000 phrases, and renaming every key when 1,000 are "Done" (under 3 s a command).
