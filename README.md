# App Phrase Exchange

`phrase-exchange` syncs a payment app's wording with a translation service. It pushes the engineers'
English, pulls back approved Hausa, Igbo and Yoruba, and writes the language files for the app and
for each version that's still supported.

## Try it

Build it with `stet release -o out/phrase-exchange`, and then:

    python3 demo/service.py 8470 &    # a stand-in for the service. Give it a second to start
    export TRANSLATION_URL=http://127.0.0.1:8470 TRANSLATION_TOKEN=demo PATH="$PWD/out:$PATH"
    mkdir -p tmp/try && cp -r demo/phrases tmp/try && cd tmp/try

    phrase-exchange sync                          # pushes three phrases
    curl $TRANSLATION_URL/translations \
      -d '{"key": "send.confirm", "language": "ha", "text": "Aika {amount} ga {name}?"}'
    phrase-exchange support 1.0 phrases/en.json   # version 1.0 has shipped

    sed -i.bak 's/send.confirm/transfer.confirm/' phrases/en.json
    phrase-exchange sync                          # renamed   send.confirm -> transfer.confirm
    curl $TRANSLATION_URL/translations \
      -d '{"key": "transfer.confirm", "language": "ha", "text": "Tura {amount} ga {name}?"}'
    phrase-exchange sync                          # shared    send.confirm (ha)
    cat phrases/ha.json phrases/versions/1.0/ha.json
    kill $!

## The files

They're in ./phrases, or in `--folder DIR`. Commit them all together. The phrase files are flat JSON
objects, such as `{"send.confirm": "Send {amount} to {name}?"}`.

| File | Who changes it |
|-|-|
| en.json | Engineers. The command never writes it. |
| ha.json, ig.json, yo.json | The command. Engineers may edit a line. The app shows English for a missing one. |
| versions/NAME/ha.json, … | Only the command. These translate the English that the version shipped with. |
| synced.json | Only the command. It records the last sync, to tell who has changed what. |

## The commands

| Command | What it does |
|-|-|
| `sync` | Pushes, pulls and writes the files. `--dry-run` only says what would happen. |
| `support VERSION FILE` | Records a version, and the en.json that it shipped with. Do this for each version in use. A name can have 100 characters. |
| `drop VERSION` | Stops supporting it. The next sync removes its language files. |
| `versions` | Lists the supported versions. |
| `links` | Lists the keys that are one phrase, as in `k, n: "Send {amount}"`. |
| `unlink KEY` | Takes a key out of all its links. The other keys stay linked, and what's been shared stays. |

A sync prints a line for each of these:

| Line | Meaning |
|-|-|
| `added`, `reworded`, `removed` | Your change to en.json has been pushed. |
| `renamed` | A key has taken over another's exact English, and its translations. |
| `shared` | The key has gained a translation that was approved under a key that's linked to it. |
| `retired`, `restored` | A removed phrase is now used by no supported version, or by one again. |
| `stale` | The translation is of other wording, so it's left out until there's a new one, or you pass `--keep`. |
| `refused` | An approved translation has the wrong placeholders, or is blank. The last good one is used. |
| `reverted` | `--revert` has put this earlier translation in the app's file. It's also listed as `edited`. |
| `edited` | Your edit to a language file is kept, and has gone to the translators as a draft. |
| `differs` | Only the service has changed, perhaps from another branch. Pull, or pass `--ours KEY`. |
| `conflict` | Both sides have changed the English or a translation. Each keeps its own for now. |

To settle a conflict their way, put their English in en.json, or delete your line from the language
file. To settle it your way, pass `--ours KEY`.

If a change may be a rename but the English doesn't show it, the sync stops and asks. Answer with
`--rename OLD=NEW` for each rename, and `--unrelated` for the rest. Stating one rename never makes a pair of
the keys that are left.

That includes a key that you add with the English of a translated key that left in an earlier sync.
But it doesn't ask if any key had that English at the last sync, or every new "Done" would ask. In
that case the new key starts with no translations, unless you pass `--rename` yourself.

It also asks if your `--rename` would overrule a rename that en.json shows. If you've renamed `k` to `n`,
and pass `--rename k=m`, add `--rename k=n`. A key can only be given one old key in a sync, so leave
`--rename old=n` for the next. If `k` wasn't renamed to `n`, pass `--unrelated`.

A sync also stops if a key is renamed to one that has other translations of the same English, which
may be another phrase's. Choose a key that has never been used. If they are the same phrase, pass
`--merge NEW`, and the latest translation wins, also in the versions that have that key. The approvals
of the keys that are linked to either side count too. Keys that are already linked for an English never
need `--merge` over it.

A sync also stops if an edit that the service hasn't seen is under a key whose English has changed
since the last sync, or that's renamed and reworded at once, since the files can't say which English
you meant. It names each such key and language. Delete the line, or pass `--keep`. A new key's lines, a
plain rename and a first sync don't ask this.

A sync also stops, and names the key, if an edit would otherwise leave the file without a word. That happens
when git merges your edit with a branch that has renamed or removed its key, and when a renamed phrase has
a different edit under each name. Move the line to its new key, or delete it. In the sync that has the
rename, `--keep` and `--revert` also choose between the two. A key that's listed as `removed` takes its
sent edit with it.

If a line is still right after its English has changed, as when you mend a typo, say so with
`--keep LANGUAGES:KEY`, as in `--keep ha,ig,yo:receive.title`. It can be repeated, and the first colon
ends the languages. Pass it in the sync that rewords the key, or later, once you've put the line back.
For a renamed key, give the new name, and the line may be under either name. The line is then your
edit like any other: later syncs keep it, it goes to the translators as a draft, and no version gets
it until it's approved. A language with no line, or with the service's own, is skipped.

To take back a bad translation, pass `--revert LANGUAGES:KEY`, which is written like `--keep` and can be
repeated. It goes back through the key's approved translations of its English, latest first, and takes
the first good one that isn't the line that the service now gives the app. Those that a rename or a link
brings in the same sync count too, so for a renamed key, give the new name. The text replaces any line
in the app's file, even your own, and is then your edit like any other. The versions keep the service's
line until translators approve another. If a line has nothing to go back to, the sync stops and names
it. `--keep` and `--revert` can't both name a line.

The exit code is 0 if all is well, 1 after a conflict, a refusal, dropping an unknown version or
unlinking a key that's in no link, 2 for bad input or a question, 3 if the service failed, and 4 if a
file couldn't be written. After 3 or 4, run the command again.

## Links

A link says that two or more keys are one phrase, for one exact English. A rename links its two keys,
unless it also rewords. To link an earlier rename, or an older version's key, pass `--rename OLD=NEW`
at any time. Links with the same English and a key in common are one link. A link lasts through
rewording, removal and retirement, but only covers its own English, and keeps no key from being retired.

Each sync gives every key of a link the approved Hausa, Igbo and Yoruba that the others have for that
English, and the latest approval wins. So a correction under the new key reaches the versions that have
the old one, and a late approval under the old key reaches the app. Like any change by the translators,
it can conflict with your edit, or approve it. Drafts aren't shared, and nor is a translation that's
blank or has the wrong placeholders.

Two keys that en.json has with the same English may be a noun and a verb. So renames that would put both
in one link only copy the translations. If a link for that English has both already, the sync stops and
names them. Remove one from en.json, or `unlink` one.

## Limits

- A placeholder is `{name}`, and repeats count. Any other brace is refused, so there are no ICU plurals.
  `%s`, `%1$s` and `%@` are plain text, so a translation that leaves one out is accepted.
- A key that's used again keeps its past, so a phrase can be shown another's translation of the same
  English, as "Transfer" the noun may be for "Transfer" the verb. A rename only stops for this if both
  keys have an approval, or different edits of that English. It also happens if you run a sync again
  in which `b` became `c` and `a` became `b`, which gives `c` the translations of `a` too. Nothing is lost
  from the service. To keep such phrases apart, give them keys that have never been used.
- Keys only stay in step while they're linked. A rename from before there were links isn't linked until
  you pass `--rename` for it, and that only works while en.json has the new key with the same English.
  A rename that only copies isn't listed any differently, so check with `links`.
- Each rename is checked for `--merge` by itself. If one sync renames two phrases to keys of one link,
  and both have translations of that link's English, the latest wins without a question.
- `--revert` goes back one text from the service's line, however often you run it. So leave it out once
  translators have mended the line, or it goes back from their correction to the bad text.

These can also show a wrong line or lose one, and most of them exit with 0.

**Renames**

- If you reword a key and add another with its old English, that's a rename, even with `--unrelated`. Sync
  the rewording first, or pass `--rename KEY=KEY --unrelated` for the reworded key.
- A rename to a used key can bring back a text that was corrected, with no `--merge`, if that key got the
  text later. Rename to a key that has never been used.
- If a key is split or copied, the new keys miss any approval that its link hasn't shared yet, and a copy
  misses its new edit. A second run brings them, and `--revert` may then choose another text. So sync
  before you split, copy or revert.
- When a key passes to another phrase that has had the same text, the files may not show whose line is
  whose. The line that the key pulled is kept as an edit if the old key has no line, and has an open
  draft of that text. After a sync that was cut short, a reused key's new line can be taken for one too.
  Both are listed as `edited`, so delete the line if it isn't yours. And an edit can be taken for a
  pulled line, and replaced, if it has the other key's pulled text and you've moved it, or haven't sent
  it. So sync your edits first, and then rename in en.json alone.

**Edits and reverts**

- A revert only lasts as long as its line. The bad text comes back if the key is removed and later
  renamed, or reworded and later worded as before. Revert it again.
- If you reword an edited line with `--keep`, and then word it back, a conflict is listed though the
  translators have done nothing. `--ours KEY` settles it.
- In a conflict, putting back the line that you last pulled counts as giving up your edit, even with
  `--ours`. Pass `--keep` as well.
- A sync that exits with 4 may have taken out a stale edit without listing it. `git diff` shows it, and
  the service has it as a draft.

**Branches**

- If you revert before you've pulled the bad text, a branch that has pulled it merges in cleanly and undoes
  the revert. So sync and commit before you revert, and check the line after a merge.
- If git brings in a rewording, an edit that you haven't synced is taken for the new English. Sync before
  you merge.
- Don't change branch during a sync. It can save one branch's synced.json in the other, whose next sync
  then undoes the first's changes on the service.

**The service**

- A restored backup stops a sync if it lacks a key, or the approval of a pulled line. But it isn't noticed
  where it looks just like one of these:
  - A merge. The key still has that text for other English, so the line goes, as stale.
  - A new approval. The key had that text earlier too, as when a revert was accepted, so the app goes back
    to the text that came between.
  - A dropped version. Its files go, and its phrases can be retired. A line that only a version
    has goes too.

  So after a restore, record the versions again and delete synced.json before anyone syncs. The app's
  lines are then your edits, and `git diff` shows what the versions have lost.
- If translators can only work on a key's present English, a version with other English gets no new line,
  and a `refused` one makes every sync exit with 1. Have it mended before you reword the key.
- If the service doesn't store `links`, renames are listed as usual but share nothing. Check with `links`.

## The service's API

Each call has `Authorization: Bearer $TRANSLATION_TOKEN`. `GET /catalog` returns everything:

    {"revision": 7,
     "phrases": {"send.done": {"english": "Done", "status": "current", "translations": [
       {"language": "ha", "english": "Done", "text": "An gama", "approved": true, "revision": 5}]}},
     "versions": {"1.0": {"send.done": "Done"}},
     "links": [{"english": "Done", "keys": ["pay.done", "send.done"]}]}

The catalog's revision rises at every change. A status is `current`, `legacy` (only supported
versions use it) or `retired`. A phrase is never deleted, and keeps its earlier translations, each
with the English that it translates and the revision at which it was recorded. `links` may be left out
if there are none.

`POST /changes` makes all of its changes. If `revision` isn't the catalog's, it makes none and
responds with 409, and the command plans again. New translations are appended just as they're sent.
`links` is only sent when they've changed, and then replaces the whole list. The service just stores it,
and the command does the sharing.

    {"revision": 7,
     "phrases": {"send.done": {"english": "Sent", "status": "current", "new_translations": []}},
     "add_versions": {}, "drop_versions": ["1.0"], "links": []}

## What's proved, and what's only tested

The proofs are about what a command plans. They start once the catalog, the files and the options have
been read, and stop before the request and the files are written as JSON. Three gaps are common to them:

- They're about a sync that gets through. It's only tested that a valid one does.
- It's only tested that the whole plan goes into the request, with its English, drafts, links and shared
  translations. That is proved for a renamed key's translations, and for the version that `support` adds.
- An *edit* here is a line that differs from what synced.json says was pulled for its key. That synced.json
  records each pulled line is only tested. Under a rename's new name, it has to differ from the old key's
  too, unless the new key's English is unchanged. A line there may also be kept as an edit if the old key
  has a draft of it for that English. Just when it is, is only tested.

**What the app is given**

- Every line of a language file has each `{placeholder}` exactly as often as the English of the app
  or version that it's for. Every line is checked for this as it goes in. That the check passes a
  good translation is only tested.
- The app and each supported version get a file for each language. It has a line for every phrase
  with an approved translation of that English that passes the check.
- That line is the latest such translation, unless you've edited it in the app's file, or named it in
  `--keep` or `--revert`. No other line appears, and a sync approves nothing itself.
- When a key's English changes, with or without a rename, its line isn't carried over. The exceptions are
  a line that `--keep` names, and one that the service already had for the new English, under that key,
  its old key or a linked one. For a rename whose old key left in an earlier sync, this is only tested.

**Taking a translation back**

- Each line that `--revert` names becomes the latest approved translation of the app's English that passes
  the check and isn't the service's line. What renames and links bring in the same sync counts. No sync
  gets through if a line has nothing to go back to.
- Drafts make no difference to that choice, so a revert's own draft takes the next one no further back.
- A version still has only the service's lines, and a line that isn't named is still the service's or
  the engineers' own.

It's only tested that `--revert` changes no other line, that running the sync again gives the same text,
and that later syncs keep it. The first two can fail if the sync also copies a key by `--rename` (see
Limits).

**Renames**

- en.json shows a rename if a key has taken on the English that just one other key gave up. That includes
  swaps, and English such as "Done" that other keys still have. Such a rename counts or the sync stops,
  unless you pass both `--unrelated` and a `--rename` of its old key or to its new one.
- A rename that you state counts, and no other does unless en.json shows it, whatever you've stated.
- The new key gets all the translations that its old key had before the sync. It has a line in each
  language where the old key had a usable translation of its English. If the rename only copies, it
  misses any that the old key gets from a link in that same sync.
- Without `--merge`, a rename only replaces an approved translation, in the app or in a version, with a
  revision of it. A text is a revision if one of the two keys, or its link, already had both texts. This
  doesn't cover engineers' edits, a phrase that had no translation, or two renames into one link (see
  Limits).
- Without `--unrelated`, a sync stops if there may be another rename: a key has taken on English that
  another gave up, or one key has gone and another is new. Asking about a rename that's spread over two
  syncs is only tested.

**Links**

- After a sync, a link's keys all have the same line for its English, in the app and in every supported
  version, apart from engineers' edits in the app. That holds when two approvals have the same revision.
- Sharing gives a key exactly the translations that its link's other keys have for that link's English,
  if they're approved, are Hausa, Igbo or Yoruba, and pass the check. Each keeps its revision. No other
  approval reaches a key, apart from what a rename copies.
- A sync keeps every link, and only joins keys by way of a rename. Which renames link, and for which
  English, is only tested.
- No sync gets through with two keys in one link for the English that en.json has for both.
- The step that unlinks a key takes it out of every link, and changes nothing between other keys.

**What the service is sent**

- If the service does as the API above says, a request leaves it with exactly the phrases, translations
  and versions that the request was made from. Links are sent whenever they've changed, but writing out
  their list is only tested. `support` only succeeds once the service has the version.
- No command removes or changes a translation, or changes a version that stays supported.
- No command adds a version whose name has over 100 characters.
- No command submits a catalog in which a supported version's phrase is retired. The step that
  retires takes every removed phrase that no version uses.
- No sync gets through unless each line that synced.json has pulled is still approved, for its key or in
  one of that key's links, though perhaps for other English. That check refuses nothing else but a key
  that the service lacks.
- The files are only saved once the service has taken the changes, if there were any. A dry run
  neither submits changes nor saves the files.

**When both sides change a phrase**

- A sync's plan has each phrase that's new to the service, and each that only you have reworded. It
  doesn't replace or remove a current phrase whose English somebody else has changed, unless you pass
  `--ours`. Nor does it record their wording as agreed, which would let the next sync replace it.
  Removing a key, and adding one again, are only tested.

The next rules are proved for the steps that handle one language file, and only tested for the whole sync.

- Without `--keep`, an edit is left out if the service only has that text for other wording, and had it
  under the edit's own key before the sync.
- An edit stays in the file if it's known to be for its key's English, and the service doesn't only have it
  for other wording. The exceptions are one that `--revert` replaces, and one that was sent for another
  phrase, whose key a rename has taken.
- Any other edit raises a question, unless `--keep` or `--revert` answers for it. That the sync then stops,
  and names each, is only tested.
- A line that `--keep` names stays in the file.
- Each edit, kept line and reverted line that stays is a draft that the translators have yet to answer,
  unless it's the service's line already. It isn't recorded as pulled, which would let the next sync
  replace it.

For a renamed key, it's only tested that an edit under the old name follows it, that a new edit stays if the
other key had its text for other English, and that `--keep` keeps its line. It's also only tested that a
sync stops before it loses an edit to a merge, or to the edit under a phrase's other name.

The rest is only tested: reading and writing the files and the JSON, the lines that are printed
(conflicts and stale translations among them), and recovery from lost replies, kills and power cuts.
So are several engineers at once, and an app of 20,000 phrases, five versions and 20,000 links, where a
command takes a few seconds. The gate runs the first part of that app's life, and slow/large_app.sh runs
all of it.

src/story.tests generates stories of two engineers and the translators, with renames, swaps, edits,
`--ours`, `--keep`, `--revert`, `unlink`, syncs that are cut short and syncs with an old backup of the
service. After each sync it expects the exact files in all three languages, the service's exact English,
links and approvals, and the exact conflicts, `shared` and `reverted` lines.
Each rename that en.json shows has to be noticed or asked about, and so does each that a key which left
earlier suggests. It expects a question about exactly the new edits whose English has changed.

src/sync.tests plans a rename for every short past of its two keys, out of three texts, and expects each
edit to last or to be named. src/branches.tests generates two branches and merges them. It expects the next
sync to keep or name each edit, and never to take the merge for a backup.

The command has only been run against the tests' fake service and the demo's.
