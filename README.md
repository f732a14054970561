# App Phrase Exchange

`phrase-exchange` keeps a payment app's wording in step with a translation service. Engineers write the
English in one file. The command pushes it to the service, pulls back the approved Hausa, Igbo and
Yoruba, and writes the language files for the app and for each version that's still in use. It keeps
translations through renamed keys, and refuses any whose placeholders, such as `{amount}`, are wrong.

## Try it

Paste this into a shell at the top of the project. It needs `stet`, Python 3 and curl.

```sh
stet build -o tmp/phrase-exchange
python3 demo/service.py 8470 2> /dev/null &
export TRANSLATION_URL=http://127.0.0.1:8470 TRANSLATION_TOKEN=demo PATH="$PWD/tmp:$PATH"
curl -s --retry 10 --retry-connrefused $TRANSLATION_URL/catalog > /dev/null
rm -rf tmp/try && mkdir tmp/try && cp -r demo/phrases tmp/try && cd tmp/try

phrase-exchange sync
curl -s $TRANSLATION_URL/translations \
  -d '{"key": "send.confirm", "language": "ha", "text": "Aika {amount} ga {name}?"}'
phrase-exchange support 1.0 phrases/en.json
sed -i.bak 's/send.confirm/transfer.confirm/' phrases/en.json
phrase-exchange sync
cat phrases/ha.json phrases/versions/1.0/ha.json

kill $! && cd ../..
```

It builds the command, starts a stand-in for the service, and waits for it. The first sync pushes three
phrases. A translator then approves one in Hausa, version 1.0 ships, and you rename the key. The second
sync prints `renamed   send.confirm -> transfer.confirm`. The app has the Hausa under the new key, and
version 1.0 has it under the old one.

For real use, build it with `stet release -o out/phrase-exchange`, and set `TRANSLATION_URL` and
`TRANSLATION_TOKEN` to your service's address and token.

## Everyday use

Change en.json, run `phrase-exchange sync`, and commit all the files together. They're in ./phrases. A
phrase file is a flat JSON object, such as `{"send.confirm": "Send {amount} to {name}?"}`.

| File | Who changes it |
|-|-|
| en.json | Engineers do. The command never writes it. |
| ha.json, ig.json, yo.json | The command does, and engineers may edit a line. The app shows English for a missing one. |
| versions/NAME/ha.json, … | Only the command does. These translate the English that the version shipped with. |
| synced.json | Only the command does. It records the last sync, to tell who has changed what. |

| Command | What it does |
|-|-|
| `sync` | Pushes the English, pulls the translations and writes the files. |
| `support VERSION FILE` | Records a version, and the en.json that it shipped with. Do this for each version in use. A name can have 100 characters. |
| `drop VERSION` | Stops supporting a version. The next sync removes its language files. |
| `versions` | Lists the supported versions. |
| `links` | Lists the keys that are one phrase, as in `k, n: "Send {amount}"`. |
| `unlink KEY` | Takes a key out of all its links. The other keys stay linked, and what's been shared stays. |

- **To rename a key,** change it in en.json and keep its English. Its translations follow it.
- **To reword a phrase,** change its English. Its old translations, and your edits of them, go stale.
- **To mend a translation,** edit its line. Your edit stays in the app's file, and goes to the translators
  as a draft. No version gets it until they approve it.
- **To settle a conflict** their way, put their English in en.json, or delete your line from the language
  file. To settle it your way, pass `--ours KEY`.

### What a sync prints

| Line | Meaning |
|-|-|
| `added`, `reworded`, `removed` | Your change to en.json has been pushed. |
| `renamed` | A key has taken over another's translations. |
| `shared` | The key has gained a translation that was approved under a linked key. |
| `retired`, `restored` | A removed phrase is now used by no supported version, or by one again. |
| `stale` | The translation is of other wording, so it's left out until there's a new one. |
| `refused` | An approved translation has the wrong placeholders, or is blank. The last good one is used. |
| `edited` | Your edit is kept, and has gone to the translators as a draft. |
| `reverted` | `--revert` has put this earlier translation in the app's file. It's also listed as `edited`. |
| `differs` | Only the service has changed, perhaps from another branch. Pull, or pass `--ours KEY`. |
| `conflict` | Both sides have changed the English or a translation. Each keeps its own for now. |

| Exit code | Meaning |
|-|-|
| 0 | All is well. |
| 1 | There's a conflict or a refusal, or `drop` or `unlink` found nothing to do. |
| 2 | The input is bad, or the sync has a question. |
| 3 | The service failed. Run the command again. |
| 4 | A file couldn't be written. Run the command again. |

### The options of `sync`

Those that name a key can be repeated. For a renamed key, give its new name.

| Option | What it does |
|-|-|
| `--dry-run` | Says what would happen, and changes nothing. |
| `--folder DIR` | Uses the files in DIR, and not in ./phrases. |
| `--ours KEY` | Settles the key's English and all its translations your way. If en.json doesn't have the key, this removes the phrase. |
| `--rename OLD=NEW` | States a rename that the English doesn't show. NEW can only be given one old key in a sync. |
| `--unrelated` | Says that there are no renames but those that you've stated or that en.json shows. |
| `--merge NEW` | Lets a renamed key's own translations mix with its old key's. The latest wins, also in the versions that have that key. |
| `--keep LANGUAGES:KEY` | Says that a line is still right though its English has changed, as when you mend a typo. Pass it in the sync that rewords the key, or later, once you've put the line back. It skips a language with no line, or with the service's own. |
| `--revert LANGUAGES:KEY` | Takes back a bad translation. The app's line, even your own, becomes the latest good approval of its English other than the service's present line. Approvals that a rename or a link brings in the same sync count. |

Write the last two as in `--keep ha,ig,yo:receive.title`. The first colon ends the languages, and they
can't both name one line. A line that's kept or reverted is then your edit like any other.

## When a sync stops to ask

A sync that stops with 2 has changed nothing, and names the keys that it means.

| Why it stops | What to do |
|-|-|
| A change may be a rename, but the English doesn't show it. | Pass `--rename` for each rename, and `--unrelated` for the rest. Stating one never pairs the keys that are left. |
| A new key has the English of a translated key that left in an earlier sync. | Answer in the same way. It doesn't ask if any key had that English at the last sync, so then pass `--rename` yourself. |
| Your `--rename` would overrule a rename that en.json shows. | State that one too. If they have the same new key, leave yours for the next sync. If it's no rename, pass `--unrelated`. |
| A key is renamed to one whose own translations, or its link's, differ for the same English. | Choose a key that has never been used. If they're one phrase, pass `--merge`. Linked keys never need it for their link's English. |
| A new edit is under a key whose English has changed since the last sync, so it could be for either. | Delete the line, or pass `--keep`. A new key, a plain rename and a first sync don't ask this. |
| An edit would be lost, because git has merged it with a rename or a removal of its key, or a renamed phrase has a different edit under each name. | Move the line to its new key, or delete it. In the sync that renames, `--keep` and `--revert` also choose between the two. |
| `--revert` has nothing to go back to. | Leave that line out of the option. |
| en.json has two linked keys with their link's English. | Remove one from en.json, or `unlink` one. |

A sync stops with 3 if the service lacks a key in synced.json, or the approval of a line that was pulled.
Check `TRANSLATION_URL`, and see the limits below if the service has been restored from a backup.

## Links

A link says that two or more keys are one phrase, for one exact English. A rename links its two keys,
unless it also rewords. To link an earlier rename, or an older version's key, pass `--rename OLD=NEW`.
Links with the same English and a key in common are one link. A link lasts through rewording, removal
and retirement, and keeps no key from being retired.

Each sync gives every key of a link the good approved translations that the others have for that English,
and the latest wins. So a correction under the new key reaches the versions that have the old one, and a
late approval under the old key reaches the app. It can conflict with your edit, or approve it.

Two keys that en.json has with the same English may be a noun and a verb. So a rename that would link
them only copies the translations.

## What's proved, and what's only tested

The proofs cover what a command plans, from when it has read its input until it writes the request and
the files as JSON. What they say of a sync holds for one that gets through.

These are SPEC.md's three promises, and each is proved:

1. **No line of a language file has other placeholders than its English,** in the app or in any supported
   version. Every line is checked for this as it goes in.
2. **Renaming a key never loses its translations.** The new key gets all that the service had for the old
   one. That holds for each rename that you state, and each that en.json shows, where a key has taken on
   English that just one other gave up. Only `--rename` with `--unrelated` can overrule such a rename.
3. **A phrase that a supported version uses is never retired,** by any command.

These are proved too:

- A version's files have exactly the latest approved translations of its English that pass the check. So
  do the app's, apart from lines that come from your own file or from `--revert`.
- A sync approves nothing, and no command removes or changes a translation on the service.
- When a key's English changes from the last sync's, its line only stays if `--keep` names it, or if the
  service already had it for the new English.
- After a sync, the service gives each key of a link the same line for that link's English.
- `--revert` gives the latest approval that passes the check and isn't the service's line.
- English that somebody else has changed in a current phrase is only replaced if you pass `--ours`.
- A sync only goes on if each pulled line is still approved for its key or its link, though perhaps for
  other English.
- The files are only saved once the service has taken the changes, and a dry run changes neither.

`stet prove --list-claims -v` gives each claim exactly, along with smaller ones. The rest is only tested:

- A valid sync gets through, and a good translation passes the check.
- Your edits last through later syncs, renames and merged branches, or else you're told.
- A rename over two syncs is asked about, and the right renames make links.
- The files and the JSON are read and written correctly, and the request has all of the planned English,
  drafts and links.
- The right lines are printed, including conflicts and stale translations.
- A command recovers from lost replies, kills and power cuts, and several can run at once.
- An app of 20,000 phrases and five versions takes a few seconds for each command.

The command has only been run against the tests' fake service and the demo's.

## Limits

Some of these can show a wrong line or lose one, and most of them exit with 0.

**Placeholders**

- A placeholder is `{name}`, and repeats count. Any other brace is refused, so there are no ICU plurals.
  `%s`, `%1$s` and `%@` are plain text, so a translation that leaves one out is accepted. Use `{name}`.

**Renames and links**

- A key that's used again keeps its past, so a phrase can be shown another's translation of the same
  English, as the noun "Transfer" may be for the verb. A rename only stops for this if both keys have an
  approval, or different edits. A rename to a used key can also bring back a corrected text, if that key got
  it later. And if `b` became `c` and `a` became `b`, running that sync again gives `c` the translations of
  `a` too. To avoid all three, give phrases keys that have never been used.
- If you reword a key and add another with its old English, that's a rename, even with `--unrelated`. Sync
  the rewording first, or pass `--rename KEY=KEY --unrelated` for the reworded key.
- Keys only stay in step while they're linked. A rename from before there were links needs `--rename`, which
  only links it while en.json has the new key with the same English. A rename that only copies isn't listed
  any differently, so check with `links`.
- If one sync renames two phrases to keys of one link, and both have translations of that link's English,
  the latest wins without a question. Rename them in separate syncs.
- If a key is split or copied, the new keys miss any approval that its link hasn't shared yet, and a copy
  misses its new edit. A second run brings them, and `--revert` may then choose another text. So sync
  before you split, copy or revert.
- When a key passes to another phrase that has had the same text, the files may not show whose line is
  whose. A pulled line can be kept and listed as `edited`, also after a sync that was cut short, so delete
  it if it isn't yours. And an edit with the other key's pulled text can be replaced, if you've moved it or
  haven't sent it. So sync your edits first, and then rename in en.json alone.
- If you swap two keys in en.json alone, a sent edit follows its phrase, but is also listed as `stale` under
  its old key. If the new key is listed as `edited`, nothing is lost, and you can ignore that line.

**Edits and reverts**

- `--revert` goes back one text from the service's line, however often you run it. So leave it out once
  translators have mended the line, or it goes back from their correction to the bad text.
- A revert only lasts as long as its line. The bad text comes back if the key is removed and later
  renamed, or reworded and later worded as before. Revert it again.
- If you reword an edited line with `--keep`, and then word it back, a conflict is listed though the
  translators have done nothing. `--ours KEY` settles it.
- In a conflict, putting back the line that you last pulled counts as giving up your edit, even with
  `--ours`. Pass `--keep` as well.
- A sync that exits with 4 may have taken out a stale edit without listing it. `git diff` shows it, and
  the service has it as a draft.

**Branches**

- If you revert before you've pulled the bad text, a branch that has pulled it merges in cleanly and undoes
  the revert. So sync and commit before you revert, and check the line after a merge.
- If git brings in a rewording, an edit that you haven't synced is taken for the new English. Sync before
  you merge.
- Don't change branch during a sync. It can save one branch's synced.json in the other, whose next sync
  then undoes the first's changes on the service.

**The service**

- A restored backup doesn't always stop a sync. A line goes as stale if the backup only has its text for
  other English, and the app goes back a text if the lost approval repeated an earlier one. A lost version
  looks dropped, so its files go and its phrases can be retired, and a line that only a version has goes
  too. So after a restore, record the versions again and delete synced.json before anyone syncs. The app's
  lines are then your edits, and `git diff` shows what the versions have lost.
- If translators can only work on a key's present English, a version with other English gets no new line,
  and a `refused` one makes every sync exit with 1. Have it mended before you reword the key.
- If the service doesn't store `links`, renames are listed as usual but share nothing. Check with `links`.

## The service's API

Each call has `Authorization: Bearer $TRANSLATION_TOKEN`. `GET /catalog` returns everything:

    {"revision": 7,
     "phrases": {"send.done": {"english": "Done", "status": "current", "translations": [
       {"language": "ha", "english": "Done", "text": "An gama", "approved": true, "revision": 5}]}},
     "versions": {"1.0": {"send.done": "Done"}},
     "links": [{"english": "Done", "keys": ["pay.done", "send.done"]}]}

The catalog's revision rises at every change. A status is `current`, `legacy` (only supported
versions use it) or `retired`. A phrase is never deleted, and keeps its earlier translations, each
with the English that it translates and the revision at which it was recorded. `links` may be left out
if there are none.

`POST /changes` makes all of its changes. If `revision` isn't the catalog's, it makes none and
responds with 409, and the command plans again. New translations are appended just as they're sent.
`links` is only sent when they've changed, and then replaces the whole list. The service just stores it,
and the command does the sharing.

    {"revision": 7,
     "phrases": {"send.done": {"english": "Sent", "status": "current", "new_translations": []}},
     "add_versions": {}, "drop_versions": ["1.0"], "links": []}

A service with another API needs an adapter, or a new src/service.stet. It has to be able to refuse a
write that was planned against an older state.

## Working on it

NOTES.md has the rules that must always hold, and the finer ones. Start reading at `plan` in src/sync.stet,
which has the steps of a sync. src/edits.stet decides which line is a phrase's edit.

src/scenes/ has the tests of the whole command, with a file for each topic, and helpers.tests has what they
share. src/story.tests, src/branches.tests and src/sync.tests generate stories, merges and renames. Run
`stet prove --thorough` and `stet test --thorough --scripts` before you commit. slow/large_app.sh takes the
large app through the stages that those leave out.
