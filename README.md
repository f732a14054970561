# App Phrase Exchange

`phrase-exchange` syncs a payment app's wording with a translation service. It pushes the engineers'
English, pulls back approved Hausa, Igbo and Yoruba, and writes the language files for the app and
for each version that's still supported.

## Try it

Build it with `stet release -o out/phrase-exchange`, and then:

    python3 demo/service.py 8470 &    # a stand-in for the service. Give it a second to start
    export TRANSLATION_URL=http://127.0.0.1:8470 TRANSLATION_TOKEN=demo PATH="$PWD/out:$PATH"
    mkdir -p tmp/try && cp -r demo/phrases tmp/try && cd tmp/try

    phrase-exchange sync                          # pushes three phrases
    curl $TRANSLATION_URL/translations \
      -d '{"key": "send.confirm", "language": "ha", "text": "Aika {amount} ga {name}?"}'
    phrase-exchange support 1.0 phrases/en.json   # version 1.0 has shipped

    sed -i.bak 's/send.confirm/transfer.confirm/' phrases/en.json
    phrase-exchange sync                          # renamed   send.confirm -> transfer.confirm
    cat phrases/ha.json phrases/versions/1.0/ha.json
    kill $!

## The files

They're in ./phrases, or in `--folder DIR`. Commit them all together. The phrase files are flat JSON
objects, such as `{"send.confirm": "Send {amount} to {name}?"}`.

| File | Who changes it |
|-|-|
| en.json | Engineers. The command never writes it. |
| ha.json, ig.json, yo.json | The command. Engineers may edit a line. The app shows English for a missing one. |
| versions/NAME/ha.json, … | Only the command. These translate the English that the version shipped with. |
| synced.json | Only the command. It records the last sync, to tell who has changed what. |

## The commands

| Command | What it does |
|-|-|
| `sync` | Pushes, pulls and writes the files. `--dry-run` only says what would happen. |
| `support VERSION FILE` | Records a version, and the en.json that it shipped with. Do this for each version in use. A name can have 100 characters. |
| `drop VERSION` | Stops supporting it. The next sync removes its language files. |
| `versions` | Lists the supported versions. |

A sync prints a line for each of these:

| Line | Meaning |
|-|-|
| `added`, `reworded`, `removed` | Your change to en.json has been pushed. |
| `renamed` | A key has taken over another's exact English, and its translations. |
| `retired`, `restored` | A removed phrase is now used by no supported version, or by one again. |
| `stale` | The translation is of other wording, so it's left out until there's a new one, or you pass `--keep`. |
| `refused` | An approved translation has the wrong placeholders, or is blank. The last good one is used. |
| `edited` | Your edit to a language file is kept, and has gone to the translators as a draft. |
| `differs` | Only the service has changed, perhaps from another branch. Pull, or pass `--ours KEY`. |
| `conflict` | Both sides have changed the English or a translation. Each keeps its own for now. |

To settle a conflict their way, put their English in en.json, or delete your line from the language
file. To settle it your way, pass `--ours KEY`.

If a change may be a rename but the English doesn't show it, the sync stops and asks. Answer with
`--rename OLD=NEW` for each rename, and `--unrelated` for the rest.

That includes a key that you add with the English of a translated key that left in an earlier sync.
But it doesn't ask if any key had that English at the last sync, or every new "Done" would ask. In
that case the new key starts with no translations, unless you pass `--rename` yourself.

A sync also stops if a key is renamed to one that has other translations of the same English, which
may be another phrase's. Choose a key that has never been used. If they are the same phrase, pass
`--merge NEW`, and the latest translation wins, also in the versions that have that key.

A sync also stops if an edit that the service hasn't seen is under a key whose English has changed
since the last sync, or that's renamed and reworded at once, since the files can't say which English
you meant. It names each such key and language. Delete the line, or pass `--keep`. A new key's lines, a
plain rename and a first sync don't ask this.

If a line is still right after its English has changed, as when you mend a typo, say so with
`--keep LANGUAGES:KEY`, as in `--keep ha,ig,yo:receive.title`. It can be repeated, and the first colon
ends the languages. Pass it in the sync that rewords the key, or later, once you've put the line back.
For a renamed key, give the new name, and the line may be under either name. The line is then your
edit like any other: later syncs keep it, it goes to the translators as a draft, and no version gets
it until it's approved. A language with no line, or with the service's own, is skipped.

The exit code is 0 if all is well, 1 after a conflict, a refusal or dropping an unknown version, 2
for bad input or a question, 3 if the service failed, and 4 if a file couldn't be written. After 3
or 4, run the command again.

## Limits

- A placeholder is `{name}`, and repeats count. Any other brace is refused, so there are no ICU plurals.
  `%s`, `%1$s` and `%@` are plain text, so a translation that leaves one out is accepted.
- A key that's used again keeps its past, so a phrase can be shown another's translation of the same
  English, as "Transfer" the noun may be for "Transfer" the verb. A rename only stops for this if both
  keys have an approval, and it doesn't compare engineers' edits. It also happens if you run a sync again
  in which `b` became `c` and `a` became `b`, which gives `c` the translations of `a` too. Nothing is lost
  from the service. To keep such phrases apart, give them keys that have never been used.
- After a rename, the two keys are separate phrases. A correction to the new key doesn't reach the
  versions that have the old one, until the translators correct the old key too.

## The service's API

Each call has `Authorization: Bearer $TRANSLATION_TOKEN`. `GET /catalog` returns everything:

    {"revision": 7,
     "phrases": {"send.done": {"english": "Done", "status": "current", "translations": [
       {"language": "ha", "english": "Done", "text": "An gama", "approved": true, "revision": 5}]}},
     "versions": {"1.0": {"send.done": "Done"}}}

The catalog's revision rises at every change. A status is `current`, `legacy` (only supported
versions use it) or `retired`. A phrase is never deleted, and keeps its earlier translations, each
with the English that it translates and the revision at which it was recorded.

`POST /changes` makes all of its changes. If `revision` isn't the catalog's, it makes none and
responds with 409, and the command plans again. New translations are appended just as they're sent.

    {"revision": 7,
     "phrases": {"send.done": {"english": "Sent", "status": "current", "new_translations": []}},
     "add_versions": {}, "drop_versions": ["1.0"]}

## What's proved, and what's only tested

The proofs start from the catalog, the files and the options once they've been parsed. They stop at
the body of the request, and at the lines that are handed over to be saved. They're about a sync that
gets through, and it's only tested that a valid one does.

**What the app is given**

- Every line of a language file has each `{placeholder}` exactly as often as the English of the app
  or version that it's for. Every line is checked for this as it goes in. That the check passes a
  good translation is only tested.
- The app and each supported version get a file for each language. It has a line for every phrase
  with an approved translation of that English that passes the check.
- That line is the latest such translation, unless the engineers have written their own in the app's
  file, or kept one there by `--keep`. No other line appears, and a sync approves nothing itself.
- If a key had other English at the last sync, a line that was under it is only shown for the new
  English if `--keep` names that key and language, or the service already had it for that English. The
  same goes for a key that's renamed and reworded at once. If its old name left in an earlier sync, this
  is only tested, and so is the parsing of `--keep`.

**Renames**

- A rename counts if you state it, or if a key has taken on the English that just one other key gave
  up. That includes swaps, and English such as "Done" that other keys still have. Nothing else counts.
- The new key gets all of its old key's translations, in the catalog that's submitted. It has a line
  in each language where the old key had a usable translation of its English.
- Without `--merge`, a rename only replaces an approved translation with a revision of it, which means
  that one of the two keys already had both. That holds for the versions too. It doesn't cover
  engineers' edits, or a phrase that had no translation (see Limits).
- Without `--unrelated`, a sync stops if those renames leave a key that has taken on another's
  English, or both a removed key and a new one. Asking about a rename that's spread over two syncs is
  only tested.

**What the service is sent**

- If the service does as the API above says, the request leaves it with exactly the planned phrases,
  translations and versions. `support` only succeeds once it has the version. That a sync hands its
  planned English and drafts to that request is only tested.
- No command removes or changes a translation, or changes a version that stays supported.
- No command adds a version whose name has over 100 characters.
- No command submits a catalog in which a supported version's phrase is retired. The step that
  retires takes every removed phrase that no version uses.
- The files are only saved once the service has taken the changes, if there were any. A dry run
  neither submits changes nor saves the files.

**When both sides change a phrase**

- A sync's plan has each phrase that's new to the service, and each that only you have reworded. It
  doesn't replace or remove a current phrase whose English somebody else has changed, unless you pass
  `--ours`. Nor does it record their wording as agreed, which would let the next sync replace it.
  Removing a key, and adding one again, are only tested.
- The step that merges a language file keeps each edit that's under its own key and is known to be for
  its English, and leaves it in the catalog as a draft that the translators have yet to answer. The step
  before it finds something to ask about if there's any other edit under its own key, unless `--keep`
  has the key that this one was renamed to. That the sync then stops, and names each, is only tested.
- Without `--keep`, the merge takes no line that the phrase only has for other wording. With it, it keeps
  the key's line, and doesn't record that as pulled, which would let the next sync replace it. That an
  edit under a renamed key's old name follows it, and which of a renamed key's lines `--keep` takes, are
  only tested.

The rest is only tested: reading and writing the files and the JSON, the lines that are printed
(conflicts and stale translations among them), noticing the wrong service, and recovery from lost
replies, kills and power cuts. So are several engineers at once, and an app of 20,000 phrases and five
versions, where a command takes a second or two.

src/story.tests generates stories of two engineers and the translators, with renames, swaps, edits,
`--ours`, `--keep`, syncs that are cut short and syncs with an old backup of the service. After each sync it
expects the exact files in all three languages, the service's exact English and the exact conflicts.
Each rename that en.json shows has to be noticed or asked about, and so does each that a key which left
earlier suggests. It expects a question about exactly the new edits whose English has changed.

The command has only been run against the tests' fake service and the demo's.
