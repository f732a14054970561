# Notes

## Open questions about the spec

1. **Which translation service?** The spec names none, so the command speaks a small API of its own,
   which README.md gives. A real service needs an adapter, or a new src/service.stet. It has to be
   able to refuse a write that was planned against an older state.
2. **Should a stale translation still ship?** The spec only says to flag it. Here it's also left out
   of the language files, so that the app shows English: "Send {amount}" may have become
   "Request {amount}". The price is that mending an English typo needs a new approval.
3. **What is a placeholder?** Here it's `{name}`, and "exactly the same" counts repeats. Any other
   brace is refused, so there are no ICU plurals. `%s` and `%@` are plain text, and aren't checked.
4. **Which file format do the apps read?** Here it's a flat JSON object for each language.

## Rules that must always hold

1. A translation reaches a language file only if it has exactly the placeholders of its English.
2. Renaming a key never loses its translations.
3. A phrase that any supported version uses is never retired.
4. Nobody is shown a translation of other wording than their version of the app has, or one from the
   service that isn't approved.
5. When engineers and translators both change a phrase, neither change is overwritten unasked.
6. A run that's cut short at any point loses nothing, and running it again finishes the job.
