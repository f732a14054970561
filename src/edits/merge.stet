// Puts the engineers' lines into a language file, and sends them to the translators as drafts.
part of edits

// Puts the engineers' edits into a file of the service's translations, and returns the lines to
// record as pulled.
pub fn merge(
  edit catalog: Catalog,
  edit file: LanguageFile,
  local: Local,
  context: Context,
  edit findings: List<Finding>,
) -> Texts {
  claim catalog.only_adds_drafts_to(old catalog)
  claim file.language == (old file).language and identical(file.english, (old file).english)
  claim every key, _ in (old file).lines { file.lines.has(key) }

  // Only an edit replaces the service's line, and the translators get it too.
  claim every key, text in file.lines {
    (old file).lines.get(key) == text
      or local.has_edit(old catalog, old file, context.renamed, key, text)
      or local.moved(context.fetched, old file, context.renamed, key, text)
      or (local.wrote(file.english, key, context.renamed, text)
        and (local.kept.has(key)
          or local.is_unsent(
            context.fetched,
            old file,
            key,
            context.renamed.get(key) else key,
            text,
          )))
      or context.reverted_line(file.language, key) == text
  }

  claim if succeeds {
    every key, _ in file.english {
      if context.reverted_line(file.language, key) is some(text) { file.lines.get(key) == text }
    }
  }

  claim if succeeds {
    every key, text in file.lines {
      (old file).lines.get(key) == text
        or (file.english.get(key) is some(wording)
          and catalog.awaits_review(key, file.language, wording, text))
    }
  }

  claim every key, text in file.lines {
    (old file).lines.get(key) == text
      or local.is_clear(context, old catalog, old file, key, text)
      or context.reverted_line(file.language, key) == text
  }

  claim every other: Language {
    other == file.language or catalog.adds_nothing_in(old catalog, other)
  }

  // Only --revert overwrites an edit that's known to be for this phrase and this English.
  claim if succeeds {
    every key, text in local.lines {
      if local.has_edit(old catalog, old file, context.renamed, key, text)
          and local.is_clear(context, old catalog, old file, key, text)
          and not local.was_sent_for_other(context.fetched, old file, context.renamed, key, text)
          and context.reverted_line(file.language, key) is none {
        file.lines.get(key) == text
      }
    }
  }

  // The same goes for a line that they've said to keep, whatever the service has it for.
  claim if succeeds {
    every key, text in local.lines {
      if local.kept.has(key)
          and file.english.has(key)
          and not context.renamed.has(key)
          and context.reverted_line(file.language, key) is none {
        file.lines.get(key) == text
      }
    }
  }

  // The next sync won't take an edit for a line that was pulled, and so replace it.
  claim if succeeds {
    every key, text in file.lines { (old file).lines.get(key) == text or result.get(key) != text }
  }

  kept_lines = local.kept_lines(context, catalog, file)
  accepted = copy file.lines
  var next_pulled = copy accepted
  wordings = copy file.english
  for key, wording in wordings {
    invariant file.language == (old file).language and identical(file.english, (old file).english)
    invariant every other, _ in file.english {
      if _rest.has(other) {
        file.lines.get(other) == accepted.get(other)
          and identical(catalog.phrases.get(other), (old catalog).phrases.get(other))
      }
    }

    invariant every done, text in file.lines {
      accepted.get(done) == text
        or local.has_edit(old catalog, old file, context.renamed, done, text)
        or local.moved(context.fetched, old file, context.renamed, done, text)
        or (local.wrote(file.english, done, context.renamed, text)
          and (local.kept.has(done)
            or local.is_unsent(
              context.fetched,
              old file,
              done,
              context.renamed.get(done) else done,
              text,
            )))
        or context.reverted_line(file.language, done) == text
    }

    invariant every done, _ in file.english {
      if not _rest.has(done) and context.reverted_line(file.language, done) is some(text) {
        file.lines.get(done) == text
      }
    }

    invariant every done, text in file.lines {
      accepted.get(done) == text
        or (file.english.get(done) is some(english)
          and catalog.awaits_review(done, file.language, english, text))
    }

    invariant every done, text in file.lines {
      accepted.get(done) == text
        or local.is_clear(context, old catalog, old file, done, text)
        or context.reverted_line(file.language, done) == text
    }

    invariant every other: Language {
      other == file.language or catalog.adds_nothing_in(old catalog, other)
    }

    invariant every done, text in local.lines {
      if not _rest.has(done)
          and local.has_edit(old catalog, old file, context.renamed, done, text)
          and local.is_clear(context, old catalog, old file, done, text)
          and not local.was_sent_for_other(context.fetched, old file, context.renamed, done, text)
          and context.reverted_line(file.language, done) is none {
        file.lines.get(done) == text
      }
    }

    invariant every done, text in local.lines {
      if not _rest.has(done)
          and local.kept.has(done)
          and file.english.has(done)
          and not context.renamed.has(done)
          and context.reverted_line(file.language, done) is none {
        file.lines.get(done) == text
      }
    }

    invariant every done, text in file.lines {
      accepted.get(done) == text or next_pulled.get(done) != text
    }

    invariant every other, _ in file.english {
      if _rest.has(other) { next_pulled.get(other) == accepted.get(other) }
    }

    spot = Spot { language: file.language, key }
    old_key = context.renamed.get(key) else key
    edit phrase = catalog.phrases[key]
    named_line: Text? = context.reverted_line(file.language, key) else kept_lines.get(key)
    chosen = named_line else local.edited_line(context, phrase, file, key, old_key)
    for text in local.stale_lines(context.fetched, phrase, file, key, old_key) {
      if (chosen else accepted.get(key)) != text { findings.push(:stale_edit(spot, text)) }
    }

    ours = chosen else continue

    // A sync that's run again finds what it reverted under the old key, and mustn't pass that on.
    has_other_line = local.lines.get(key) is some(own) and own != ours
    if named_line is none
        and has_other_line
        and context.reverted_line(file.language, old_key) == ours {
      continue
    }

    if not file.put(key, ours) {
      fail Failure.bad_input("{spot.language.name}.json: {key}: {report.misfit(wording, ours)}")
    }

    phrase.propose(spot.language, wording, ours, catalog.revision)
    is_reverted = context.reverted_line(file.language, key) is not none
    if is_reverted { findings.push(:reverted(spot, ours)) }
    theirs = accepted.get(key)
    is_settled = is_reverted or context.forced.has(key)
    if theirs is some(text) and not local.had(key, old_key, text) and not is_settled {
      findings.push(:translation_conflict(spot, ours, text))

      // What was pulled before is kept, so that the conflict is listed until somebody settles it.
      // But if that's our line, by --keep, the next sync would take it for one that was pulled.
      next_pulled.swap_remove(key)
      if (local.pulled.get(old_key) else local.pulled.get(key)) is some(was) and was != ours {
        next_pulled[key] = was
      }
    } else {
      findings.push(:awaits_approval(spot))
    }
  }

  next_pulled
}
