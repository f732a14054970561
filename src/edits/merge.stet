// Puts the engineers' lines into a language file, and sends them to the translators as drafts.
part of edits

// Puts the engineers' edits into a file of the service's translations, and returns the lines to
// record as pulled.
pub fn merge(
  edit catalog: Catalog,
  edit file: LanguageFile,
  local: Local,
  context: Context,
  edit findings: List<Finding>,
) -> Texts {
  claim catalog.only_adds_drafts_to(old catalog)
  claim file.language == (old file).language and identical(file.english, (old file).english)
  claim every key, _ in (old file).lines { file.lines.has(key) }

  // Only an edit replaces the service's line, and the translators get it too.
  claim every key, text in file.lines {
    (old file).lines.get(key) == text
      or local.has_edit(old catalog, old file, context.renamed, key, text)
      or local.moved(context.fetched, old file, context.renamed, key, text)
      or (local.wrote(file.english, key, context.renamed, text)
        and (local.kept.has(key)
          or local.is_unsent(
            context.fetched,
            old file,
            key,
            context.renamed.get(key) else key,
            text,
          )))
      or context.reverted_line(file.language, key) == text
  }

  claim if succeeds {
    every key, _ in file.english {
      if context.reverted_line(file.language, key) is some(text) { file.lines.get(key) == text }
    }
  }

  claim if succeeds {
    every key, text in file.lines {
      (old file).lines.get(key) == text
        or (file.english.get(key) is some(wording)
          and catalog.awaits_review(key, file.language, wording, text))
    }
  }

  claim every key, text in file.lines {
    (old file).lines.get(key) == text
      or local.is_clear(context, old catalog, old file, key, text)
      or context.reverted_line(file.language, key) == text
  }

  claim every other: Language {
    other == file.language or catalog.adds_nothing_in(old catalog, other)
  }

  // Only --revert overwrites an edit that's known to be for this phrase and this English.
  claim if succeeds {
    every key, text in local.lines {
      if local.has_edit(old catalog, old file, context.renamed, key, text)
          and local.is_clear(context, old catalog, old file, key, text)
          and not local.was_sent_for_other(context.fetched, old file, context.renamed, key, text)
          and context.reverted_line(file.language, key) is none {
        file.lines.get(key) == text
      }
    }
  }

  // The same goes for a line that they've said to keep, whatever the service has it for.
  claim if succeeds {
    every key, text in local.lines {
      if local.kept.has(key)
          and file.english.has(key)
          and not context.renamed.has(key)
          and context.reverted_line(file.language, key) is none {
        file.lines.get(key) == text
      }
    }
  }

  // The next sync won't take an edit for a line that was pulled, and so replace it.
  claim if succeeds {
    every key, text in file.lines { (old file).lines.get(key) == text or result.get(key) != text }
  }

  var ours = Texts(), next_pulled = copy file.lines
  for key, _ in file.english {
    invariant every done, text in ours { local.may_choose(context, catalog, file, done, text) }
    invariant every done, _ in file.english {
      if not _rest.has(done) and local.required_line(context, catalog, file, done) is some(text) {
        (ours.get(done) else file.lines.get(done)) == text
      }
    }

    invariant every done, text in ours {
      file.lines.get(done) == text or next_pulled.get(done) != text
    }

    invariant every other, _ in file.english {
      if _rest.has(other) {
        not ours.has(other) and next_pulled.get(other) == file.lines.get(other)
      }
    }

    if local.is_untouched(context, file.language, key) { continue }
    phrase = local.phrase_lines(context, catalog, file, key, file.lines.get(key))
    proof edited_line_is_an_edit(local, context, catalog, file, key)
    proof kept_line_is_the_phrases_own(local, context, catalog, file, key)

    spot = Spot { language: file.language, key }
    for text in phrase.stale_lines() { findings.push(:stale_edit(spot, text)) }
    text = phrase.our_line() else continue
    ours[key] = text

    is_reverted = phrase.reverted is not none
    if is_reverted { findings.push(:reverted(spot, text)) }
    is_settled = is_reverted or context.forced.has(key)
    if phrase.new_approval() is some(theirs) and not is_settled {
      findings.push(:translation_conflict(spot, text, theirs))

      // What was pulled before is kept, so that the conflict is listed until somebody settles it.
      // But if that's our line, by --keep, the next sync would take it for one that was pulled.
      next_pulled.swap_remove(key)
      if (phrase.old_key.pulled else phrase.new_key.pulled) is some(was) and was != text {
        next_pulled[key] = was
      }
    } else {
      findings.push(:awaits_approval(spot))
    }
  }

  put_lines(edit file, ours)
  send_drafts(edit catalog, file, ours)
  next_pulled
}

fn put_lines(edit file: LanguageFile, ours: Texts) {
  claim file.language == (old file).language and identical(file.english, (old file).english)
  claim every key, _ in (old file).lines { file.lines.has(key) }
  claim every key, text in file.lines { (old file).lines.get(key) == text or ours.get(key) == text }
  claim if succeeds {
    every key, text in ours { file.lines.get(key) == text }
  }

  for key, text in ours {
    if not file.put(key, text) {
      problem = report.misfit(file.english[key], text)
      fail Failure.bad_input("{file.language.name}.json: {key}: {problem}")
    }
  }
}

fn send_drafts(edit catalog: Catalog, file: LanguageFile, ours: Texts) {
  claim catalog.only_adds_drafts_to(old catalog)
  claim every other: Language {
    other == file.language or catalog.adds_nothing_in(old catalog, other)
  }

  claim every key, text in ours {
    file.english.get(key) is some(wording)
      and catalog.awaits_review(key, file.language, wording, text)
  }

  for key, text in ours {
    invariant every other: Language {
      other == file.language or catalog.adds_nothing_in(old catalog, other)
    }

    invariant every done, sent in ours {
      _rest.has(done)
        or (file.english.get(done) is some(wording)
          and catalog.awaits_review(done, file.language, wording, sent))
    }

    catalog.phrases[key].propose(file.language, file.english[key], text, catalog.revision)
  }
}
