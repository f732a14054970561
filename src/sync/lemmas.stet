// Why the claims about a sync hold. None of this is built into the program.
part of sync

// Takes what each step of `plan` claims, and gives what `plan` claims of them all. `carried` is the
// catalog from after the English was merged, and before any drafts were sent.
proof fn steps_add_up(
  files: [LanguageFile],
  version_files: Map<VersionName, List<LanguageFile>>,
  now: Catalog,
  carried: Catalog,
  checkout: Checkout,
  choices: Choices,
  context: edits.Context,
) {
  spec before = context.fetched
  spec renamed = context.renamed

  // The checks.
  require every key, old_key in renamed {
    checkout.english.has(key) and (choices.merged.has(key) or before.links_agree(key, old_key))
  }

  // The merge of the English.
  require renames.approves_nothing_new(carried, before, renamed)
  require renames.only_copies_or_shares(carried, before, renamed)
  require renames.only_renames_link(carried.links, before.links, renamed)
  require every key, old_key in renamed { carried.has_history_of(key, before, old_key) }
  require sharing.is_in_step(carried)

  // The merge of the edits.
  require now.only_adds_drafts_to(carried), identical(now.links, carried.links)
  require language_file.are_files_for(files, checkout.english)
  require are_merged(files, carried, checkout, choices, context)
  require every file in files {
    has_only_clear_lines(file, carried, checkout, choices, context)
  }

  // The versions' files.
  require every _, written in version_files {
    every file in written { file.is_from(now) }
  }

  claim sharing.is_in_step(now)
  claim renames.approves_nothing_new(now, before, renamed)
  claim are_merged(files, now, checkout, choices, context)
  claim every key, old_key in renamed { now.has_history_of(key, before, old_key) }
  claim every key, old_key in renamed {
    checkout.english.get(key) is some(wording) and every file in files {
      if before.accepted(old_key, file.language, wording) is not none { file.lines.has(key) }
    }
  }

  claim every key, old_key in renamed {
    choices.merged.has(key) or renames.only_revises(now, before, renamed, key, old_key)
  } by {
    renames.unmixed_keys_only_revise(now, before, renamed, key, old_key)
  }

  claim every file in files {
    carries_nothing_over(file, before, now.links, checkout, choices, renamed)
  } by {
    clear_lines_are_not_carried_over(file, carried, before, checkout, choices, context)
  }

  claim every file in files {
    has_only_approved_or_edited(file, before, now.links, checkout, choices, renamed)
  } by {
    accepted_lines_were_approved(file, now, before, checkout, choices, renamed)
  }

  claim every _, written in version_files {
    every file in written { has_only_approved(file, before, now.links, renamed) }
  } by {
    accepted_lines_were_approved(file, now, before, checkout, choices, renamed)
  }

  sharing.drafts_leave_keys_in_step(now, carried)
  prove renames.approves_nothing_new(now, before, renamed)
  drafts_leave_the_files_right(files, now, carried, checkout, choices, context)
}

// Whether each file has the catalog's lines, but for the engineers' edits and reverts.
spec fn are_merged(
  files: [LanguageFile],
  catalog: Catalog,
  checkout: Checkout,
  choices: Choices,
  context: edits.Context,
) -> Bool {
  every file in files {
    file.covers(catalog)
      and has_only_accepted_or_edited(
        file, catalog, context.fetched, checkout, choices, context.renamed,
      )
      and reverts.are_made(choices.reverted, catalog, file)
  }
}

// Drafts change nothing that's accepted, so what was true of the files before they were sent still
// is. `carried` is the catalog from then.
proof fn drafts_leave_the_files_right(
  files: [LanguageFile],
  now: Catalog,
  carried: Catalog,
  checkout: Checkout,
  choices: Choices,
  context: edits.Context,
) {
  require now.only_adds_drafts_to(carried)
  require are_merged(files, carried, checkout, choices, context)
  claim are_merged(files, now, checkout, choices, context)

  prove every file in files {
    file.covers(now)
      and has_only_accepted_or_edited(
        file, now, context.fetched, checkout, choices, context.renamed,
      )
      and reverts.are_made(choices.reverted, now, file)
  } by {
    prove every key, wording in file.english {
      now.accepted(key, file.language, wording) == carried.accepted(key, file.language, wording)
        and every text: Text {
          now.goes_back_to(key, file.language, wording, text)
            == carried.goes_back_to(key, file.language, wording, text)
        }
    } by {
      drafts_change_nothing_accepted(now, carried, key, file.language, wording)
    }
  }
}

proof fn accepted_lines_were_approved(
  file: LanguageFile,
  now: Catalog,
  before: Catalog,
  checkout: Checkout,
  choices: Choices,
  renamed: Renames,
) {
  require renames.approves_nothing_new(now, before, renamed)
  claim if file.is_from(now) { has_only_approved(file, before, now.links, renamed) }
  claim if has_only_accepted_or_edited(file, now, before, checkout, choices, renamed) {
    has_only_approved_or_edited(file, before, now.links, checkout, choices, renamed)
  }

  prove every key, text in file.lines {
    file.english.get(key) is some(wording)
      and (not now.has_approved_for_english(key, file.language, wording, text)
        or was_approved(before, now.links, renamed, file, key, text))
  }
}

proof fn clear_lines_are_not_carried_over(
  file: LanguageFile,
  now: Catalog,
  before: Catalog,
  checkout: Checkout,
  choices: Choices,
  context: edits.Context,
) {
  require renames.only_copies_or_shares(now, before, context.renamed)
  require has_only_clear_lines(file, now, checkout, choices, context)
  claim carries_nothing_over(file, before, now.links, checkout, choices, context.renamed)
}

proof fn copies_may_be_shared(now: Catalog, copied: Catalog, before: Catalog, renamed: Renames) {
  require renames.only_copies(copied, before, renamed)
  require sharing.only_shares(now, copied), identical(now.links, copied.links)
  claim renames.only_copies_or_shares(now, before, renamed)
  claim renames.approves_nothing_new(now, before, renamed)
}
