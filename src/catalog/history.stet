// A phrase's history: which of its translations may be shown, and which drafts are waiting.
part of catalog

fn Translation.is_approved_for(self, language: Language, english: Str) -> Bool {
  @approved and @language == language.name and @english == english
}

fn Translation.is_draft_for(self, language: Language, english: Str) -> Bool {
  not @approved and @language == language.name and @english == english
}

// Whether the text is fit to stand in for the English, whoever wrote it.
pub fn fits(english: Str, text: Str) -> Bool {
  claim if result { placeholders.are_the_same(english, text) }

  placeholders.agree(english, text) and text.is_blank() == english.is_blank()
}

// Returns the latest approved translation of this wording that fits it. The text breaks a tie,
// since linked keys may list the same translations in different orders.
pub fn Phrase.accepted(self, language: Language, english: Str) -> Text? {
  claim if result is some(text) { placeholders.are_the_same(english, text) }
  claim if result is some(text) { @has_approved_for_english(language, english, text) }
  claim (result is not none) == @translations.any(
    each => each.is_approved_for(language, english) and fits(english, each.text)
  )

  // No translation that could have been used is later, and a tie doesn't depend on their order.
  claim if result is some(text) {
    any chosen in @translations {
      chosen.text == text
        and chosen.is_approved_for(language, english)
        and every each in @translations {
          if each.is_approved_for(language, english) and fits(english, each.text) {
            each.revision < chosen.revision
              or (each.revision == chosen.revision and each.text <= chosen.text)
          }
        }
    }
  }

  (try @usable(language, english).max_by(each => (each.revision, each.text[..]))).text
}

// Returns what --revert goes back to: the translation that would be accepted, if the accepted text
// had never been approved.
pub fn Phrase.superseded(self, language: Language, english: Str) -> Text? {
  claim if result is some(text) {
    placeholders.are_the_same(english, text)
      and @has_approved_for_english(language, english, text)
      and @accepted(language, english) != text
  }

  claim (result is not none) == any each in @translations { @is_way_back(each, language, english) }

  // It goes no further back than it has to.
  claim if result is some(text) {
    any chosen in @translations {
      chosen.text == text
        and @is_way_back(chosen, language, english)
        and every each in @translations {
          if @is_way_back(each, language, english) {
            each.revision < chosen.revision
              or (each.revision == chosen.revision and each.text <= chosen.text)
          }
        }
    }
  }

  current = try @accepted(language, english)
  others = @usable(language, english).filter(each => each.text != current)
  latest = try others.max_by(each => (each.revision, each.text[..]))
  prove @translations.has(latest) and @is_way_back(latest, language, english)
  prove every each in @translations {
    if @is_way_back(each, language, english) { others.has(each) }
  }

  latest.text
}

fn Phrase.usable(self, language: Language, english: Str) -> List<Translation> {
  @translations.filter(each => each.is_approved_for(language, english) and fits(english, each.text))
}

// Returns the latest approved translation of this wording if it doesn't fit.
pub fn Phrase.refused(self, language: Language, english: Str) -> Text? {
  approved = @translations.filter(each => each.is_approved_for(language, english))
  latest = try approved.max_by(each => each.revision)
  if fits(english, latest.text) { none } else { latest.text }
}

// Whether the phrase has an approved translation, but only of some other wording.
pub fn Phrase.is_stale(self, language: Language, english: Str) -> Bool {
  approved = @translations.filter(each => each.approved and each.language == language.name)
  not approved.is_empty() and approved.all(each => each.english != english)
}

// Whether the history has this text, approved or not, for any wording.
pub fn Phrase.has_text(self, language: Language, text: Str) -> Bool {
  @translations.any(each => each.language == language.name and each.text == text)
}

pub fn Phrase.has_text_for(self, language: Language, english: Str, text: Str) -> Bool {
  @translations.any(
    each => each.language == language.name and each.english == english and each.text == text
  )
}

// Whether the text has been sent as a draft, and translators haven't approved that text since.
pub fn Phrase.has_open_draft(self, language: Language, english: Str, text: Str) -> Bool {
  claim if result { @has_draft(language, english, text) }

  entries = @translations.filter(each => each.text == text)
  entries.any(draft => {
    draft.is_draft_for(language, english)
      and not entries.any(
        each => each.is_approved_for(language, english) and each.revision > draft.revision
      )
  })
}

// Adds a draft for the translators to review, unless this text is waiting for them already.
pub fn Phrase.propose(edit self, language: Language, english: Str, text: Str, revision: Int) {
  claim @only_adds_drafts_to(old self)
  claim @awaits_review(language, english, text, revision)
  claim every each in @translations {
    each.language == language.name or (old @translations).has(each)
  }

  is_waiting = @translations.any(draft => {
    draft.is_draft_for(language, english)
      and draft.text == text
      and not @is_approved_after(language, english, draft.revision)
  })

  if is_waiting { return }
  @translations.push(Translation {
    language: language.name,
    english,
    text,
    approved: false,
    revision,
  })
}

fn Phrase.is_approved_after(self, language: Language, english: Str, revision: Int) -> Bool {
  @translations.any(each => each.is_approved_for(language, english) and each.revision > revision)
}
