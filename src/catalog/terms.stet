// The terms that claims about a catalog are written in. None of this is built into the program.
part of catalog

// ## A phrase's history

pub spec fn Translation.may_be_shared(self) -> Bool {
  @approved
    and (@language == "ha" or @language == "ig" or @language == "yo")
    and fits(@english, @text)
}

spec fn Phrase.is_way_back(self, entry: Translation, language: Language, english: Str) -> Bool {
  entry.is_approved_for(language, english)
    and fits(english, entry.text)
    and @accepted(language, english) != entry.text
}

// Whether this text was approved as a translation of just this wording, into this language.
pub spec fn Phrase.has_approved_for_english(
  self,
  language: Language,
  english: Str,
  text: Str,
) -> Bool {
  any each in @translations {
    each.approved
      and each.language == language.name
      and each.english == english
      and each.text == text
  }
}

pub spec fn Phrase.has_draft(self, language: Language, english: Str, text: Str) -> Bool {
  any each in @translations { each.is_draft_for(language, english) and each.text == text }
}

// Whether the text is a draft that the translators haven't answered: it's from the catalog's
// present revision, or they've approved nothing for this wording since.
pub spec fn Phrase.awaits_review(
  self,
  language: Language,
  english: Str,
  text: Str,
  revision: Int,
) -> Bool {
  any draft in @translations {
    not draft.approved
      and draft.language == language.name
      and draft.english == english
      and draft.text == text
      and (draft.revision == revision or every each in @translations {
        if each.is_approved_for(language, english) { each.revision <= draft.revision }
      })
  }
}

// ## One key

pub spec fn Catalog.has_current(self, key: Str, english: Str) -> Bool {
  @phrases.get(key) is some(phrase) and phrase.english == english and phrase.status == :current
}

pub spec fn Catalog.has_entry(self, key: Str, entry: Translation) -> Bool {
  @phrases.get(key) is some(phrase) and phrase.translations.has(entry)
}

pub spec fn Catalog.has_approved_for_english(
  self,
  key: Str,
  language: Language,
  english: Str,
  text: Str,
) -> Bool {
  @phrases.get(key) is some(phrase) and phrase.has_approved_for_english(language, english, text)
}

pub spec fn Catalog.has_draft(self, key: Str, language: Language, english: Str, text: Str) -> Bool {
  @phrases.get(key) is some(phrase) and phrase.has_draft(language, english, text)
}

pub spec fn Catalog.awaits_review(
  self,
  key: Str,
  language: Language,
  english: Str,
  text: Str,
) -> Bool {
  @phrases.get(key) is some(phrase) and phrase.awaits_review(language, english, text, @revision)
}

// Whether the key has this text as a translation of this wording, approved or not.
pub spec fn Catalog.records(self, key: Str, language: Language, english: Str, text: Str) -> Bool {
  @phrases.get(key) is some(phrase) and any each in phrase.translations {
    each.language == language.name and each.english == english and each.text == text
  }
}

// Whether the key has this text, but only as a translation of other wording.
pub spec fn Catalog.is_outdated(
  self,
  key: Str,
  language: Language,
  english: Str,
  text: Str,
) -> Bool {
  not @records(key, language, english, text)
    and @phrases.get(key) is some(phrase)
    and any each in phrase.translations { each.language == language.name and each.text == text }
}

pub spec fn Catalog.goes_back_to(
  self,
  key: Str,
  language: Language,
  english: Str,
  text: Str,
) -> Bool {
  opaque
  @superseded(key, language, english) == text
}

// ## A key and its links

// Whether the key, or one that's linked to it for the entry's English, has this entry.
pub spec fn Catalog.link_has_entry(self, key: Str, entry: Translation) -> Bool {
  any other: Text {
    @links.are_linked(key, other, entry.english) and @has_entry(other, entry)
  }
}

// Whether the key, or any that's linked to it for this English, has had this text approved for it.
pub spec fn Catalog.link_has_approved_for_english(
  self,
  key: Str,
  language: Language,
  english: Str,
  text: Str,
) -> Bool {
  any other: Text {
    @links.are_linked(key, other, english)
      and @has_approved_for_english(other, language, english, text)
  }
}

// The same, whichever English the text was approved for.
pub spec fn Catalog.link_has_approved_for_any_english(
  self,
  key: Str,
  language: Str,
  text: Str,
) -> Bool {
  opaque
  any entry: Translation {
    @link_has_entry(key, entry)
      and entry.approved
      and entry.language == language
      and entry.text == text
  }
}

// Whether, of any two texts that are each approved in one key's link, at least one is in both.
pub spec fn Catalog.links_agree(self, key: Str, other: Str) -> Bool {
  opaque
  every language: Language, english: Text, mine: Text, theirs: Text {
    if @link_has_approved_for_english(key, language, english, mine)
        and @link_has_approved_for_english(other, language, english, theirs) {
      @link_has_approved_for_english(other, language, english, mine)
        or @link_has_approved_for_english(key, language, english, theirs)
    }
  }
}

// ## Before and after a change

pub spec fn Phrase.continues(self, was: Phrase) -> Bool {
  was.translations.size <= @translations.size
    and every at, each in was.translations { @translations[at] == each }
}

pub spec fn Phrase.only_adds_drafts_to(self, was: Phrase) -> Bool {
  @english == was.english
    and @status == was.status
    and @continues(was)
    and every at in was.translations.size..@translations.size { not @translations[at].approved }
}

// Whether the key now has every translation that the other key had before.
pub spec fn Catalog.has_history_of(self, key: Str, before: Catalog, other: Str) -> Bool {
  if before.phrases.get(other) is some(was) {
    @phrases.get(key) is some(now) and every each in was.translations { now.translations.has(each) }
  } else {
    true
  }
}

// Whether each phrase is still here, with any new translations after those that it had.
pub spec fn Catalog.keeps_translations_of(self, before: Catalog) -> Bool {
  every key, was in before.phrases { @phrases.get(key) is some(now) and now.continues(was) }
}

pub spec fn Catalog.only_adds_drafts_to(self, before: Catalog) -> Bool {
  identical(@versions, before.versions)
    and (every key, _ in @phrases { before.phrases.has(key) })
    and every key, was in before.phrases {
      @phrases.get(key) is some(now) and now.only_adds_drafts_to(was)
    }
}

// Whether each translation into this language was there before.
pub spec fn Catalog.adds_nothing_in(self, before: Catalog, language: Language) -> Bool {
  every key, phrase in @phrases {
    every each in phrase.translations {
      each.language != language.name or before.has_entry(key, each)
    }
  }
}

// Whether the service's API can turn `before` into this catalog. It can't delete a phrase, or
// change a translation or a version.
pub spec fn Catalog.can_follow(self, before: Catalog) -> Bool {
  @keeps_translations_of(before) and every name, shipped in @versions {
    not before.versions.has(name) or before.versions.get(name) == shipped
  }
}
