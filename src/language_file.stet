// The translations that an app is given for one language.
import ./catalog { Catalog, Language, Texts }
import ./placeholders

// A key with no line is shown in English.
pub type LanguageFile {
  pub readonly language: Language,
  pub readonly english: Texts,
  pub readonly lines: Texts,
}
  claim every key, text in @lines {
    @english.get(key) is some(english) and placeholders.are_the_same(english, text)
  }

// Whether the file has just the service's accepted translations.
pub spec fn LanguageFile.is_from(self, catalog: Catalog) -> Bool {
  every key, wording in @english { @lines.get(key) == catalog.accepted(key, @language, wording) }
}

// Whether the file has a line for each phrase that the service has an accepted translation of.
pub spec fn LanguageFile.covers(self, catalog: Catalog) -> Bool {
  every key, wording in @english {
    if catalog.accepted(key, @language, wording) is not none { @lines.has(key) }
  }
}

// Whether there's one file for each language, and each is checked against this English.
pub spec fn are_files_for(files: [LanguageFile], english: Texts) -> Bool {
  files.size == Language.all.size and every at, file in files {
    file.language == Language.all[at] and identical(file.english, english)
  }
}

// Returns the service's accepted translations of this English.
pub fn from_service(catalog: Catalog, language: Language, english: Texts) -> LanguageFile {
  claim result.language == language and identical(result.english, english)
  claim result.is_from(catalog)

  // Nobody is shown a draft, or a translation of other wording.
  claim every key, text in result.lines {
    catalog.phrases.get(key) is some(phrase)
      and english.get(key) is some(wording)
      and phrase.has_approved_for_english(language, wording, text)
  }

  var lines = Texts()
  for key, wording in english {
    invariant every done, text in english {
      lines.get(done) == if _rest.has(done) { none } else { catalog.accepted(done, language, text) }
    }

    if catalog.accepted(key, language, wording) is some(text) { lines[key] = text }
  }

  LanguageFile { language, english, lines }
}

// Sets a line, unless the text doesn't fit the key's English.
pub fn LanguageFile.put(edit self, key: Str, text: Str) -> Bool {
  english = @english.get(key) else return false
  if not catalog.fits(english, text) { return false }
  @lines[key] = text
  true
}
