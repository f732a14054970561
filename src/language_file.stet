// The translations that an app is given for one language.
import ./catalog { Catalog, Language, Phrase, Texts }
import ./placeholders
import ./report { Finding, Spot }

// A key with no line is shown in English.
pub type LanguageFile {
  pub readonly language: Language,
  pub readonly english: Texts,
  pub readonly lines: Texts,
}
  claim every key, text in @lines {
    @english.get(key) is some(english) and placeholders.are_the_same(english, text)
  }

// Returns the service's accepted translations of this English, and reports those that it can't use.
pub fn from_service(
  catalog: Catalog,
  language: Language,
  english: Texts,
  edit findings: List<Finding>,
) -> LanguageFile {
  claim result.language == language and identical(result.english, english)
  claim every key, wording in english {
    result.lines.get(key) == catalog.accepted(key, language, wording)
  }

  var lines = Texts()
  for key, wording in english {
    if catalog.accepted(key, language, wording) is some(text) { lines[key] = text }
    if problem(catalog, Spot { language, key }, wording) is some(finding) { findings.push(finding) }
  }

  LanguageFile { language, english, lines }
}

fn problem(catalog: Catalog, take spot: Spot, english: Str) -> Finding? {
  phrase = try catalog.phrases.get(spot.key)
  if phrase.refused(spot.language, english) is some(text) { return :refused(spot, english, text) }
  if phrase.is_stale(spot.language, english) { :stale(spot) } else { none }
}
