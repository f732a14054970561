// What the translation service holds, and which of its translations may be shown to a customer.
part catalog/history, catalog/pooling, catalog/terms, catalog/lemmas

import json { Json }
import ./links { Links }
import ./placeholders

pub table Language | title: Str {
  ha               | "Hausa"
  ig               | "Igbo"
  yo               | "Yoruba"
}

// The text for each key, in one language.
pub type Texts = Map<Text, Text>

// This is also the name of a folder.
pub type VersionName = Text where is_version_name(it), "must be a name such as 2.4.1 or ios-2.4"

// A longer name may have been recorded before there was a limit, so it's still a VersionName.
pub type NewVersionName = VersionName where it.size <= 100, "can have at most 100 characters"

fn is_version_name(name: Str) -> Bool {
  not name.is_empty()
    and not name.starts_with(".")
    and name.bytes.all(byte => byte.is_letter() or byte.is_digit() or byte is '.' | '-' | '_' | '+')
}

pub data Catalog {
  revision: Int,  // The service raises this at every change.
  phrases: Map<Text, Phrase>,
  versions: Map<VersionName, Texts>,  // the English that each supported version shipped with
  links: Links = Links(),
}

pub Catalog is Json

// `translations` is the phrase's whole history, with drafts and translations of earlier wordings.
pub data Phrase { english: Text, status: Status, translations: List<Translation> }

pub Phrase is Json

pub type Status =
  | current  // It's in the app that's being worked on.
  | legacy   // It has left the app, but a supported version uses it.
  | retired  // Translators can ignore it. Its translations are kept.

pub Status is Json

pub data Translation {
  language: Text,  // This isn't a Language, since the service may have others.
  english: Text,   // This is the wording that was translated.
  text: Text,
  approved: Bool,
  revision: Int,  // This is the catalog's revision when the translation was recorded.
}

pub Translation is Json

pub fn Catalog.accepted(self, key: Str, language: Language, english: Str) -> Text? {
  (try @phrases.get(key)).accepted(language, english)
}

pub fn Catalog.superseded(self, key: Str, language: Language, english: Str) -> Text? {
  (try @phrases.get(key)).superseded(language, english)
}

pub fn Catalog.has_open_draft(self, key: Str, language: Language, english: Str, text: Str) -> Bool {
  @phrases.get(key) is some(phrase) and phrase.has_open_draft(language, english, text)
}

pub fn Catalog.drafts(self, key: Str, language: Language, english: Str) -> Set<Text> {
  phrase = @phrases.get(key) else return Set()
  drafts = phrase.translations.filter(each => each.is_draft_for(language, english))
  Set.of(drafts.map(each => each.text))
}

// Returns each wording that the key has a translation or a draft of, in one of the app's languages.
pub fn Catalog.translated_wordings(self, key: Str) -> Set<Text> {
  phrase = @phrases.get(key) else return Set()
  ours = phrase.translations.filter(each => Language.from_name(each.language) is not none)
  Set.of(ours.map(each => each.english))
}
