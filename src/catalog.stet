// What the translation service holds, and which of its translations may be shown to a customer.
import json { Json }
import ./links { Links }
import ./placeholders

pub table Language | title: Str {
  ha               | "Hausa"
  ig               | "Igbo"
  yo               | "Yoruba"
}

// The text for each key, in one language.
pub type Texts = Map<Text, Text>

// This is also the name of a folder.
pub type VersionName = Text where is_version_name(it), "must be a name such as 2.4.1 or ios-2.4"

// A longer name may have been recorded before there was a limit, so it's still a VersionName.
pub type NewVersionName = VersionName where it.size <= 100, "can have at most 100 characters"

fn is_version_name(name: Str) -> Bool {
  not name.is_empty()
    and not name.starts_with(".")
    and name.bytes.all(byte => byte.is_letter() or byte.is_digit() or byte is '.' | '-' | '_' | '+')
}

pub data Catalog {
  revision: Int,  // The service raises this at every change.
  phrases: Map<Text, Phrase>,
  versions: Map<VersionName, Texts>,  // the English that each supported version shipped with
  links: Links = Links(),
}

pub Catalog is Json

// `translations` is the phrase's whole history, with drafts and translations of earlier wordings.
pub data Phrase { english: Text, status: Status, translations: List<Translation> }

pub Phrase is Json

pub type Status =
  | current  // It's in the app that's being worked on.
  | legacy   // It has left the app, but a supported version uses it.
  | retired  // Translators can ignore it. Its translations are kept.

pub Status is Json

pub data Translation {
  language: Text,  // This isn't a Language, since the service may have others.
  english: Text,   // This is the wording that was translated.
  text: Text,
  approved: Bool,
  revision: Int,  // This is the catalog's revision when the translation was recorded.
}

pub Translation is Json

fn Translation.is_approved_for(self, language: Language, english: Str) -> Bool {
  @approved and @language == language.name and @english == english
}

fn Translation.is_draft_for(self, language: Language, english: Str) -> Bool {
  not @approved and @language == language.name and @english == english
}

fn Translation.is_shareable(self) -> Bool {
  @approved and Language.from_name(@language) is not none and fits(@english, @text)
}

// Whether the text is fit to stand in for the English, whoever wrote it.
pub fn fits(english: Str, text: Str) -> Bool {
  claim if result { placeholders.are_the_same(english, text) }

  placeholders.agree(english, text) and text.is_blank() == english.is_blank()
}

// Returns the latest approved translation of this wording that fits it. The text breaks a tie,
// since linked keys may list the same translations in different orders.
pub fn Phrase.accepted(self, language: Language, english: Str) -> Text? {
  claim if result is some(text) { placeholders.are_the_same(english, text) }
  claim if result is some(text) { @has_approved(language, english, text) }
  claim (result is not none) == @translations.any(
    each => each.is_approved_for(language, english) and fits(english, each.text)
  )

  // No translation that could have been used is later.
  claim if result is some(text) {
    any chosen in @translations {
      chosen.text == text
        and chosen.is_approved_for(language, english)
        and every each in @translations {
          if each.is_approved_for(language, english) and fits(english, each.text) {
            each.revision <= chosen.revision
          }
        }
    }
  }

  (try @usable(language, english).max_by(each => (each.revision, each.text[..]))).text
}

fn Phrase.usable(self, language: Language, english: Str) -> List<Translation> {
  @translations.filter(each => each.is_approved_for(language, english) and fits(english, each.text))
}

// Whether this text was approved as a translation of just this wording, into this language.
pub spec fn Phrase.has_approved(self, language: Language, english: Str, text: Str) -> Bool {
  any each in @translations {
    each.approved
      and each.language == language.name
      and each.english == english
      and each.text == text
  }
}

// Returns the latest approved translation of this wording if it doesn't fit.
pub fn Phrase.refused(self, language: Language, english: Str) -> Text? {
  approved = @translations.filter(each => each.is_approved_for(language, english))
  latest = try approved.max_by(each => each.revision)
  if fits(english, latest.text) { none } else { latest.text }
}

// Whether the phrase has an approved translation, but only of some other wording.
pub fn Phrase.is_stale(self, language: Language, english: Str) -> Bool {
  approved = @translations.filter(each => each.approved and each.language == language.name)
  not approved.is_empty() and approved.all(each => each.english != english)
}

// Whether there's some English that each phrase has an approved translation of, in the same
// language, which the other lacks. Then neither is a revision of the other's.
pub fn Phrase.disagrees_with(self, other: Phrase) -> Bool {
  @translations.any(mine => {
    other.lacks_approval(mine) and other.translations.any(theirs => {
      theirs.language == mine.language
        and theirs.english == mine.english
        and @lacks_approval(theirs)
    })
  })
}

// Whether this is an approved translation, and the phrase has no such approval.
fn Phrase.lacks_approval(self, wanted: Translation) -> Bool {
  wanted.approved and not @translations.any(each => {
    each.approved
      and each.language == wanted.language
      and each.english == wanted.english
      and each.text == wanted.text
  })
}

// Whether the history has this text, approved or not, for any wording.
pub fn Phrase.has_text(self, language: Language, text: Str) -> Bool {
  @translations.any(each => each.language == language.name and each.text == text)
}

pub fn Phrase.has_text_for(self, language: Language, english: Str, text: Str) -> Bool {
  @translations.any(
    each => each.language == language.name and each.english == english and each.text == text
  )
}

// Whether the text is a draft that the translators haven't answered: it's from the catalog's
// present revision, or they've approved nothing for this wording since.
pub spec fn Phrase.awaits_review(
  self,
  language: Language,
  english: Str,
  text: Str,
  revision: Int,
) -> Bool {
  any draft in @translations {
    not draft.approved
      and draft.language == language.name
      and draft.english == english
      and draft.text == text
      and (draft.revision == revision or every each in @translations {
        if each.is_approved_for(language, english) { each.revision <= draft.revision }
      })
  }
}

// Adds a draft for the translators to review, unless this text is waiting for them already.
pub fn Phrase.propose(edit self, language: Language, english: Str, text: Str, revision: Int) {
  claim @only_adds_drafts_to(old self)
  claim @awaits_review(language, english, text, revision)
  claim every each in @translations {
    each.language == language.name or (old @translations).has(each)
  }

  is_waiting = @translations.any(draft => {
    draft.is_draft_for(language, english)
      and draft.text == text
      and not @is_approved_after(language, english, draft.revision)
  })

  if is_waiting { return }
  @translations.push(Translation {
    language: language.name,
    english,
    text,
    approved: false,
    revision,
  })
}

fn Phrase.is_approved_after(self, language: Language, english: Str, revision: Int) -> Bool {
  @translations.any(each => each.is_approved_for(language, english) and each.revision > revision)
}

pub fn Catalog.accepted(self, key: Str, language: Language, english: Str) -> Text? {
  (try @phrases.get(key)).accepted(language, english)
}

pub fn Catalog.drafts(self, key: Str, language: Language, english: Str) -> Set<Text> {
  phrase = @phrases.get(key) else return Set()
  drafts = phrase.translations.filter(each => each.is_draft_for(language, english))
  Set.of(drafts.map(each => each.text))
}

// Returns the translations that the key lacks, and that a key in one of its links has for that
// link's English.
pub fn Catalog.linked_translations(self, key: Str) -> List<Translation> {
  own = @phrases.get(key) else return []
  var found = List<Translation>()
  for english in @links.wordings_of(key) {
    for other in @links.keys_with(key, english) {
      if other == key { continue }
      theirs = @phrases.get(other) else continue
      for each in theirs.translations {
        if each.english == english and not own.translations.has(each) { found.push_unique(each) }
      }
    }
  }

  found
}

// Returns those of them that a sync gives to the key.
pub fn Catalog.unshared(self, key: Str) -> List<Translation> {
  @linked_translations(key).filter(each => each.is_shareable())
}

// Returns the phrase as if it had all of its links' translations.
pub fn Catalog.pooled(self, key: Str) -> Phrase? {
  own = try @phrases.get(key)
  Phrase { ..own, translations: own.translations + @linked_translations(key) }
}

// Returns each wording that the key has a translation or a draft of, in one of the app's languages.
pub fn Catalog.translated_wordings(self, key: Str) -> Set<Text> {
  phrase = @phrases.get(key) else return Set()
  ours = phrase.translations.filter(each => Language.from_name(each.language) is not none)
  Set.of(ours.map(each => each.english))
}

pub spec fn Catalog.has_current(self, key: Str, english: Str) -> Bool {
  @phrases.get(key) is some(phrase) and phrase.english == english and phrase.status == :current
}

pub spec fn Catalog.awaits_review(
  self,
  key: Str,
  language: Language,
  english: Str,
  text: Str,
) -> Bool {
  @phrases.get(key) is some(phrase) and phrase.awaits_review(language, english, text, @revision)
}

// Whether the key has this text as a translation of this wording, approved or not.
pub spec fn Catalog.records(self, key: Str, language: Language, english: Str, text: Str) -> Bool {
  @phrases.get(key) is some(phrase) and any each in phrase.translations {
    each.language == language.name and each.english == english and each.text == text
  }
}

// Whether the key has this text, but only as a translation of other wording.
pub spec fn Catalog.is_outdated(
  self,
  key: Str,
  language: Language,
  english: Str,
  text: Str,
) -> Bool {
  not @records(key, language, english, text)
    and @phrases.get(key) is some(phrase)
    and any each in phrase.translations { each.language == language.name and each.text == text }
}

pub spec fn Catalog.has_entry(self, key: Str, entry: Translation) -> Bool {
  @phrases.get(key) is some(phrase) and phrase.translations.has(entry)
}

pub spec fn Catalog.has_approved(
  self,
  key: Str,
  language: Language,
  english: Str,
  text: Str,
) -> Bool {
  @phrases.get(key) is some(phrase) and phrase.has_approved(language, english, text)
}

// Whether the key now has every translation that the other key had before.
pub spec fn Catalog.has_history_of(self, key: Str, before: Catalog, other: Str) -> Bool {
  if before.phrases.get(other) is some(was) {
    @phrases.get(key) is some(now) and every each in was.translations { now.translations.has(each) }
  } else {
    true
  }
}

// Whether each phrase is still here, with any new translations after those that it had.
pub spec fn Catalog.keeps_translations_of(self, before: Catalog) -> Bool {
  every key, was in before.phrases { @phrases.get(key) is some(now) and now.continues(was) }
}

pub spec fn Phrase.continues(self, was: Phrase) -> Bool {
  was.translations.size <= @translations.size
    and every at, each in was.translations { @translations[at] == each }
}

pub spec fn Phrase.only_adds_drafts_to(self, was: Phrase) -> Bool {
  @english == was.english
    and @status == was.status
    and @continues(was)
    and every at in was.translations.size..@translations.size { not @translations[at].approved }
}

pub spec fn Catalog.only_adds_drafts_to(self, before: Catalog) -> Bool {
  identical(@versions, before.versions)
    and (every key, _ in @phrases { before.phrases.has(key) })
    and every key, was in before.phrases {
      @phrases.get(key) is some(now) and now.only_adds_drafts_to(was)
    }
}

// Whether each translation into this language was there before.
pub spec fn Catalog.adds_nothing_in(self, before: Catalog, language: Language) -> Bool {
  every key, phrase in @phrases {
    every each in phrase.translations {
      each.language != language.name or before.has_entry(key, each)
    }
  }
}

// Whether the service's API can turn `before` into this catalog. It can't delete a phrase, or
// change a translation or a version.
pub spec fn Catalog.can_follow(self, before: Catalog) -> Bool {
  @keeps_translations_of(before) and every name, shipped in @versions {
    not before.versions.has(name) or before.versions.get(name) == shipped
  }
}

pub proof fn drafts_change_nothing_accepted(
  now: Catalog,
  before: Catalog,
  key: Str,
  language: Language,
  english: Str,
) {
  require now.only_adds_drafts_to(before)
  claim now.accepted(key, language, english) == before.accepted(key, language, english)

  if now.phrases.get(key) is some(phrase) and before.phrases.get(key) is some(was) {
    drafts = phrase.translations[was.translations.size..]
    prove phrase.translations == was.translations + drafts
    prove drafts
      .filter(each => each.is_approved_for(language, english) and fits(english, each.text))
      .is_empty()
  }
}

// A key that has another's history is translated wherever that key was.
pub proof fn history_keeps_a_phrase_translated(
  now: Catalog,
  key: Str,
  before: Catalog,
  other: Str,
  language: Language,
  english: Str,
) {
  claim if now.has_history_of(key, before, other)
      and before.accepted(other, language, english) is not none {
    now.accepted(key, language, english) is not none
  }
}

// Of two texts, one from each phrase, at least one is approved for both.
pub proof fn agreeing_phrases_share_one(
  own: Phrase,
  other: Phrase,
  language: Language,
  english: Str,
  mine: Str,
  theirs: Str,
) {
  claim if not own.disagrees_with(other)
      and own.has_approved(language, english, mine)
      and other.has_approved(language, english, theirs) {
    other.has_approved(language, english, mine) or own.has_approved(language, english, theirs)
  }
}
