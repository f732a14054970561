// What the translation service holds, and which of its translations may be shown to a customer.
part catalog/history, catalog/pooling

import json { Json }
import ./links { Links }
import ./placeholders

pub table Language | title: Str {
  ha               | "Hausa"
  ig               | "Igbo"
  yo               | "Yoruba"
}

// The text for each key, in one language.
pub type Texts = Map<Text, Text>

// This is also the name of a folder.
pub type VersionName = Text where is_version_name(it), "must be a name such as 2.4.1 or ios-2.4"

// A longer name may have been recorded before there was a limit, so it's still a VersionName.
pub type NewVersionName = VersionName where it.size <= 100, "can have at most 100 characters"

fn is_version_name(name: Str) -> Bool {
  not name.is_empty()
    and not name.starts_with(".")
    and name.bytes.all(byte => byte.is_letter() or byte.is_digit() or byte is '.' | '-' | '_' | '+')
}

pub data Catalog {
  revision: Int,  // The service raises this at every change.
  phrases: Map<Text, Phrase>,
  versions: Map<VersionName, Texts>,  // the English that each supported version shipped with
  links: Links = Links(),
}

pub Catalog is Json

// `translations` is the phrase's whole history, with drafts and translations of earlier wordings.
pub data Phrase { english: Text, status: Status, translations: List<Translation> }

pub Phrase is Json

pub type Status =
  | current  // It's in the app that's being worked on.
  | legacy   // It has left the app, but a supported version uses it.
  | retired  // Translators can ignore it. Its translations are kept.

pub Status is Json

pub data Translation {
  language: Text,  // This isn't a Language, since the service may have others.
  english: Text,   // This is the wording that was translated.
  text: Text,
  approved: Bool,
  revision: Int,  // This is the catalog's revision when the translation was recorded.
}

pub Translation is Json

pub spec fn Translation.may_be_shared(self) -> Bool {
  @approved
    and (@language == "ha" or @language == "ig" or @language == "yo")
    and fits(@english, @text)
}

spec fn Phrase.is_way_back(self, entry: Translation, language: Language, english: Str) -> Bool {
  entry.is_approved_for(language, english)
    and fits(english, entry.text)
    and @accepted(language, english) != entry.text
}

// Whether this text was approved as a translation of just this wording, into this language.
pub spec fn Phrase.has_approved(self, language: Language, english: Str, text: Str) -> Bool {
  any each in @translations {
    each.approved
      and each.language == language.name
      and each.english == english
      and each.text == text
  }
}

pub spec fn Phrase.has_draft(self, language: Language, english: Str, text: Str) -> Bool {
  any each in @translations { each.is_draft_for(language, english) and each.text == text }
}

// Whether the text is a draft that the translators haven't answered: it's from the catalog's
// present revision, or they've approved nothing for this wording since.
pub spec fn Phrase.awaits_review(
  self,
  language: Language,
  english: Str,
  text: Str,
  revision: Int,
) -> Bool {
  any draft in @translations {
    not draft.approved
      and draft.language == language.name
      and draft.english == english
      and draft.text == text
      and (draft.revision == revision or every each in @translations {
        if each.is_approved_for(language, english) { each.revision <= draft.revision }
      })
  }
}

pub fn Catalog.accepted(self, key: Str, language: Language, english: Str) -> Text? {
  (try @phrases.get(key)).accepted(language, english)
}

pub fn Catalog.superseded(self, key: Str, language: Language, english: Str) -> Text? {
  (try @phrases.get(key)).superseded(language, english)
}

pub spec fn Catalog.goes_back_to(
  self,
  key: Str,
  language: Language,
  english: Str,
  text: Str,
) -> Bool {
  opaque
  @superseded(key, language, english) == text
}

pub fn Catalog.drafts(self, key: Str, language: Language, english: Str) -> Set<Text> {
  phrase = @phrases.get(key) else return Set()
  drafts = phrase.translations.filter(each => each.is_draft_for(language, english))
  Set.of(drafts.map(each => each.text))
}

// Whether the key, or one that's linked to it for the entry's English, has this entry.
pub spec fn Catalog.link_has_entry(self, key: Str, entry: Translation) -> Bool {
  any other: Text {
    @links.are_linked(key, other, entry.english) and @has_entry(other, entry)
  }
}

pub spec fn Catalog.link_has_approval(self, key: Str, language: Str, text: Str) -> Bool {
  opaque
  any entry: Translation {
    @link_has_entry(key, entry)
      and entry.approved
      and entry.language == language
      and entry.text == text
  }
}

// Returns each wording that the key has a translation or a draft of, in one of the app's languages.
pub fn Catalog.translated_wordings(self, key: Str) -> Set<Text> {
  phrase = @phrases.get(key) else return Set()
  ours = phrase.translations.filter(each => Language.from_name(each.language) is not none)
  Set.of(ours.map(each => each.english))
}

pub spec fn Catalog.has_current(self, key: Str, english: Str) -> Bool {
  @phrases.get(key) is some(phrase) and phrase.english == english and phrase.status == :current
}

pub spec fn Catalog.awaits_review(
  self,
  key: Str,
  language: Language,
  english: Str,
  text: Str,
) -> Bool {
  @phrases.get(key) is some(phrase) and phrase.awaits_review(language, english, text, @revision)
}

pub spec fn Catalog.has_draft(self, key: Str, language: Language, english: Str, text: Str) -> Bool {
  @phrases.get(key) is some(phrase) and phrase.has_draft(language, english, text)
}

// Whether the key has this text as a translation of this wording, approved or not.
pub spec fn Catalog.records(self, key: Str, language: Language, english: Str, text: Str) -> Bool {
  @phrases.get(key) is some(phrase) and any each in phrase.translations {
    each.language == language.name and each.english == english and each.text == text
  }
}

// Whether the key has this text, but only as a translation of other wording.
pub spec fn Catalog.is_outdated(
  self,
  key: Str,
  language: Language,
  english: Str,
  text: Str,
) -> Bool {
  not @records(key, language, english, text)
    and @phrases.get(key) is some(phrase)
    and any each in phrase.translations { each.language == language.name and each.text == text }
}

pub spec fn Catalog.has_entry(self, key: Str, entry: Translation) -> Bool {
  @phrases.get(key) is some(phrase) and phrase.translations.has(entry)
}

pub spec fn Catalog.has_approved(
  self,
  key: Str,
  language: Language,
  english: Str,
  text: Str,
) -> Bool {
  @phrases.get(key) is some(phrase) and phrase.has_approved(language, english, text)
}

// The same for the key, or any that's linked to it for this English.
pub spec fn Catalog.link_has_approved(
  self,
  key: Str,
  language: Language,
  english: Str,
  text: Str,
) -> Bool {
  any other: Text {
    @links.are_linked(key, other, english) and @has_approved(other, language, english, text)
  }
}

// Whether, of any two texts that are each approved in one key's link, at least one is in both.
pub spec fn Catalog.links_agree(self, key: Str, other: Str) -> Bool {
  opaque
  every language: Language, english: Text, mine: Text, theirs: Text {
    if @link_has_approved(key, language, english, mine)
        and @link_has_approved(other, language, english, theirs) {
      @link_has_approved(other, language, english, mine)
        or @link_has_approved(key, language, english, theirs)
    }
  }
}

// Whether the key now has every translation that the other key had before.
pub spec fn Catalog.has_history_of(self, key: Str, before: Catalog, other: Str) -> Bool {
  if before.phrases.get(other) is some(was) {
    @phrases.get(key) is some(now) and every each in was.translations { now.translations.has(each) }
  } else {
    true
  }
}

// Whether each phrase is still here, with any new translations after those that it had.
pub spec fn Catalog.keeps_translations_of(self, before: Catalog) -> Bool {
  every key, was in before.phrases { @phrases.get(key) is some(now) and now.continues(was) }
}

pub spec fn Phrase.continues(self, was: Phrase) -> Bool {
  was.translations.size <= @translations.size
    and every at, each in was.translations { @translations[at] == each }
}

pub spec fn Phrase.only_adds_drafts_to(self, was: Phrase) -> Bool {
  @english == was.english
    and @status == was.status
    and @continues(was)
    and every at in was.translations.size..@translations.size { not @translations[at].approved }
}

pub spec fn Catalog.only_adds_drafts_to(self, before: Catalog) -> Bool {
  identical(@versions, before.versions)
    and (every key, _ in @phrases { before.phrases.has(key) })
    and every key, was in before.phrases {
      @phrases.get(key) is some(now) and now.only_adds_drafts_to(was)
    }
}

// Whether each translation into this language was there before.
pub spec fn Catalog.adds_nothing_in(self, before: Catalog, language: Language) -> Bool {
  every key, phrase in @phrases {
    every each in phrase.translations {
      each.language != language.name or before.has_entry(key, each)
    }
  }
}

// Whether the service's API can turn `before` into this catalog. It can't delete a phrase, or
// change a translation or a version.
pub spec fn Catalog.can_follow(self, before: Catalog) -> Bool {
  @keeps_translations_of(before) and every name, shipped in @versions {
    not before.versions.has(name) or before.versions.get(name) == shipped
  }
}

pub proof fn drafts_change_nothing_accepted(
  now: Catalog,
  before: Catalog,
  key: Str,
  language: Language,
  english: Str,
) {
  require now.only_adds_drafts_to(before)
  claim now.accepted(key, language, english) == before.accepted(key, language, english)

  // So the draft that a revert sends doesn't take the next one further back.
  claim every text: Text {
    now.goes_back_to(key, language, english, text)
      == before.goes_back_to(key, language, english, text)
  }

  if now.phrases.get(key) is some(phrase) and before.phrases.get(key) is some(was) {
    drafts = phrase.translations[was.translations.size..]
    prove phrase.translations == was.translations + drafts
    prove drafts
      .filter(each => each.is_approved_for(language, english) and fits(english, each.text))
      .is_empty()
  }
}

pub proof fn agreeing_pools_show_that_links_agree(
  catalog: Catalog,
  key: Str,
  other: Str,
  own: [Translation],
  others: [Translation],
) {
  require every each: Translation { own.has(each) == catalog.link_has_entry(key, each) }
  require every each: Translation { others.has(each) == catalog.link_has_entry(other, each) }
  require own.size <= Size.max_items(), others.size <= Size.max_items()
  claim disagree(own, others) or catalog.links_agree(key, other)

  if not disagree(own, others) {
    prove every language: Language, english: Text, mine: Text, theirs: Text {
      if catalog.link_has_approved(key, language, english, mine)
          and catalog.link_has_approved(other, language, english, theirs) {
        catalog.link_has_approved(other, language, english, mine)
          or catalog.link_has_approved(key, language, english, theirs)
      }
    } by {
      pool_has_the_links_approvals(catalog, key, own, language, english, mine)
      pool_has_the_links_approvals(catalog, key, own, language, english, theirs)
      pool_has_the_links_approvals(catalog, other, others, language, english, mine)
      pool_has_the_links_approvals(catalog, other, others, language, english, theirs)
    }
  }
}

proof fn pool_has_the_links_approvals(
  catalog: Catalog,
  key: Str,
  pool: [Translation],
  language: Language,
  english: Str,
  text: Str,
) {
  require every each: Translation { pool.has(each) == catalog.link_has_entry(key, each) }
  claim catalog.link_has_approved(key, language, english, text) == any each in pool {
    each.is_approved_for(language, english) and each.text == text
  }

  prove every other, phrase in catalog.phrases {
    every each in phrase.translations {
      if catalog.links.are_linked(key, other, each.english) { pool.has(each) }
    }
  }
}

pub proof fn same_approvals_give_the_same_line(
  own: Phrase,
  other: Phrase,
  language: Language,
  english: Str,
) {
  require every each: Translation {
    if each.may_be_shared() and each.english == english {
      own.translations.has(each) == other.translations.has(each)
    }
  }

  claim own.accepted(language, english) == other.accepted(language, english)
}
