// Facts about a catalog that other proofs use. None of this is built into the program.
part of catalog

pub proof fn drafts_change_nothing_accepted(
  now: Catalog,
  before: Catalog,
  key: Str,
  language: Language,
  english: Str,
) {
  require now.only_adds_drafts_to(before)
  claim now.accepted(key, language, english) == before.accepted(key, language, english)

  // So the draft that a revert sends doesn't take the next one further back.
  claim every text: Text {
    now.goes_back_to(key, language, english, text)
      == before.goes_back_to(key, language, english, text)
  }

  if now.phrases.get(key) is some(phrase) and before.phrases.get(key) is some(was) {
    drafts = phrase.translations[was.translations.size..]
    prove phrase.translations == was.translations + drafts
    prove drafts
      .filter(each => each.is_approved_for(language, english) and fits(english, each.text))
      .is_empty()
  }
}

pub proof fn agreeing_pools_show_that_links_agree(
  catalog: Catalog,
  key: Str,
  other: Str,
  own: [Translation],
  others: [Translation],
) {
  require every each: Translation { own.has(each) == catalog.link_has_entry(key, each) }
  require every each: Translation { others.has(each) == catalog.link_has_entry(other, each) }
  require own.size <= Size.max_items(), others.size <= Size.max_items()
  claim disagree(own, others) or catalog.links_agree(key, other)

  if not disagree(own, others) {
    prove every language: Language, english: Text, mine: Text, theirs: Text {
      if catalog.link_has_approved_for_english(key, language, english, mine)
          and catalog.link_has_approved_for_english(other, language, english, theirs) {
        catalog.link_has_approved_for_english(other, language, english, mine)
          or catalog.link_has_approved_for_english(key, language, english, theirs)
      }
    } by {
      pool_has_the_links_approvals(catalog, key, own, language, english, mine)
      pool_has_the_links_approvals(catalog, key, own, language, english, theirs)
      pool_has_the_links_approvals(catalog, other, others, language, english, mine)
      pool_has_the_links_approvals(catalog, other, others, language, english, theirs)
    }
  }
}

proof fn pool_has_the_links_approvals(
  catalog: Catalog,
  key: Str,
  pool: [Translation],
  language: Language,
  english: Str,
  text: Str,
) {
  require every each: Translation { pool.has(each) == catalog.link_has_entry(key, each) }
  claim catalog.link_has_approved_for_english(key, language, english, text) == any each in pool {
    each.is_approved_for(language, english) and each.text == text
  }

  prove every other, phrase in catalog.phrases {
    every each in phrase.translations {
      if catalog.links.are_linked(key, other, each.english) { pool.has(each) }
    }
  }
}

pub proof fn same_approvals_give_the_same_line(
  own: Phrase,
  other: Phrase,
  language: Language,
  english: Str,
) {
  require every each: Translation {
    if each.may_be_shared() and each.english == english {
      own.translations.has(each) == other.translations.has(each)
    }
  }

  claim own.accepted(language, english) == other.accepted(language, english)
}
