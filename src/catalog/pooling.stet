// A key's pool: its own translations, and those that its links' other keys have for their English.
part of catalog

// Returns the key's own translations, and those of its links.
pub fn Catalog.pooled(self, key: Str) -> List<Translation> {
  claim every each: Translation { result.has(each) == @link_has_entry(key, each) }

  @history(key) + @linked_translations(key)
}

// Returns those of them that a sync gives to the key.
pub fn Catalog.unshared(self, key: Str) -> List<Translation> {
  claim every each: Translation {
    result.has(each)
      == (each.may_be_shared() and @link_has_entry(key, each) and not @has_entry(key, each))
  }

  @linked_translations(key).filter(each => {
    each.approved
      and Language.from_name(each.language) is not none
      and fits(each.english, each.text)
  })
}

// Whether the text has been approved for any English of the key, or in one of its links.
pub fn Catalog.is_approved_for_any_english(self, key: Str, language: Str, text: Str) -> Bool {
  claim result == @link_has_approved_for_any_english(key, language, text)

  // The key's own history nearly always has it, and is quicker to search.
  is_approval_in(@history(key), language, text) or is_approval_in(@pooled(key), language, text)
}

fn is_approval_in(history: [Translation], language: Str, text: Str) -> Bool {
  history.any(each => each.approved and each.language == language and each.text == text)
}

// Whether there's some English that each history has an approved translation of, in the same
// language, which the other lacks. Then neither is a revision of the other's.
pub fn disagree(own: [Translation], other: [Translation]) -> Bool {
  own.any(mine => {
    lacks_approval(other, mine) and other.any(theirs => {
      theirs.language == mine.language
        and theirs.english == mine.english
        and lacks_approval(own, theirs)
    })
  })
}

// Whether this is an approved translation, and the history has no such approval.
fn lacks_approval(history: [Translation], wanted: Translation) -> Bool {
  wanted.approved and not history.any(each => {
    each.approved
      and each.language == wanted.language
      and each.english == wanted.english
      and each.text == wanted.text
  })
}

// Returns the translations that the key lacks, and that a key in one of its links has for that
// link's English.
fn Catalog.linked_translations(self, key: Str) -> List<Translation> {
  claim every each: Translation {
    result.has(each) == (@link_has_entry(key, each) and not @has_entry(key, each))
  }

  var found = Set<Translation>()
  wordings = @links.wordings_of(key)
  for at, english in wordings {
    invariant every each: Translation {
      found.has(each)
        == (wordings[..at].has(each.english)
          and @link_has_entry(key, each)
          and not @has_entry(key, each))
    }

    spec earlier = found
    keys = @links.keys_with(key, english)
    for other in keys {
      invariant every each: Translation {
        found.has(each)
          == (earlier.has(each)
            or (each.english == english
              and not @has_entry(key, each)
              and any done in keys { not _rest.has(done) and @has_entry(done, each) }))
      }

      if other == key { continue }
      found.extend(@only_under(other, key, english))
    }
  }

  found.into_list()
}

// Returns the translations of this English that one key has and the other lacks.
fn Catalog.only_under(self, key: Str, other: Str, english: Str) -> List<Translation> {
  claim every each: Translation {
    result.has(each)
      == (each.english == english and @has_entry(key, each) and not @has_entry(other, each))
  }

  known = @history(other)
  @history(key).filter(each => each.english == english and not known.has(each))
}

fn Catalog.history(self, key: Str) -> [Translation] {
  (@phrases.get(key) else return []).translations
}
