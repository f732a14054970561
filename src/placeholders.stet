// Placeholders, such as {amount}, which the app replaces with a value when it shows a phrase.

// Whether `{name}` begins at this position in the text.
spec fn is_at(text: [u8], at: Int, name: [u8]) -> Bool {
  end = at + 1 + name.size
  0 <= at and end < text.size and text[at] == '{' and text[at + 1..end] == name and text[end] == '}'
}

// Whether every `{name}` appears as often in one text as in the other.
pub spec fn are_the_same(english: [u8], translation: [u8]) -> Bool {
  every name: List<u8> {
    if not name.has('}') {
      range_list(0, english.size).count(at => is_at(english, at, name))
        == range_list(0, translation.size).count(at => is_at(translation, at, name))
    }
  }
}

// Whether every brace in the text belongs to a placeholder.
pub fn are_well_formed(text: Str) -> Bool {
  found = names(text)
  found.size == text.count("}") and found.size == text.count("\{") and found.all(is_name)
}

// Whether the translation has each of the English phrase's placeholders as often as the English
// does, in any order, and no others.
pub fn agree(english: Str, translation: Str) -> Bool {
  claim if result { are_the_same(english, translation) }

  are_well_formed(translation) and names(english).sorted() == names(translation).sorted()
}

// Returns the text between each opening brace and the next closing one.
fn names(text: [u8]) -> List<List<u8>> {
  claim every name: List<u8> {
    if not name.has('}') {
      result.count_of(name) == range_list(0, text.size).count(at => is_at(text, at, name))
    }
  }

  var found = List<List<u8>>()
  for at, byte in text {
    invariant every name: List<u8> {
      if not name.has('}') {
        found.count_of(name) == range_list(0, at).count(start => is_at(text, start, name))
      }
    }

    if byte == '{' and text[at + 1..].find('}') is some(size) {
      found.push(copy text[at + 1..at + 1 + size])
    }
  }

  found
}

fn is_name(name: List<u8>) -> Bool {
  not name.is_empty() and name.all(byte => byte.is_letter() or byte.is_digit() or byte == '_')
}
