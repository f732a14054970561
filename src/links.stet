// Which keys are one phrase. A link is two or more keys, and only covers one exact English.
import json { Json }

// A link as the service lists it.
pub data Link is Json { english: Text, keys: List<Text> }

// For each key and English, all the keys of its link. So a key has one link at most for an English.
pub type Links { by_key: KeysByLink }
  // Links that have the same English and a key in common are one link.
  claim every key: Text, other: Text, english: Text {
    if is_listed(@by_key, key, other, english) {
      every third: Text {
        is_listed(@by_key, key, third, english) == is_listed(@by_key, other, third, english)
      }
    }
  }

  claim every key, links in @by_key {
    every _, keys in links { keys.has(key) }
  }

type KeysByLink = Map<Text, Map<Text, Set<Text>>>

spec fn is_listed(by_key: KeysByLink, key: Str, other: Str, english: Str) -> Bool {
  key == other
    or (by_key.get(key) is some(links) and links.get(english) is some(keys) and keys.has(other))
}

// Whether the keys are one phrase for this English. Every key is that with itself.
pub spec fn Links.are_linked(self, key: Str, other: Str, english: Str) -> Bool {
  is_listed(@by_key, key, other, english)
}

pub fn Links.new() -> Links { Links { by_key: Map() } }

pub Links is StandIn {
  fn stand_in(self) -> List<Link> { @list() }

  fn from_stand_in(take listed: List<Link>) -> Links? {
    var links = Links()
    for link in listed { links.join(link.english, link.keys) }
    links
  }
}

pub fn Links.has(self, key: Str) -> Bool { not @wordings_of(key).is_empty() }

// Returns the English of each link that the key is in.
pub fn Links.wordings_of(self, key: Str) -> List<Text> {
  claim every other: Text, english: Text {
    if other != key and @are_linked(key, other, english) { result.has(english) }
  }

  (@by_key.get(key) else return []).keys()
}

// Returns the key itself, and those that are linked to it for this English.
pub fn Links.keys_with(self, key: Str, english: Str) -> Set<Text> {
  claim every other: Text { result.has(other) == @are_linked(key, other, english) }

  if @by_key.get(key) is some(links) and links.get(english) is some(keys) { return keys }
  Set.of(["{key}"])
}

// Makes one link of these keys, and of any links that they're already in for this English.
pub fn Links.join(edit self, english: Str, keys: [Text]) {
  claim every first: Text, second: Text, wording: Text {
    @are_linked(first, second, wording)
      == ((old self).are_linked(first, second, wording)
        or (wording == english
          and (any key in keys { (old self).are_linked(key, first, english) })
          and (any key in keys { (old self).are_linked(key, second, english) })))
  }

  var joined = Set<Text>()
  for at, key in keys {
    invariant every other: Text {
      joined.has(other) == any done in keys[..at] { @are_linked(done, other, english) }
    }

    joined.add_all(@keys_with(key, english))
  }

  if joined.size < 2 { return }
  for key in joined {
    invariant every first: Text, second: Text, wording: Text {
      is_listed(@by_key, first, second, wording)
        == if wording == english and joined.has(first) and not _rest.has(first) {
          joined.has(second)
        } else {
          is_listed(old @by_key, first, second, wording)
        }
    }

    invariant every done, links in @by_key {
      every _, listed in links { listed.has(done) }
    }

    @by_key.get_or_insert(key, Map())[english] = joined
  }
}

// Takes the key out of all its links. A link that's left with one key goes.
pub fn Links.remove(edit self, key: Str) {
  claim every first: Text, second: Text, wording: Text {
    @are_linked(first, second, wording)
      == (first == second
        or (first != key and second != key and (old self).are_linked(first, second, wording)))
  }

  links = @by_key.swap_remove(key) else return
  for english, keys in links {
    invariant every first: Text, second: Text, wording: Text {
      is_listed(@by_key, first, second, wording)
        == (first == second
          or (first != key
            and (second != key or _rest.has(wording))
            and is_listed(old @by_key, first, second, wording)))
    }

    invariant every done, theirs in @by_key {
      every _, listed in theirs { listed.has(done) }
    }

    others = keys.filter(other => other != key)
    spec before = @by_key
    for other in others {
      invariant every first: Text, second: Text, wording: Text {
        is_listed(@by_key, first, second, wording)
          == if wording == english and others.has(first) and not _rest.has(first) {
            others.has(second)
          } else {
            is_listed(before, first, second, wording)
          }
      }

      invariant every done, theirs in @by_key {
        every _, listed in theirs { listed.has(done) }
      }

      edit theirs = @by_key[other]
      if others.size < 2 { theirs.swap_remove(english) } else { theirs[english] = others }
    }
  }
}

// Returns each link once, with its keys sorted.
pub fn Links.list(self) -> List<Link> {
  var listed = List<Link>()
  for key, links in @by_key {
    for english, keys in links {
      if keys.all(other => key <= other) {
        listed.push(Link { english, keys: keys.keys().sorted() })
      }
    }
  }

  listed
}
