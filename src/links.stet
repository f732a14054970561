// Which keys are one phrase. A link is two or more keys, and only covers one exact English.
import json { Json }

// A link as the service lists it.
pub data Link is Json { english: Text, keys: List<Text> }

// For each key and English, all the keys of its link. So a key has one link at most for an English.
pub type Links { by_key: Map<Text, Map<Text, Set<Text>>> }

pub fn Links.new() -> Links { Links { by_key: Map() } }

pub Links is StandIn {
  fn stand_in(self) -> List<Link> { @list() }

  fn from_stand_in(take listed: List<Link>) -> Links? {
    var links = Links()
    for link in listed { links.join(link.english, link.keys) }
    links
  }
}

pub fn Links.has(self, key: Str) -> Bool { not @wordings_of(key).is_empty() }

// Returns the English of each link that the key is in.
pub fn Links.wordings_of(self, key: Str) -> List<Text> { (@by_key.get(key) else return []).keys() }

// Returns the key itself, and those that are linked to it for this English.
pub fn Links.keys_with(self, key: Str, english: Str) -> Set<Text> {
  if @by_key.get(key) is some(links) and links.get(english) is some(keys) { return keys }
  Set.of(["{key}"])
}

// Makes one link of these keys, and of any links that they're already in for this English.
pub fn Links.join(edit self, english: Str, keys: [Text]) {
  var joined = Set<Text>()
  for key in keys { joined.add_all(@keys_with(key, english)) }
  if joined.size < 2 { return }
  for key in joined { @by_key.get_or_insert(key, Map())[english] = joined }
}

// Takes the key out of all its links. A link that's left with one key goes.
pub fn Links.remove(edit self, key: Str) {
  links = @by_key.swap_remove(key) else return
  for english, keys in links {
    others = keys.filter(other => other != key)
    for other in others {
      edit theirs = @by_key[other]
      if others.size < 2 { theirs.swap_remove(english) } else { theirs[english] = others }
    }
  }
}

// Returns each link once, with its keys sorted.
pub fn Links.list(self) -> List<Link> {
  var listed = List<Link>()
  for key, links in @by_key {
    for english, keys in links {
      if keys.all(other => key <= other) {
        listed.push(Link { english, keys: keys.keys().sorted() })
      }
    }
  }

  listed
}
