// A translation service for the tests. It has its own types, written from README.md, so that a
// mistake in the program's doesn't go unnoticed.
import json { Json }
import server/scenarios { FakeResponse, PeerRequest, Peers }

pub data Entry is Json { language: Text, english: Text, text: Text, approved: Bool, revision: Int }
pub data Row is Json { english: Text, status: Text, translations: List<Entry> }
pub data Group is Json { english: Text, keys: List<Text> }

pub data Stored is Json {
  revision: Int,
  phrases: Map<Text, Row>,
  versions: Map<Text, Map<Text, Text>>,
  links: List<Group>? = none,  // This is left out until there's been a link.
}

data RowChange is Json { english: Text, status: Text, new_translations: List<Entry> }

data Posted is Json {
  revision: Int,
  phrases: Map<Text, RowChange>,
  add_versions: Map<Text, Map<Text, Text>>,
  drop_versions: List<Text>,
  links: List<Group>?,
}

pub shared type FakeService {
  pub stored: Stored = Stored { revision: 0, phrases: Map(), versions: Map() },
  // Each of the next posts arrives just after a translator has changed one of these phrases.
  rewordings: List<(Text, Text)> = [],
}

pub fn FakeService.new() -> FakeService { FakeService {} }

pub FakeService is Peers {
  fn respond(edit self, request: PeerRequest) -> FakeResponse {
    if request.header("authorization") != "Bearer test-token" {
      return FakeResponse { status: 401 }
    }

    match request.route {
      ["GET", "catalog"] => FakeResponse { body: json.encode(@stored) }
      ["POST", "changes"] => @receive(request.body)
      else => FakeResponse { status: 404 }
    }
  }
}

fn FakeService.receive(edit self, body: Str) -> FakeResponse {
  posted = json.decode_strict<Posted>(body) catch e { panic("the command sent bad JSON: {e}") }
  if @rewordings.pop() is some((key, english)) { @reword(key, english) }
  if posted.revision != @stored.revision { return FakeResponse { status: 409 } }

  @stored.revision += 1
  for key, change in posted.phrases {
    edit row = @stored.phrases.get_or_insert(key, Row { english: "", status: "", translations: [] })
    row.english = change.english
    row.status = change.status
    row.translations.extend(change.new_translations)
  }

  for name, english in posted.add_versions { @stored.versions[name] = english }
  for name in posted.drop_versions { @stored.versions.swap_remove(name) }
  if posted.links is some(links) { @stored.links = links }

  // In every test, no phrase that a supported version uses is ever retired.
  for _, english in @stored.versions {
    for key, _ in english { expect @stored.phrases[key].status != "retired" }
  }

  FakeResponse { status: 204 }
}

pub fn FakeService.interrupt_next_post(edit self, key: Str, english: Str) {
  @rewordings.push((key, english))
}

pub fn FakeService.restore(edit self, backup: Stored) { @stored = backup }

pub fn FakeService.set_links(edit self, take links: List<Group>) {
  @stored.revision += 1
  @stored.links = links
}

// A bulk import approves these Hausa texts, all at one revision.
pub fn FakeService.import_hausa(edit self, texts: [(Str, Str)]) {
  @stored.revision += 1
  revision = @stored.revision
  for (key, text) in texts {
    edit row = @stored.phrases[key]
    row.translations.push(Entry {
      language: "ha",
      english: row.english,
      text,
      approved: true,
      revision,
    })
  }
}

// A translator sets a phrase's English.
pub fn FakeService.reword(edit self, key: Str, english: Str) {
  @stored.revision += 1
  @stored.phrases.get_or_insert(key, Row { english, status: "current", translations: [] }).english =
    english
}

// A translator translates a phrase's English as it now stands.
pub fn FakeService.translate(edit self, key: Str, language: Str, text: Str, approved: Bool = true) {
  @stored.revision += 1
  revision = @stored.revision
  edit row = @stored.phrases[key]
  row.translations.push(Entry { language, english: row.english, text, approved, revision })
}
