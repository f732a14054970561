// The translation service's HTTP API, which README.md describes.
import json { Json }
import web
import ./catalog { Catalog, Phrase, Status, Texts, Translation, VersionName }
import ./failure { Failure }
import ./links { Links }
import ./versions

// The catalog comes in one response, which may be larger than the client allows by default.
const max_catalog_bytes = 1 << 30

pub type Service { api: web.Client }

// The service makes all of these changes if its catalog is still at `revision`, and otherwise none.
data Changes is Json {
  revision: Int,
  phrases: Map<Text, PhraseChange>,
  add_versions: Map<VersionName, Texts>,
  drop_versions: List<VersionName>,
  links: Links?,  // These replace all of the catalog's. They're only sent if they've changed.
}

// There's no way to ask for a translation to be changed or removed.
data PhraseChange is Json { english: Text, status: Status, new_translations: List<Translation> }

pub fn from_env() -> Service {
  api = web.from_env(url: "TRANSLATION_URL", bearer: "TRANSLATION_TOKEN") catch e {
    fail Failure.bad_input("{e}")
  }

  Service { api: web.Client { ..api, timeout: 60s, retry: web.Retry { max_attempts: 3 } } }
}

pub fn Service.fetch(self) -> Catalog {
  call = web.Request { max_body: max_catalog_bytes, decompress: true }
  @api.request("/catalog", call).parse_json<Catalog>() catch e {
    fail Failure.service_failed("can't get the catalog: {e.operator_message()}")
  }
}

// Asks the service to turn `before` into `after`. Returns false if it has moved on from `before`.
pub fn Service.submit(self, before: Catalog, after: Catalog) -> Bool {
  proved require versions.retires_nothing_in_use(after)
  proved require versions.adds_no_long_name(after, before)
  proved require after.can_follow(before)
  claim if succeeds and result { after == before or web.Client.request returned _ }
  claim before web.Client.request(_, _, sent) {
    sent.body is :json(text) and text == json.encode(changes_between(before, after))
  }

  if after == before { return true }

  // It's safe to repeat this call, since the first to arrive moves the revision on.
  body = json.encode(changes_between(before, after))
  call = web.Request { method: "POST", body: :json(body), effect: :repeatable }
  _ = @api.request("/changes", call) catch e {
    if e.code == "409" { return false }
    fail Failure.service_failed(
      "the service didn't confirm the changes, and it's safe to run this again: {e.operator_message()}"
    )
  }

  true
}

// Whether the service, doing as README.md says, ends up with just the phrases of `after`.
spec fn Changes.gives_phrases(self, before: Catalog, after: Catalog) -> Bool {
  (every key, _ in @phrases { after.phrases.has(key) })
    and (every key, _ in before.phrases { after.phrases.has(key) })
    and every key, phrase in after.phrases {
      gives_phrase(@phrases.get(key), before.phrases.get(key), phrase)
    }
}

spec fn gives_phrase(sent: PhraseChange?, before: Phrase?, after: Phrase) -> Bool {
  change = sent else return before == after
  change.english == after.english
    and change.status == after.status
    and if before is some(was) {
      was.translations + change.new_translations == after.translations
    } else {
      change.new_translations == after.translations
    }
}

// The same for the versions.
spec fn Changes.gives_versions(self, before: Catalog, after: Catalog) -> Bool {
  (every name, _ in @add_versions { after.versions.has(name) })
    and (every name in @drop_versions {
      before.versions.has(name) and not after.versions.has(name)
    })
    and (every name, _ in before.versions { after.versions.has(name) or @drop_versions.has(name) })
    and every name, shipped in after.versions {
      (@add_versions.get(name) else before.versions.get(name)) == shipped
    }
}

fn changes_between(before: Catalog, after: Catalog) -> Changes {
  proved require after.can_follow(before)
  claim result.revision == before.revision
  claim result.gives_phrases(before, after)
  claim result.gives_versions(before, after)
  claim (result.links else before.links) == after.links

  var phrases = Map<Text, PhraseChange>()
  for key, phrase in after.phrases {
    invariant every done, _ in phrases { after.phrases.has(done) and not _rest.has(done) }
    invariant every done, now in after.phrases {
      _rest.has(done) or gives_phrase(phrases.get(done), before.phrases.get(done), now)
    }

    if before.phrases.get(key) == phrase { continue }
    known = before.phrases.get(key)?.translations.size else 0
    phrases[key] = PhraseChange {
      english: phrase.english,
      status: phrase.status,
      new_translations: copy phrase.translations[known..],
    }

    prove gives_phrase(phrases.get(key), before.phrases.get(key), phrase)
  }

  Changes {
    revision: before.revision,
    phrases,
    add_versions: after.versions.filter((name, _) => not before.versions.has(name)),
    drop_versions: before.versions.keys().filter(name => not after.versions.has(name)),
    links: if after.links == before.links { none } else { after.links },
  }
}
