// The translation service's HTTP API, which README.md describes.
import web
import ./catalog { Catalog }
import ./failure { Failure }

// The catalog comes in one response, which may be larger than the client allows by default.
const max_catalog_bytes = 1 << 30

pub type Service { api: web.Client }

pub fn from_env() -> Service {
  api = web.from_env(url: "TRANSLATION_URL", bearer: "TRANSLATION_TOKEN") catch e {
    fail Failure.bad_input("{e}")
  }

  Service { api: web.Client { ..api, timeout: 60s, retry: web.Retry { max_attempts: 3 } } }
}

pub fn Service.fetch(self) -> Catalog {
  call = web.Request { max_body: max_catalog_bytes, decompress: true }
  @api.request("/catalog", call).parse_json<Catalog>() catch e {
    fail Failure.service_failed("can't get the catalog: {e.operator_message()}")
  }
}
