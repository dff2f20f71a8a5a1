// The calls to the grid operator, which README.md describes.
import error
import json { Json }
import settings
import time
import web
import ./documents { Document }

pub type Operator { api: web.Client }

pub fn Operator.from_settings() -> Operator {
  url = settings.url("OPERATOR_URL") else fail error.other("OPERATOR_URL isn't set")
  var api = web.Client { site: web.site(url), timeout: 10s }
  if settings.has("OPERATOR_TOKEN") { api.auth = web.bearer_from_env("OPERATOR_TOKEN", url) }
  Operator { api }
}

// Success means that the operator has the version, and not that it has accepted it.
pub fn Operator.submit(self, document: Document) {
  call = web.Request { method: "PUT", body: :json(json.encode(document)) }
  _ = @api.request("/schedules/{document.day.text()}/{document.version}", call)
}

data Newest is Json { version: Size }

// Returns the number of the newest version that the operator has received, or 0.
pub fn Operator.newest_version(self, date: time.Date) -> Int {
  @api.get_json<Newest>("/schedules/{date.text()}").version
}
