// The calls to the grid operator, which README.md describes.
import error
import json { Json }
import settings
import system
import time
import web
import ./documents { Document }
import ./reminders { Reminder }

pub type Operator { api: web.Client }

pub fn Operator.from_settings() -> Operator {
  url = settings.url("OPERATOR_URL") else fail error.other("OPERATOR_URL isn't set")
  var api = web.Client { site: web.site(url), timeout: 10s }
  if settings.has("OPERATOR_TOKEN") { api.auth = web.bearer_from_env("OPERATOR_TOKEN", url) }
  Operator { api }
}

// Success means that the operator has the version, and not that it has accepted it.
pub fn Operator.submit(self, document: Document) {
  call = web.Request { method: "PUT", body: :json(json.encode(document)) }
  _ = @api.request("/schedules/{document.day.text()}/{document.version}", call)
}

data Newest is Json { version: Size }

// Returns the number of the newest version that the operator has received, or 0.
pub fn Operator.newest_version(self, date: time.Date) -> Int {
  @api.get_json<Newest>("/schedules/{date.text()}").version
}

// A message that's left as JSON, so that one that can't be read doesn't hold up the rest.
pub data Envelope { id: Int, text: Text }

pub data Inbox {
  envelopes: List<Envelope> = [],  // in the order of their ids
  unnumbered: Set<Text> = Set(),   // the messages that have no usable id
}

type MessageId = Int where it >= 1

data Feed is Json { messages: List<json.RawJson> }
data Numbered is Json { id: MessageId }

// Returns the messages that follow the one with this id.
pub fn Operator.messages_after(self, id: Int) -> Inbox {
  var response = @api.request("/messages?after={id}", web.Request { max_body: system.no_limit })

  // Otherwise one byte that isn't UTF-8 would hold up every message from then on.
  response.body = response.body.utf8_lossy().into_bytes()
  feed = response.parse_json<Feed>()

  var inbox = Inbox {}
  for raw in feed.messages {
    text = raw.text()
    if json.try_decode<Numbered>(text) is some(numbered) {
      if numbered.id > id { inbox.envelopes.push(Envelope { id: numbered.id, text }) }
    } else {
      inbox.unnumbered.add(text)
    }
  }

  inbox.envelopes.sort_by(envelope => envelope.id)
  inbox
}

// The operator passes it on to the partner.
pub fn Operator.remind(self, date: time.Date, reminder: Reminder) {
  _ = @api.post("/reminders/{date.text()}", :json(json.encode(reminder)))
}
