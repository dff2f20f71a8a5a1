// The call to whatever receives the back office's alarms, which README.md describes.
import error
import settings
import web
import ./alarms { Alarm }

pub type Receiver { api: web.Client }

// Returns none if no alarms are wanted.
pub fn Receiver.from_settings() -> Receiver? {
  url = try settings.url("ALARM_URL")
  var api = web.Client { site: web.site(url), timeout: 10s }
  if settings.has("ALARM_TOKEN") { api.auth = web.bearer_from_env("ALARM_TOKEN", url) }
  Receiver { api }
}

// Succeeds on a 2xx, whatever follows it. A failure never has the URL, which may hold a secret.
pub fn Receiver.post(self, alarm: Alarm) {
  claim if succeeds {
    last web.Client.send returned answer and answer.status() is some(200..=299)
  }

  sent = @api.send("/", web.Request { method: "POST", body: :json(alarm.body), status_only: true })
  if sent.status() is not some(200..=299) {
    fail error.other("alarm {alarm.id} isn't confirmed: {sent.describe()}")
  }
}
