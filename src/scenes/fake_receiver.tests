// A receiver of alarms for the scenes. It checks README.md's rules on each alarm that arrives, and
// reads the JSON without any of the keeper's code.
import json { Json }
import server/scenarios { FakeResponse, PeerRequest }

pub data HeardItem {
  day: Text,
  partner: Text,
  interval: Int,
  level: Text,
  fix_by: Text,
  mwh: F64,
  status: Text,
}

pub data HeardAlarm { id: Int, failing: List<Text>, items: List<HeardItem> }

HeardAlarm is Json

pub data FakeReceiver {
  status: Int = 204,
  token: Text? = "Bearer alarm-key",
  tries: List<(Moment, Text)> = [],              // every body that came, even if it was refused
  alarms: List<HeardAlarm> = [],                 // those that got a 2xx, once each
  levels: Map<(Text, Text, Int), Text> = Map(),  // by day, partner and interval
}

pub fn FakeReceiver.respond(edit self, request: PeerRequest) -> FakeResponse {
  expect request.route == ["POST", "desk"] and request.query["team"] == "power"
  expect request.header("authorization") == @token
  alarm = json.decode_strict<HeardAlarm>(request.body) catch e { panic("it's malformed: {e}") }

  // An id never stands for two alarms.
  same_id = "\{\"id\":{alarm.id},"
  expect @tries.all(((_, body)) => body == request.body or not body.starts_with(same_id))
  @tries.push((request.at, request.body))

  // Ids rise from 1, and each alarm waits for the one before it.
  expect 1 <= alarm.id <= @alarms.size + 1
  if 200 <= @status <= 299 and alarm.id > @alarms.size { @take_in(alarm) }
  FakeResponse { status: @status }
}

// Nothing is announced twice, and no alarm goes without a change.
fn FakeReceiver.take_in(edit self, alarm: HeardAlarm) {
  expect alarm.items.size <= 1000
  expect alarm.failing.is_sorted() and not alarm.failing.has("sending alarms")
  expect not alarm.items.is_empty() or alarm.failing != (@alarms.last()?.failing else [])
  for item in alarm.items {
    edit level = @levels.get_or_insert((item.day, item.partner, item.interval), "agreed")
    expect item.level != level
    level = item.level
  }

  @alarms.push(alarm)
}

// Returns a line such as "1: ALPHA 41 at risk, ALPHA 42 missed" for each alarm.
pub fn FakeReceiver.summaries(self) -> List<Text> {
  @alarms.map(alarm => {
    parts = alarm.failing + alarm.items.map(item => "{item.partner} {item.interval} {item.level}")
    "{alarm.id}: {parts.join(", ")}"
  })
}
