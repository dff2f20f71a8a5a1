// A grid operator for the scenes. It checks the spec's rules on each version that arrives, and
// reads the JSON without any of the keeper's code.
import json { Json }
import time
import server/scenarios { FakeResponse, PeerRequest, Peers }
import ./fake_receiver { FakeReceiver }

pub data Received {
  day: Text,
  number: Int,
  at: Moment,
  valid_until: Moment,
  body: Text,
  series: Map<Text, List<F64>>,
}

pub type FailurePoint = before_work | after_work

pub shared type FakeOperator {
  pub received: List<Received> = [],
  pub messages: List<Text> = [],
  pub reminders: List<Text> = [],
  pub cutoff: Duration = 15m,
  pub feed_delay: Duration = 0s,
  pub writes_latin1: Bool = false,
  pub checks_expiry: Bool = false,
  pub accepts_at_once: Bool = false,
  pub most_mw: F64? = none,  // If it answers at once, it rejects each larger amount by name.
  pub are_schedules_down: Bool = false,  // Each call under /schedules gets a 503.
  pub failing_puts: FailurePoint? = none,
  pub hung_calls: List<(Text, Text)> = [],  // by method and day. They're never worked on
  pub stale_newest: Int? = none,  // its answer while a version is stuck in its own queue
  pub receiver: FakeReceiver = FakeReceiver {},  // One value has to stand for all the services.
}

pub FakeOperator is Peers {
  fn respond(edit self, request: PeerRequest) -> FakeResponse {
    if request.peer == "receiver" { return @receiver.respond(request) }
    if request.header("authorization") != "Bearer placeholder" {
      return FakeResponse { status: 401 }
    }

    if request.route is [method, _, day, ..] and @hung_calls.has((method, day)) {
      return FakeResponse { status: 0, delay_ms: 25_000 }
    }

    if @are_schedules_down and request.route is [_, "schedules", ..] {
      return FakeResponse { status: 503 }
    }

    match request.route {
      ["PUT", "schedules", day, number] => {
        expect day == request.text_at("day") and number == "{request.int_at("version")}"
        if @failing_puts == :before_work { return FakeResponse { status: 500 } }
        response = @receive(request)
        if @failing_puts == :after_work { FakeResponse { status: 500 } } else { response }
      }
      ["GET", "schedules", day] => {
        newest = @received.last_where(version => version.day == day)?.number else 0
        FakeResponse { body: json.object().put("version", @stale_newest else newest).finish() }
      }
      ["GET", "messages"] => {
        after = request.query["after"].to_int() else panic("`after` isn't a number")
        body: Text = json.object().raw_list("messages", @messages[after..]).finish()
        FakeResponse {
          body,
          binary_body: if @writes_latin1 { body.char_list().map(c => u8(Int(c))) } else { none },
          delay_ms: @feed_delay.ms(),
        }
      }
      ["POST", "reminders", _] if request.text_at("partner") != "UNKNOWN" => {
        @reminders.push(request.body)
        FakeResponse { status: 202 }
      }
      else => FakeResponse { status: 404 }
    }
  }
}

fn FakeOperator.receive(edit self, request: PeerRequest) -> FakeResponse {
  version = read_version(request) catch e { panic("the document is malformed: {e}") }
  earlier = @received.filter(other => other.day == version.day)
  if earlier.first_where(other => other.number == version.number) is some(same) {
    expect same.body == version.body  // A number never stands for two schedules.
    return FakeResponse {}
  }

  valid_until = version.valid_until
  if @checks_expiry and request.at >= valid_until { return FakeResponse { status: 410 } }

  expect earlier.all(other => other.number < version.number)
  start = time.parse(request.text_at("start")) else panic("the start isn't a time")
  was = earlier.last()?.series else Map()
  for partner, _ in was { expect version.series.has(partner) }
  for partner, values in version.series {
    for index, mw in values {
      if mw == if was.get(partner) is some(before) { before[index] } else { 0.0 } { continue }

      // A quarter hour past its cutoff is only ever put back, and any other change expires by then.
      closes_at = start + 15m * index - @cutoff
      expect (request.at < closes_at and valid_until <= closes_at)
        or @held_after_rejection(earlier, partner, index) == mw
    }
  }

  if @accepts_at_once {
    @messages.push(
      message_json(@messages.size + 1, version.day, version.number, @verdict_on(version))
    )
  }

  @received.push(version)
  FakeResponse { status: 202 }
}

fn FakeOperator.verdict_on(self, version: Received) -> Text {
  var entries = List<Text>()
  for partner, values in version.series {
    for index, mw in values {
      if @most_mw is some(most) and mw > most {
        entries.push(
          json.object()
            .put("partner", partner)
            .put("interval", index + 1)
            .put("reason", "over {most} MW")
            .finish()
        )
      }
    }
  }

  if entries.is_empty() { return `"type":"accepted"` }
  `"type":"partly_rejected","rejections":[` + entries.join(",") + "]"
}

data Entry { partner: Text, interval: Int }
data Answer { day: Text, version: Int, kind: Text, rejections: List<Entry> = [] }

Answer is Json { kind as "type" }

// Returns the amount that it accepted last, if its newest verdict rejects that quarter hour.
fn FakeOperator.held_after_rejection(self, earlier: [Received], partner: Str, index: Int) -> F64? {
  answers = @messages.filter_map(text => json.try_decode<Answer>(text))
  var held = 0.0, is_rejected = false
  for version in earlier {
    verdicts = answers.filter(answer => {
      answer.day == version.day and answer.version == version.number and answer.kind != "mismatch"
    })

    newest = verdicts.last() else continue
    last_whole = verdicts.find_last_where(verdict => verdict.kind != "partly_rejected") else -1
    is_rejected = newest.kind == "rejected" or verdicts[last_whole + 1..].any(verdict => {
      verdict.rejections.has(Entry { partner, interval: index + 1 })
    })

    if not is_rejected and version.series.get(partner) is some(values) { held = values[index] }
  }

  if is_rejected { held } else { none }
}

fn read_version(request: PeerRequest) -> Received {
  document = json.parse(request.body)
  var series = Map<Text, List<F64>>()
  for item in document.at("series").items() {
    var values = List<F64>()
    for mw in item.at("mw").items() { values.push(mw.float()) }
    series[item.at("partner").text()] = values
  }

  Received {
    day: request.text_at("day"),
    number: request.int_at("version"),
    at: request.at,
    valid_until: time.parse(request.text_at("valid_until")) else panic("that isn't a time"),
    body: request.body,
    series,
  }
}

pub fn message_json(id: Int, day: Str, version: Int, fields: Str) -> Text {
  "\{\"id\":{id},\"day\":\"{day}\",\"version\":{version},{fields}\}"
}
