// The duty of reading the operator's messages, and recording them in their days.
import ./book { Book }
import ./duties { log }
import ./messages { Unusable, read_message }
import ./operator { Envelope, Operator }
import ./steady_clock { now }

const pause = 5s

pub data Listener { book: Book, operator: Operator }

// Returns when the task is canceled.
pub fn Listener.run(self) {
  var unnumbered = Set<Text>()
  duties.repeat(@book.folder, "reading messages", pause, () => @follow_messages(edit unnumbered))
}

// A message is marked as read only after it's recorded. Recording it twice does no harm.
// One with no id can't be marked and may keep coming, so `unnumbered` has those of the last round.
fn Listener.follow_messages(self, edit unnumbered: Set<Text>) {
  inbox = @operator.messages_after(@book.folder.existing_overview().last_message)
  for text in inbox.unnumbered.difference(unnumbered) {
    @warn_of_ignored("a message with no usable id was ignored: {text.first_bytes(200)}")
  }

  unnumbered = inbox.unnumbered
  for envelope in inbox.envelopes {
    @record_message(envelope) catch Unusable(e) {
      @warn_of_ignored("message {envelope.id} was ignored: {e.reason}")
    }

    @book.folder.change_overview((edit overview) => overview.last_message = envelope.id)
  }
}

fn Listener.warn_of_ignored(self, why: Str) {
  log(why)
  @book.folder.change_overview((edit overview) => overview.last_ignored = (now(), why))
}

fn Listener.record_message(self, envelope: Envelope) {
  message = read_message(envelope.text)
  day = @book.saved_day(message.day) else fail message.unknown_version()
  var left_out = 0
  @book.record(day, (edit schedule) => left_out = message.apply_to(edit schedule))
  log(message.summary())
  if left_out > 0 {
    entries = left_out.with_noun("entry", "entries")
    @warn_of_ignored("message {envelope.id} had {entries} with no interval of {day.date}")
  }
}
