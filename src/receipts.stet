// What this run knows of the versions that the operator has received, whatever the state folder
// says.
import time

pub shared port Receipts = ReceiptLog { record_answer, record_try, newest }

pub type ReceiptLog {
  answered: Map<time.Date, Int> = Map(),  // the newest number that the operator has said it has
  tried: Map<time.Date, Int> = Map(),     // the last that this run has tried to send
}

pub fn ReceiptLog.new() -> ReceiptLog { ReceiptLog {} }

pub fn ReceiptLog.record_answer(edit self, date: time.Date, number: Int) {
  @answered[date] = number
}

pub fn ReceiptLog.record_try(edit self, date: time.Date, number: Int) { @tried[date] = number }

// Returns the operator's last answer, unless it's no use for a day whose file goes up to
// `last_number`.
pub fn ReceiptLog.newest(self, date: time.Date, last_number: Int) -> Int? {
  newest = try @answered.get(date)

  // The file was replaced by an older one, and the answer is from before that version too.
  if (@tried.get(date) else 0) > max(last_number, newest) { return none }
  newest
}
