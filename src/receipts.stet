// What this run knows of the versions that the operator has received, whatever the state folder
// says.
import time

pub shared port Receipts = ReceiptLog { record_answer, record_try, newest, needs_asking }

pub type ReceiptLog {
  answered: Map<time.Date, Int> = Map(),  // the newest number that the operator has said it has
  tried: Map<time.Date, Int> = Map(),     // the last that this run has tried to send
}

pub fn ReceiptLog.new() -> ReceiptLog { ReceiptLog {} }

pub fn ReceiptLog.record_answer(edit self, date: time.Date, number: Int) {
  @answered[date] = number
}

pub fn ReceiptLog.record_try(edit self, date: time.Date, number: Int) { @tried[date] = number }

pub fn ReceiptLog.newest(self, date: time.Date) -> Int? { @answered.get(date) }

// Whether the operator has to be asked about a day whose file goes up to `last_number`.
pub fn ReceiptLog.needs_asking(self, date: time.Date, last_number: Int, is_due: Bool) -> Bool {
  newest = @answered.get(date) else return true

  // The file was replaced by an older one, and the answer is from before that version too.
  if (@tried.get(date) else 0) > max(last_number, newest) { return true }

  // Once the file is known to be behind, only another file can help.
  is_due and newest <= last_number
}
