import system { Disks, FakeDisk }
import ./samples { trade_file }

with Fs, Disk, Disks, FileInfo, FileControl = FakeDisk.new()

fn write_trades(ids: [Int]) {
  lines: List<Text> = ids.map(id => "{id},A,buy,2027-01-09T10:00:00Z,2027-01-09T11:00:00Z,5\n")
  io.save("trades.csv", trade_file([]) + lines.join(""))
}

fn watching_two_trades() -> TradeWatch {
  write_trades([1, 2])
  var watch = TradeWatch("trades.csv")
  expect not watch.look()
  expect watch.look()
  watch
}

test "a file that's caught half rewritten cancels nothing" {
  var watch = watching_two_trades()
  write_trades([1])
  expect not watch.look()
  write_trades([1, 2])
  expect not watch.look()
  expect watch.trades?.size == 2
}

test "an added trade counts at once, and a removed one at the second look" {
  var watch = watching_two_trades()
  write_trades([1, 2, 3])
  expect watch.look()
  write_trades([3])
  expect not watch.look()
  expect watch.look()
  expect watch.trades?.size == 1
}

test "the last good trades outlast a bad or missing file" {
  var watch = watching_two_trades()
  write_trades([1, 1])
  expect not watch.look()
  for _ in 0..2 { expect watch.look() fails BadTrades { .. } }
  io.remove("trades.csv")
  expect watch.look() fails io.Error { reason: :missing, .. }
  expect watch.trades?.size == 2
}

test "a file that never settles is reported" {
  var watch = watching_two_trades()
  for count in 0..30 {
    write_trades([1 + count % 2])
    expect not watch.look()
  }

  write_trades([30])
  expect watch.look() fails BadTrades { .. }
}

test "a long rewrite cancels nothing while trades keep coming back" {
  ids = List.filled_by(25, index => index + 1)
  var watch = watching_two_trades()
  write_trades(ids)
  expect watch.look()
  for count in 0..=ids.size {
    write_trades(ids[..count])
    expect not watch.look()
  }
}
