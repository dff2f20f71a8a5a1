# Reviews
Fixed since these were written: the first review's bugs 1, 2 and 4 and its case of a backup, and the second's bug 1 and its case of a second partial rejection.

## 2027-01-08, at 45ea9a3
I ran the built program against a scripted operator and alarm receiver, and found four bugs. Below, T is a trade with partner A for tomorrow from 10:00 to 10:15, and the operator accepts each version unless it says otherwise.

These held up: 40 odd trade files, 26 odd messages, links and replaced folders on the way to the trade file, redirects, alarm URLs with paths and queries, and repeats across kills and up to a cutoff. The lengths of days were tried by `stet eval` in nine zones, and not in a running keeper. I didn't try clock jumps, full disks or power cuts.

### Bugs, worst first
**1. Once the right state folder is put back under a running keeper, a stale amount is "agreed" and the real one is never sent.**
- Input: run with `--gather 0s --warn-pending 48h` and T at 5, until version 1 is accepted. Stop, `mv state right`, change T to 7, and run again. The status rightly warns that "the operator has a version 1, which isn't in this state folder". With the keeper still running, `cp -a right/. state/`.
- Right: version 2 goes with 7, or else a warning stays. NOTES.md says that the day waits only "until the right folder is back", and rules 6, 9 and 10 forbid the rest.
- Seen: a minute later there was no version 2 and no warning. `status` had `traded 5, sent 5, accepted 5, agreed`, `risks` exited with 0, and an alarm called the quarter hour agreed. The file said 7 throughout, and a restart sent it.
- Likewise, I removed a damaged day's file while T was at risk. 40 seconds later `status` said "nothing is scheduled from today on" with no warning, and `risks` exited with 0.

**2. A call that hangs for one day holds up another day's versions, even past a cutoff.**
- Input: `--days-ahead 2`, T at 5, and a trade for the day after. The operator never replies to that later day's PUT, and serves all else at once. Choose `--cutoff` so that T's cutoff is 52 seconds after the start, and at 13 seconds append a trade that brings T's quarter hour to 7.
- Right: 7 goes at once, as it's within `--lead` and the quarter hour is open for 9 more seconds. Without the hang, it went in 0.1 seconds.
- Seen: it never went, and ended as "too late: not sent".
- With the same hang, the default cutoff, `--resend 12s` and no verdicts, T's versions went at 1, 23, 45 and 67 seconds. Each repeat was 10 seconds late, and README.md and the ticket allow 5. Without the hang they were 12 seconds apart.

**3. A burst of messages takes minutes to read, and verdicts wait behind it with no warning of the delay.**
- Input: 200 partners with one trade each for all of tomorrow, and `--gather 0s`. Change every amount until there are 60 accepted versions. Then the operator publishes a mismatch of one interval for each partner, and a rejection of version 60.
- Right: 201 small messages are read in seconds. NOTES.md says that a partner is reminded at once, and the default `--warn-pending` is only 3 minutes.
- Seen: the rejection was read after 129 seconds, and the last partner was reminded after 134. With one version in place of 60, the same burst took 10 and 13 seconds.
- Likewise with a new state folder, and 100,000 old acceptances in the feed, which is three years at 96 a day. After 200 seconds it had skipped 42,000 of them, and T's acceptance was still unread.

**4. After a start with a trade file that hangs, `risks` goes back to 0 although no trades have been read.**
- Input: run until T is agreed, and stop. Replace the trade file with a FIFO that nobody writes, to stand for a hung share, and run again. Call `risks` each second.
- Right: a warning and exit 4 from the first failed read on. NOTES.md says that a read "is given up after 25 seconds, with a warning", and rule 10 forbids 0 while the keeper isn't working.
- Seen: it exited with 0 until 30 seconds, with 4 ("has saved nothing") until 51, and then with 0 and no warning until 77. Only then did the log, the status or an alarm mention the trade file.

### For the owner to decide
I saw each of these. They look deliberate or lie outside what's promised, but could hurt.
- **The keeper can undo a late acceptance.** Version 1 (T at 5) is rejected, and version 2 offers it again in time, but has no answer yet. T closes while another quarter hour waits, so `--resend` sends version 3, with T put back to 0. The operator accepts 2 and then 3. It ends with 0, and the status says "too late: not sent" of an amount that was sent twice and accepted.
- **A mismatch can be dropped with no warning.** Version 2 repeats version 1. An empty report about 2 comes, then an acceptance of 1, then a report about 1 that the partner has 3. The last is logged but not kept, though it's the newest and the versions say the same. T is agreed, `risks` exits with 0, and nobody is reminded.
- **A state folder from a backup is trusted until a version is due.** The backup has version 1 with 5, the operator has accepted version 2 with 7, and the trade is 5 again. After a restart on the backup, T is agreed and `risks` exits with 0. The only sign is the warning of an ignored message.
- **A version isn't retried in its last 30 seconds, and nothing replaces it then.** PUTs got 503 from the start until 97 seconds, and T was open until 118. The last try was at 91, and T ended as "too late: not sent".
- **Without `--resend`, one unanswered version ends the offers of a rejected amount.** With `--chase 10s`, version 1 was rejected and version 2 was never answered. No version 3 came in 50 seconds, though NOTES.md says "after each `--chase`, until its cutoff".
- **One bad item can stop every day's verdicts.** A message about a day whose file is cut short holds up those after it, and so does one with `NaN` or a raw tab in a string. The status does warn. The damaged day also makes `status` and `risks` list no day at all, unless `--day` names another.
- **A restart on a file that's appended to twice a second goes by the old trades for 11 seconds.** Meanwhile the old amount is agreed, with no warning.
- **A rewrite in place that keeps the file's size and time is missed,** as by `cp -p` from a file with the same time. The old amount stays agreed.
- **A new state folder starts its alarm ids at 1 again.** A receiver that drops ids that it has had, as README.md asks, would drop those alarms.
- **The built-in zone rules differ from Python's** for Havana and Casablanca in 2027. They may just be newer. I couldn't check which is the law.

## 2027-01-08, again, at 9341696
The code is the same as above, so those four bugs are still open. I looked where that review didn't, and found three more. T and the operator are as above. To try other dates and clock jumps, I shifted the time that the built program reads.

These held up: days of 92, 94, 98 and 100 quarter hours in a running keeper, each netted as midnight passed; a cutoff inside the repeated hour; a start with two years of past days; repeats on time with 31 large days; state files that can't be written; a log that's closed or on a full disk; `nohup`; a linked state folder with stray files in it; replies that trickle in, have no length, or are a 401 or a 429; and control characters in reasons and partners' codes. I didn't try power cuts or TLS.

### Bugs, worst first
**1. While a refused trade file keeps changing, its warning is taken back, and `risks` exits with 0.**
- Input: run with `--gather 0s` until T is agreed at 5. Replace the file by a rename, with T at 7 and another trade whose `mw` is 1.2345. The status rightly warns of that line. Leave it in, and append a good trade every 3 seconds.
- Right: the warning and exit 4 stay until a file is taken. The file is refused throughout, and rule 10 forbids 0 while the keeper isn't working.
- Seen: the warning went away after each append, and about a third of the calls to `risks` exited with 0. The receiver got 14 alarms in 30 seconds, and every other one had `"failing": []`.
- With an append every 0.7 seconds, an alarm cleared the failure and `risks` exited with 0 for 30 seconds on end. `status` had no warning, and `traded 5, sent 5, accepted 5, agreed`. The 7 and the new trades were never sent.

**2. A round of reminders holds up a change until it has missed its cutoff, with no warning.**
- Input: `--days-ahead 31 --gather 0s`, and 200 partners with one trade each for all 31 days. Each day is accepted, and has a mismatch of one interval for each partner. Once all have been reminded, stop, and wait out `--chase`, which I set to 1m. Run again, with a `--cutoff` that puts the cutoff of tomorrow's 10:00 at 50 seconds after the start. At 5 seconds, append a trade for that quarter hour. The operator answers every call at once.
- Right: it goes at once, as it's within `--lead` and is open for 15 more seconds. README.md says that versions are sent and partners chased "all at once", and gives 200 partners over 32 days as a size that works. With `--chase 24h`, so that no reminder was due, it went in 1.1 seconds.
- Seen, in both of two runs: it never went, and ended as "too late: not sent". The 6,200 reminders went on until 38 seconds, and no duty was reported as failing.
- With the default cutoff, two changes during such a round took 20 and 14 seconds. With one day of 60 full versions and 200 reminders, one took 16. With 40 partners over 31 days there was no delay to speak of. Unlike bug 3 above, no message is being read.

**3. After `--trust-clock`, a version from while the clock was ahead can block its day for hours.**
- Input: `--gather 0s`, with T and a trade for 16:00 both agreed at 09:00 on their day. The clock jumps to 14:00, and the later trade changes. The operator refuses that version with a 422, as its `valid_until` is hours ahead, and would take any other. Correct the clock to 09:10, change T to 7, and restart with `--trust-clock`, as the warning asks.
- Right: the refused version is given up, and a replacement goes with both changes, well before T's cutoff at 09:45. NOTES.md says that an unconfirmed version "expires after two minutes", and README.md gives `--trust-clock` as the way to recover.
- Seen: 150 seconds after the restart it was still retried each second, and T was "pending: not sent". With the clock moved on to 09:45, T was "too late: not sent", and version 2 was still being sent. The status did warn that "the peer refused it".

### For the owner to decide
I saw each of these. They look deliberate or lie outside what's promised, but could hurt.
- **A second partial rejection makes the first one's amounts agreed.** A and B each have 900. The operator rejects A's in one message and B's in the next, both about version 1. A is then shown as accepted and agreed, with no warning. NOTES.md says that a second verdict replaces the first, but README.md's protocol doesn't say that one message has to list them all.
- **Trades that come while the keeper is down over midnight are never shown as missed.** It stops at 23:00 with 5 agreed for 23:45. That becomes 55, and a new partner has 9. After a restart at 00:05, `status --day` has only the 5, as agreed, `risks --day` has nothing missed, and no alarm goes.
- **An operator that has lost our versions isn't noticed.** With T agreed, I restarted against an operator with no versions and an empty feed, as after a move from a test system to the real one. T stayed agreed, nothing was sent, and `risks` exited with 0. A later change went as version 2, but its acceptance had id 1 and was never read. There was no warning.
- **An amount that's rejected within `--chase` of its cutoff is never offered again.** With the defaults, version 1 went 9 minutes before T's cutoff and was rejected with "try later". T ended as too late. Reminders have a last call at `--lead`, and offers don't.
- **A file that loses a trade every second is never taken,** even if each is whole and comes by a rename. Nothing was sent in 50 seconds, and for the first 30 the old amount was agreed, with no warning.
- **A long reason is copied into every row and item.** A version for 40 partners was rejected whole, with a reason of 206 KB that listed an error for each amount. `status` printed 9 MB, and an alarm of 160 items had 43 MB. A receiver that refused that size would hold up all later alarms.
- **A log that nobody reads stops the keeper.** With standard error on a full pipe, no change and no alarm went. `status` warned after 30 seconds.
- **A mismatch doesn't come back when the trade does.** The partner has 3 against our 5. We change to 3 and then back to 5, and both are accepted. T is agreed, unless the operator reports it again.
- **A version that turns up after its replacement was issued is undone past its cutoff.** README.md names this gap. The operator accepted version 2 with T at 7, and then version 3 with T back at 5. The status said that 2 "never arrived", and warned only of an ignored message.
