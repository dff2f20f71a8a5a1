# Reviews

## 2027-01-08, at 45ea9a3
I ran the built program against a scripted operator and alarm receiver, and found four bugs. Below, T is a trade with partner A for tomorrow from 10:00 to 10:15, and the operator accepts each version unless it says otherwise.

These held up: 40 odd trade files, 26 odd messages, links and replaced folders on the way to the trade file, redirects, alarm URLs with paths and queries, and repeats across kills and up to a cutoff. The lengths of days were tried by `stet eval` in nine zones, and not in a running keeper. I didn't try clock jumps, full disks or power cuts.

### Bugs, worst first
**1. Once the right state folder is put back under a running keeper, a stale amount is "agreed" and the real one is never sent.**
- Input: run with `--gather 0s --warn-pending 48h` and T at 5, until version 1 is accepted. Stop, `mv state right`, change T to 7, and run again. The status rightly warns that "the operator has a version 1, which isn't in this state folder". With the keeper still running, `cp -a right/. state/`.
- Right: version 2 goes with 7, or else a warning stays. NOTES.md says that the day waits only "until the right folder is back", and rules 6, 9 and 10 forbid the rest.
- Seen: a minute later there was no version 2 and no warning. `status` had `traded 5, sent 5, accepted 5, agreed`, `risks` exited with 0, and an alarm called the quarter hour agreed. The file said 7 throughout, and a restart sent it.
- Likewise, I removed a damaged day's file while T was at risk. 40 seconds later `status` said "nothing is scheduled from today on" with no warning, and `risks` exited with 0.

**2. A call that hangs for one day holds up another day's versions, even past a cutoff.**
- Input: `--days-ahead 2`, T at 5, and a trade for the day after. The operator never replies to that later day's PUT, and serves all else at once. Choose `--cutoff` so that T's cutoff is 52 seconds after the start, and at 13 seconds append a trade that brings T's quarter hour to 7.
- Right: 7 goes at once, as it's within `--lead` and the quarter hour is open for 9 more seconds. Without the hang, it went in 0.1 seconds.
- Seen: it never went, and ended as "too late: not sent".
- With the same hang, the default cutoff, `--resend 12s` and no verdicts, T's versions went at 1, 23, 45 and 67 seconds. Each repeat was 10 seconds late, and README.md and the ticket allow 5. Without the hang they were 12 seconds apart.

**3. A burst of messages takes minutes to read, and verdicts wait behind it with no warning of the delay.**
- Input: 200 partners with one trade each for all of tomorrow, and `--gather 0s`. Change every amount until there are 60 accepted versions. Then the operator publishes a mismatch of one interval for each partner, and a rejection of version 60.
- Right: 201 small messages are read in seconds. NOTES.md says that a partner is reminded at once, and the default `--warn-pending` is only 3 minutes.
- Seen: the rejection was read after 129 seconds, and the last partner was reminded after 134. With one version in place of 60, the same burst took 10 and 13 seconds.
- Likewise with a new state folder, and 100,000 old acceptances in the feed, which is three years at 96 a day. After 200 seconds it had skipped 42,000 of them, and T's acceptance was still unread.

**4. After a start with a trade file that hangs, `risks` goes back to 0 although no trades have been read.**
- Input: run until T is agreed, and stop. Replace the trade file with a FIFO that nobody writes, to stand for a hung share, and run again. Call `risks` each second.
- Right: a warning and exit 4 from the first failed read on. NOTES.md says that a read "is given up after 25 seconds, with a warning", and rule 10 forbids 0 while the keeper isn't working.
- Seen: it exited with 0 until 30 seconds, with 4 ("has saved nothing") until 51, and then with 0 and no warning until 77. Only then did the log, the status or an alarm mention the trade file.

### For the owner to decide
I saw each of these. They look deliberate or lie outside what's promised, but could hurt.
- **The keeper can undo a late acceptance.** Version 1 (T at 5) is rejected, and version 2 offers it again in time, but has no answer yet. T closes while another quarter hour waits, so `--resend` sends version 3, with T put back to 0. The operator accepts 2 and then 3. It ends with 0, and the status says "too late: not sent" of an amount that was sent twice and accepted.
- **A mismatch can be dropped with no warning.** Version 2 repeats version 1. An empty report about 2 comes, then an acceptance of 1, then a report about 1 that the partner has 3. The last is logged but not kept, though it's the newest and the versions say the same. T is agreed, `risks` exits with 0, and nobody is reminded.
- **A state folder from a backup is trusted until a version is due.** The backup has version 1 with 5, the operator has accepted version 2 with 7, and the trade is 5 again. After a restart on the backup, T is agreed and `risks` exits with 0. The only sign is the warning of an ignored message.
- **A version isn't retried in its last 30 seconds, and nothing replaces it then.** PUTs got 503 from the start until 97 seconds, and T was open until 118. The last try was at 91, and T ended as "too late: not sent".
- **Without `--resend`, one unanswered version ends the offers of a rejected amount.** With `--chase 10s`, version 1 was rejected and version 2 was never answered. No version 3 came in 50 seconds, though NOTES.md says "after each `--chase`, until its cutoff".
- **One bad item can stop every day's verdicts.** A message about a day whose file is cut short holds up those after it, and so does one with `NaN` or a raw tab in a string. The status does warn. The damaged day also makes `status` and `risks` list no day at all, unless `--day` names another.
- **A restart on a file that's appended to twice a second goes by the old trades for 11 seconds.** Meanwhile the old amount is agreed, with no warning.
- **A rewrite in place that keeps the file's size and time is missed,** as by `cp -p` from a file with the same time. The old amount stays agreed.
- **A new state folder starts its alarm ids at 1 again.** A receiver that drops ids that it has had, as README.md asks, would drop those alarms.
- **The built-in zone rules differ from Python's** for Havana and Casablanca in 2027. They may just be newer. I couldn't check which is the law.
