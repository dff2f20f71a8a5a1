# Notes

## Rules that must always hold
1. A quarter hour past its cutoff stays closed, even after a restart with another `--cutoff` or a clock that was set back. The exception is a run with `--trust-cutoff`, which forgets what longer cutoffs closed, but not what its own has. The rule protects the operator's copy, which a rejected amount never entered:
   - For each partner's closed quarter hour, a new version repeats the last delivered amount, unless that stands rejected. Then it gives the last accepted amount, or 0 if there's none. So once every delivered version has its verdict, it gives the accepted one.
   - An amount stands rejected if, among the versions from the one that last changed it, the newest that has a verdict rejects it, whole or by name.
2. Each day has exactly the right number of quarter hours, including days when the clocks change.
3. Acceptance of an old version never marks a newer one accepted.
4. For each quarter hour that's still open, a new version says exactly what our trades net to. The keeper never adopts a partner's figure.
5. A version number never stands for two different schedules, even after a crash.
6. Nothing is shown as agreed unless the operator accepted the amount that we traded, and no partner is known to dispute it.
7. A partial rejection never makes an amount accepted that an earlier one of its version named, unless an acceptance or a whole rejection came between them. Either of those ends the partial rejections before it. One with an entry that fits nothing in its version makes nothing agreed.
8. With `--resend`, an unanswered version keeps being repeated for as long as an open quarter hour waits for its answer, and for no other reason. No repeat is made sooner than `--resend` after the version that it repeats.
9. Whatever stays at risk or missed is announced once the receiver answers, even across crashes, and an id never stands for two different alarms.
10. No alarm calls a quarter hour agreed unless it was when that alarm was made.
11. `risks` never exits with 0 while something that it covers is at risk, or the keeper isn't working.
12. A failure stays reported until it's really over, even across a restart or when the state folder is replaced.
13. A call that hangs for one day delays no other day's versions.

## Other rules

### Trades
- A trade has at most 10,000,000 MW. Partners' codes are compared exactly, including their case.
- A trade file that's missing or has one bad line is refused whole, and the last good trades stay in force. After a restart, that holds only for the days that were already netted. Until a later file has settled, the warning gives the last reason.
- An appended trade counts at once, and any other change once the file has been still for a second. If it has kept changing for 10 seconds, it's enough that it lacks the same trades a second later. A keeper that has just started knows of no trades, so it then takes the file as it is.
- A read of the trade file is given up after 25 seconds, with a warning, and tried again. The other duties carry on meanwhile, but during a keeper's first two looks only alarms and asking for the newest versions do.
- Once a day has ended, the trade file no longer changes it, but late messages do.

### Versions
- A day's first version goes at once. A day with nothing to declare gets none, and no version goes just to put a closed amount back.
- The keeper asks for each scheduled day's newest version at a start, when the day comes into view, before each new version, and when the day's file lacks a version that this run has sent. Until the operator has answered, "sending versions" fails for that day, even if it has no trades, and nothing is sent or retried for it.
- An unconfirmed version is retried each second. It expires after two minutes, or at the first cutoff that it races with a change or with a rejected amount that it offers again. If a restart's longer `--cutoff` would close one of those before it expires, it isn't retried, and its replacement waits for it to expire.
- Once a version has expired, the keeper asks whether it arrived. If it didn't, its number is skipped, and a replacement goes at once if a change or a repeat is still due. If it turns up before the next is issued, it counts as delivered after all.
- While the newest version stands rejected, its rejected amounts are offered again in a new version after each `--chase`, until their cutoffs. When a whole version is rejected, that goes only for the amounts that the operator hadn't accepted before.
- One repeat makes up for any time that the keeper was down. An offer after `--chase` isn't a repeat, and nor is a version that a release without `--resend` saved. A version that never arrived is never listed as accepted.

### The operator's messages
- A message that can't be read, has no usable `id`, or is about a version that wasn't delivered, is logged and skipped. The status warns of the last one for 24 hours.
- A rejection's `reason` may be any JSON. Bytes of a message that aren't UTF-8 are read as U+FFFD.
- Rejecting an amount doesn't take back an earlier version's acceptance of the same amount. It stays agreed, and is offered again if the rejection names it.
- A partial rejection may name a partner that its version lists with only zeros. When one is skipped, the warning names the first partner that the version lacks. If an earlier release recorded such a rejection, its version counts as unanswered.
- A mismatch report may name any partner. An entry that names no interval of the day is left out with a warning. The others count, but that report ends no mismatch.
- A mismatch ends when a newer report leaves it out, or when the operator accepts the partner's amount from us. It isn't shown or chased while our trades net to that amount.
- A partner's amount that isn't whole kilowatts, such as 3.3333 or null, differs from any of ours. It's shown and passed on as the operator wrote it.
- A partner is reminded at once, after each `--chase`, and `--lead` before each disputed cutoff. A crash may repeat a reminder.

### What the back office sees
- A quarter hour that was sent in time stays pending past its cutoff, until the answer comes. But an amount that was rejected is shown as rejected until it's accepted, even while it's being offered again. It keeps its reason after it's put back, for as long as it's the traded amount.
- `fix by` goes by the last run's `--cutoff`, even for a quarter hour that an earlier run's longer one closed, and so may lie ahead. For its level, that cutoff counts as past.
- In `risks --json`, a warning's text has no "WARNING: " before it. A day with no schedule has no risks, and a blank `--partner` is a wrong command line.
- A warning of sending or chasing a day stays until that day has been tried with success, or has ended. A panic in that work becomes such a warning, and doesn't stop the keeper.
- An alarm is saved before each try, so none goes while the disk is full. A crash or a failed save just after a 2xx repeats that alarm.
- If a day can't be read, the status warns of "sending alarms", and alarms go on without that day. What was announced for it stands, as it does for a day whose file was removed.
- A run without ALARM_URL doesn't warn of "sending alarms". An alarm that was being retried waits for the next run that has one.

### The state folder and the clock
- If a scheduled day's file is replaced or removed under a running keeper, versions, reminders and alarms go by the trade file's amounts at once. A damaged file is never overwritten, and a state folder that's gone altogether isn't made again. Old days are never deleted.
- A state folder keeps its zone for good, but `--cutoff` may change between runs. Zone rules are built in, so a change in the law needs a new build.
- The keeper ignores a clock that's set back, and warns of it. A restart and `status` carry on from the last time that it saved, until a run has `--trust-clock`. If `--cutoff` was shortened while the clock was ahead, up to 24 hours stay closed, until a run has `--trust-cutoff`. The two flags can be given together, and neither implies the other.
