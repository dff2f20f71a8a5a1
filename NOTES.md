# Notes

## Open questions
- Should a partial rejection outlast a whole one? Say that the operator rejects A's amount, then the whole version, and then C's amount alone. The ticket says that any other second verdict replaces what came before, so for now the whole rejection wipes out the first message, and the third leaves A accepted. Rule 13 could be read as forbidding that.

## Rules that must always hold
1. The rule on closed quarter hours protects the operator's copy, which a rejected amount never entered. A quarter hour past its cutoff stays closed, even after a restart with another `--cutoff` or a clock that was set back. The exception is a run with `--trust-cutoff`, which forgets what longer cutoffs closed. Whatever its own has closed stays closed.
   - For each partner's closed quarter hour, a new version repeats the last delivered amount, unless that stands rejected. Then it gives the last accepted amount, or 0 if there's none.
   - An amount stands rejected if, among the versions from the one that last changed it, the newest that has a verdict rejects it, whole or by name. With no verdict yet, it's repeated.
   - So a closed quarter hour only ever gets the amount last delivered or the amount last accepted. Once every delivered version has its verdict, it gets the accepted one.
2. Each day has exactly the right number of quarter hours, including days when the clocks change.
3. Acceptance of an old version never marks a newer one accepted.
4. For each quarter hour that's still open, a new version says exactly what our trades net to.
5. A version number never stands for two different schedules, even after a crash.
6. Nothing is shown as agreed unless the operator accepted the amount that we traded, and no partner is known to dispute it.
7. A partial rejection with an entry that fits nothing in its version makes nothing agreed.
8. Whatever stays at risk or missed is announced once the receiver answers, even across crashes, and an id never stands for two different alarms.
9. No alarm calls a quarter hour agreed unless it was when that alarm was made.
10. `risks` never exits with 0 while something that it covers is at risk, or the keeper isn't working.
11. With `--resend`, an unanswered version keeps being repeated for as long as an open quarter hour waits for its answer. One waits if it's "pending: no answer yet", or has a sent amount other than its accepted one.
12. No repeat is made sooner than `--resend` after the version that it repeats, or for the sake of closed quarter hours alone.
13. An amount that a partial rejection names is never made accepted by another partial rejection of that version, unless a verdict on the whole version has replaced the first.
14. A failure stays reported until it's really over, even across a restart or when the state folder is replaced.
15. A call that hangs for one day delays no other day's versions.

## Other rules
The owner has settled these eight:
- The operator takes schedules by the small HTTP protocol in README.md. A real operator needs an adapter that keeps its promises.
- A partner is chased by reminders that the operator passes on. The keeper never adopts a partner's figure: only the trade file changes an amount.
- The defaults are Europe/Berlin and a cutoff 15 minutes before each quarter hour begins. Both are options.
- Rejecting an amount doesn't take back an earlier acceptance of the same amount. It stays agreed, and is offered again if the rejection names it.
- The alarm receiver has 10 seconds to answer, and the next try comes 5 seconds after a failure. So one that hangs is tried every 15 seconds.
- `fix by` goes by the last run's `--cutoff`, even for a quarter hour that an earlier run's longer one closed, and so may lie ahead. For its level, that cutoff counts as past.
- An acceptance reaches only backward: with repeats 2 and 3, accepting 2 gives `1-2 accepted, 3 unanswered`.
- A repeat that's due goes on time even if a change is being gathered, or a closed amount has to be put back. It then has that too, and is an ordinary version.

The rest:
- A quarter hour counts as closed from 30 seconds before its cutoff, which is the time allowed for a call to arrive.
- A day's first version goes at once. A day with nothing to declare gets none.
- An unconfirmed version is retried each second, and expires after two minutes or at the first cutoff that it races, with a change or with a rejected amount that it offers again. The keeper then asks whether it arrived. If it didn't, its number is skipped and a replacement goes at once. If a restart's longer `--cutoff` would close one of those before it expires, it isn't retried, and the replacement waits for it to expire.
- If the operator turns out to have a version that was given up, it counts as delivered after all, unless the next has been issued by then.
- If the operator has a newer version than the state folder knows of, that day is warned of and isn't sent, until the right folder is back or the day has ended.
- The keeper asks for each scheduled day's newest version at a start, when the day comes into view, before each new version, and when the day's file lacks a version that this run has sent. Until the operator has answered, "sending versions" fails for that day, even if it has no trades, and nothing is sent or retried for it.
- A rejected amount is offered again in a new version after each `--chase`, until its cutoff. When a whole version is rejected, that goes only for the amounts that the operator hadn't accepted before.
- No version waits for a verdict, and none goes just to put a closed amount back. Putting one back doesn't shorten `valid_until`.
- A repeat is due `--resend` after the newest delivered version was issued, if no verdict on that has been read. The wait carries on across restarts, and one repeat makes up for any time that the keeper was down.
- A repeat changes nothing, so it races a cutoff only with a rejected amount. One that never arrived is replaced at once if a repeat is still due, and is never listed as accepted.
- A version with no verdict is listed as accepted while a repeat of it stands accepted, or a repeat of that repeat, and so on. A rejection, whole or partial, counts only for the version that it names. An offer after `--chase` isn't a repeat, and nor is any version from before `--resend` existed.
- While the newest version's time of issue lies ahead, as after `--trust-clock`, `--resend` counts from the start of the run.
- A warning of sending or chasing a day stays until that day has been tried with success, or has ended. A panic in that work becomes such a warning, and doesn't stop the keeper.
- A partner is reminded at once, after each `--chase`, and `--lead` before each disputed cutoff. A crash may repeat a reminder.
- A mismatch ends when a newer report leaves it out, or when the operator accepts the partner's amount from us. It isn't shown or chased while our trades net to that amount.
- A partner's amount that isn't whole kilowatts, such as 3.3333 or null, differs from any of ours. It's shown and passed on as the operator wrote it, and only a newer report ends it.
- If an entry of a mismatch report names no interval of the day, it's left out with a warning. The others count, but that report ends no mismatch.
- A rejection's `reason` may be any JSON. Bytes of a message that aren't UTF-8 are read as U+FFFD.
- A partial rejection is skipped whole if an entry names no interval of the day, or a partner that its version didn't list, since nobody can tell what the accepted rest is. The warning names the first such partner. One that's listed with only zeros counts as listed, and a mismatch report may name any partner. If an earlier release recorded such a rejection, its version now counts as unanswered.
- A quarter hour that was sent in time stays pending past its cutoff, until the answer comes. But an amount that was rejected is shown as rejected until it's accepted, even while it's being offered again. It keeps its reason after it's put back, for as long as it's the traded amount.
- A message that can't be read, has no usable `id`, or is about a version that wasn't delivered, is logged and skipped. The status warns of the last one for 24 hours.
- A trade file that's missing or has one bad line is refused whole, and the last good trades stay in force. After a restart, that holds only for the days that were already netted.
- While a trade file that's changing after a failure hasn't settled, the warning gives the last reason.
- An appended trade counts at once, and any other change once the file has been still for a second. If it has kept changing for 10 seconds, it's enough that it lacks the same trades a second later. A keeper that has just started knows of no trades, so it then takes the file as it is.
- A read of the trade file is given up after 25 seconds, with a warning, and tried again. The other duties carry on meanwhile, but during a keeper's first two looks only alarms and asking for the newest versions do.
- A trade has at most 10,000,000 MW. Partners' codes are compared exactly, including their case.
- If a scheduled day's file is replaced or removed under a running keeper, versions, reminders and alarms go by the trade file's amounts at once. A damaged one is never overwritten, and a state folder that's gone altogether isn't made again.
- Once a day has ended, the trade file no longer changes it, but late messages do. Old days are never deleted.
- The keeper ignores a clock that's set back, and warns of it. A restart and `status` carry on from the last time that it saved, until a run has `--trust-clock`. If `--cutoff` was shortened while the clock was ahead, up to 24 hours stay closed, until a run has `--trust-cutoff`. The two flags can be given together, and neither implies the other.
- A state folder keeps its zone for good, but `--cutoff` may change between runs. Zone rules are built in, so a change in the law needs a new build.
- In `risks --json`, a warning's text has no "WARNING: " before it. A day with no schedule has no risks, and a blank `--partner` is a wrong command line.
- An alarm is saved before each try, so none goes while the disk is full. A crash or a failed save just after a 2xx repeats that alarm.
- If a day can't be read, the status warns of "sending alarms", and alarms go on without that day. What was announced for it stands, as it does for a day whose file was removed.
- A run without ALARM_URL doesn't warn of "sending alarms". An alarm that was being retried waits for the next run that has one.
