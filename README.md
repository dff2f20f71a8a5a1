# Quarter Hour Schedule Keeper

An energy trader has to tell the grid operator how much power it will exchange with each of its partners, in every quarter hour of the day. This program, the keeper, does that as the trades change. It watches a file of trades, sends the operator each day's schedule in time, follows the operator's answers, and reminds partners who declared something different. It also tells the trader's back office what is agreed, what needs fixing and what is too late.

These words are used throughout.
- A day's **schedule** has an amount in MW for each partner and quarter hour, which is what we bought less what we sold.
- A **version** is a numbered copy of a whole day's schedule, as it's sent to the operator. Changes are gathered for a while, and then go as the next version.
- A quarter hour's **cutoff** is the last moment at which the operator takes a change to it, by default 15 minutes before it starts. The keeper allows a call 30 seconds to arrive, so it counts a quarter hour as **open** until 30 seconds before that, and as **closed** afterward.
- A **verdict** is the operator's answer to a version, which may come much later. It accepts the version, rejects it whole, or rejects some amounts and accepts the rest.
- A **mismatch** is the operator's report that a partner declared another amount than we did.
- The **state folder** is where the keeper saves all that it has sent and heard.
- A **duty** is one of the things that the keeper does at once, such as "reading trades" or "sending versions". One that fails is tried again, and the status has a warning meanwhile.

## Try it
`stet build` writes the program to tmp/main. It has three commands: `run` does the work until it's stopped, `status` shows where each quarter hour stands, and `risks` lists just those that need attention. Its messages call it `keeper`.

From the project's top, these lines run it for 12 seconds against a stand-in operator. They make a new state folder each time, since the stand-in remembers nothing.

    stet build
    state=$(mktemp -d tmp/state.XXXXXX)
    python3 demo/sample_trades.py > tmp/trades.csv
    python3 demo/grid_operator.py 8471 12 &
    OPERATOR_URL=http://127.0.0.1:8471 timeout 12 tmp/main run --trades tmp/trades.csv --state "$state" 2> tmp/log &
    sleep 9
    tmp/main status --state "$state"
    wait

The status looks like this, with tomorrow's date. The stand-in rejects amounts over 500 MW, and has BETA declare nothing until it's reminded. The totals count each partner's quarter hours.

    2027-01-09 has 96 quarter hours: 16 agreed, 0 pending, 5 to fix, 0 too late
    versions: 1 partly rejected
    partner  from       to         traded  sent  accepted  status
    ALPHA    09:00 CET  11:00 CET      25    25        25  agreed
    ALPHA    11:00 CET  13:00 CET    17.5  17.5      17.5  agreed
    BETA     09:00 CET  10:00 CET     -10   -10       -10  to fix: the partner has 0
    GAMMA    18:00 CET  18:15 CET     900   900         0  to fix: rejected (over 500 MW)

A quarter hour is **agreed** once the operator has accepted the traded amount and no partner disputes it. It's **pending** while it waits to be sent or answered, and **to fix** if it's rejected or disputed while it's open. If it closes unsent, rejected or disputed, it's **too late**.

`status` shows today and later days, or the one given with `--day`. It begins with a warning if the keeper has stopped or has saved nothing for 30 seconds, or if a duty is failing. All three commands exit with 2 for a wrong command line, and with 1 if they can't do their work.

## Running it for real
Set OPERATOR_URL to the operator's address, and keep one state folder for good:

    OPERATOR_URL=https://operator.example tmp/main run --trades trades.csv --state state

It logs to standard error, and can be stopped or killed at any time. The next run carries on from the state folder. The next two sections describe the trade file and the operator's calls.

| Option of `run` | Default | What it does |
|-|-|-|
| `--zone` | Europe/Berlin | This is the market's time zone. |
| `--cutoff` | 15m | A quarter hour closes this long before its start. |
| `--lead` | 5m | The gathering of changes stops this long before their cutoff. |
| `--gather` | 15m | A change waits at most this long for others. |
| `--chase` | 10m | A mismatch or a rejection is followed up this often. |
| `--resend` | off | A version that goes unanswered this long is sent again. It may be from 10s to 24h. |
| `--warn` | 1h | What's to fix is at risk from this long before its cutoff. It may be from 1m to 48h. |
| `--warn-pending` | 3m | This does the same for what's pending. |
| `--days-ahead` | 1 | This many days are scheduled after the current one, up to 31. |
| `--trust-clock` | off | The keeper goes by the machine's clock, even if that's behind the last run's. Use it once, after correcting a clock that was ahead. |
| `--trust-cutoff` | off | The keeper goes by this run's `--cutoff` alone, and reopens what longer ones closed. Use it once, after a mistake such as 15h for 15m. `status` and later runs then see those quarter hours as open too. |

## The trade file
The trade file is a CSV of all current trades, including today's finished ones. To cancel a trade, remove its line.

    id,partner,side,start,end,mw
    T1,ALPHA,buy,2027-01-09T09:00:00+01:00,2027-01-09T13:00:00+01:00,25

Ids are unique, `side` is `buy` or `sell`, times have an offset and fall on quarter hours, and `mw` has at most three decimals. The file ends with a line break. Append to it or replace it by a rename: a rewrite that stalls between lines for over a second, or takes over ten in all, can look like canceled trades.

Once reading it has failed, `status` warns of "reading trades" until a file has been taken, even across restarts.

## The operator
The keeper speaks this small HTTP protocol, so a real operator needs an adapter that keeps its promises. Calls go to OPERATOR_URL, with OPERATOR_TOKEN as a bearer token if it's set. An interval is a quarter hour's number in its day, counting from 1. Amounts, even a partner's, are in MW and positive where we receive. Each day is sent and chased by itself, so a call that hangs for one holds up no other.

| Call | What it does |
|-|-|
| `PUT /schedules/DAY/N` | It sends `{day, version, start, valid_until, series: [{partner, mw: […]}]}`, with the whole day. A 2xx means that the version is **delivered**, and not that it's accepted. The same call may come again. |
| `GET /schedules/DAY` | It returns `{version}`, which is the newest that was received, or 0. |
| `GET /messages?after=ID` | It returns `{messages: [{id, day, version, type, …}]}`, with ids that rise from 1. |
| `POST /reminders/DAY` | It sends `{partner, disputes: [{interval, ours, theirs, fix_by}]}`, to pass on to the partner. |

| A message's `type` | Its other fields |
|-|-|
| `accepted` | |
| `rejected` | `reason` |
| `partly_rejected` | `rejections: [{partner, interval, reason}]`. The rest is accepted. If an entry names a partner or an interval that the version lacks, the whole message is skipped with a warning. |
| `mismatch` | `partner` and `declared: [{interval, mw}]`, which lists all of that partner's differences. An empty list clears them. |

A partial rejection that follows another of the same version adds to it, and an amount that's named twice has the later reason. Any other second verdict on a version replaces what came before.

A later version repeats a closed quarter hour's last amount. If that stands rejected, the version **puts back** the last accepted one instead, or 0. So an operator has to allow that one change after a cutoff.

No version waits for a verdict, and a retry says just what the first try did. So a late verdict can still change the operator's copy after a cutoff:
- An amount that's unanswered at its cutoff enters the copy if it's accepted later. If its own version is rejected, it can still enter through a later one that had already repeated it.
- A version that puts an amount back may be issued just before an earlier one is accepted with another amount. If it's accepted too, the copy takes that other amount and then goes back.

The keeper relies on the machine's clock, and on a call arriving within 30 seconds or never. An operator that refuses a version from its `valid_until` on is safe from later calls too. The state files have no checksum, so the keeper also relies on its disk not altering them.

## Repeats
A **repeat** is an unanswered version that's sent again under the next number. With `--resend`, a day's newest delivered version is repeated within 5 seconds if it has no verdict that long after it was issued. That goes on, across restarts too, while an open quarter hour waits for the answer: it's "pending: no answer yet", or has a sent amount other than its accepted one.

Accepting a repeat does for the versions that it repeats, so `status` lists those that have no verdict as accepted too. Accepting an earlier one makes the quarter hours agreed, but its later repeats stay unanswered. A rejection counts only for the version that it names.

If a change is being gathered when a repeat is due, or a closed amount has to be put back, the version that goes has that too. It then isn't a repeat. If the newest version is dated ahead, as after `--trust-clock`, the wait counts from the start of the run.

## The state folder
Within 10 seconds of a start, the keeper asks the operator for the newest version of each day that it schedules. If the folder lacks that, as a new one or a backup may, `status` warns that "the operator has a version 2, which isn't in this state folder", and `risks` exits with 4. That day isn't sent, and what `status` shows of it can't be trusted, until the right folder is back or the day has ended. Other days are still sent.

The right folder's contents can be copied back while the keeper runs. A day whose file is replaced or removed has the trade file's amounts again within 10 seconds. To swap the folder itself, as by a rename, stop the keeper first, since its lock stays with the old one.

## Risks
A partner's quarter hour may have a **level**, which says how urgently it needs the back office, and follows from what `status` shows. Lists go by level, then by cutoff, then by partner.

| Level | When a quarter hour has it |
|-|-|
| at risk | It's to fix, and its cutoff is at most `--warn` away. Or it's pending, and its cutoff is at most `--warn-pending` away, or past. |
| missed | It's too late. |
| agreed | It's agreed, or isn't listed. |

Its energy, in exact MWh, is a quarter of the larger gap: traded against accepted, or traded against the partner's amount. A partner's amount that isn't whole kilowatts counts as 0.

`tmp/main risks --state FOLDER` covers the same days as `status`, changes nothing, and goes by the last run's options. After the warnings of `status`, it prints a table like this.

    at risk: 1 (225 MWh); missed: 1 (225 MWh)
    level    fix by     partner  day         from       to         MWh  status
    at risk  10:00 CET  GAMMA    2027-01-09  10:15 CET  10:30 CET  225  to fix: rejected (over 500 MW)
    missed   09:45 CET  GAMMA    2027-01-09  10:00 CET  10:15 CET  225  too late: rejected (over 500 MW)

Neighbors that `status` joins share a row if their level is the same, with the first's cutoff and their summed energy.

| Option of `risks` | What it does |
|-|-|
| `--day DATE` | It covers just that day. |
| `--partner CODE` | It lists just that partner, and still prints every warning. |
| `--within SPAN` | It uses this span in place of `--warn`. |
| `--json` | It prints `{warnings, items}`, with an item `{day, partner, interval, level, fix_by, mwh, status}` for each quarter hour. |

It exits with 4 if the keeper isn't running, has saved nothing for 30 seconds, or has a failing duty. Otherwise it exits with 3 if anything listed is at risk, and else with 0.

## Alarms
Alarms tell the back office of risks without their looking. If ALARM_URL is set, `run` posts `{id, failing, items}` there as JSON. ALARM_TOKEN is its bearer token if it's set, and then the URL has to be https or on the same machine. The stand-in operator takes alarms at /alarms.
- `items` has each quarter hour, from yesterday on, whose level differs from the last one announced for it, which is at first agreed. One with no level is left out, so its last level stands until it's really agreed.
- `failing` has the sorted names of the duties that `status` warns of, such as "reading trades", other than sending alarms.
- An alarm goes within 10 seconds of a change to either. It has at most 1,000 items, and the rest follow at once.
- Ids rise from 1. An alarm that gets no 2xx within 10 seconds is retried unchanged 5 seconds later, even after a restart, and the next waits for it. Meanwhile `status` warns of "sending alarms". A receiver should drop an id that it has already had.

A keeper that has stopped or can't save sends no alarm, so have something run `risks` too. The ids and what was announced are kept in the state folder's alarms/.

## What's proved
`stet prove` proves the rules in the tables below for every input. Each proof is about one step of the keeper, from the state as it was loaded and the time as it was read. So each rule also relies on these things, which are only tested:
- Each step loads what the last one saved, even after a crash, and it runs in time.
- A day's saved trades match the trade file, even after its file is replaced. "Traded" below means the amounts in the day that the step went by.
- The state folder has all the operator's versions, or is warned of.
- The keeper issues a version only when one is due. The rules on what a new version says are proved for one that's due.
- The operator's messages are read rightly, and a mismatch report or the entries of a partial rejection are saved as they came. The rules go by what was saved.
- The text and the JSON that are printed or sent say what was worked out.

The known limits below include cases in which the saved trades are stale, and versions, messages or warnings are late.

| Versions | What the proof leaves out |
|-|-|
| A quarter hour nets to what was bought less what was sold, and a new version has that amount for each open one. | |
| A new version gives a closed quarter hour its last delivered amount. If that stands rejected, it gives the last accepted one. | It goes by the verdicts that had been read by then. |
| Once every delivered version has its own verdict, a new one gives each closed quarter hour its accepted amount. It isn't sent or valid past the cutoff of any other amount that it has. | One version that's never answered ends this guarantee for its day, even if `status` lists it as accepted through a repeat. |
| Apart from amounts that it puts back, a version changes only quarter hours that have over 30 seconds left when it's sent, and it expires by their cutoffs. A closed one never shortens its life, and it isn't given up before it has expired. | Deciding whether it arrived is only tested. If it was given up, and turns up after the next was issued, the next isn't built on it. |
| A version is due once an open change is within `--lead` of its cutoff. None is due for closed quarter hours alone. | None is due while another is being sent. |
| A version is due once the newest has had no verdict for `--resend`, while an open quarter hour waits. Sooner, or without `--resend`, only a change to an open quarter hour makes one due after an unanswered version. | Again, none is due while another is being sent. If the newest is dated ahead, as after `--trust-clock`, the wait counts from the start of the run. |
| A repeat has just its original's amounts. It's never early, and is made only while an open quarter hour waits. | That the keeper marks it as a repeat is only tested. |
| A day's version numbers only go up. No version is rewritten, and none is sent before it's saved. | |
| A version leaves out no partner that has an amount, and has exactly one amount for each quarter hour between the day's start and end. | Finding that start and end, on days when the clocks change too, is only tested. |

| Restarts and the clock | What the proof leaves out |
|-|-|
| Changing `--cutoff` at a restart reopens no quarter hour of the next 24 hours. With `--trust-cutoff`, only the new cutoff counts. The keeper runs by the cutoff that it saved. | That a restart closes nothing that both cutoffs leave open is proved of the rule, but only tested of the whole keeper. That `status` goes by the saved cutoff is only tested. |
| A running keeper's time never runs backward, and is never behind the machine's. Without `--trust-clock`, a restart sets it no earlier than the last run's saved time. | That the time is saved every 5 seconds is only tested. With a clock that's behind, the keeper can't know what closed while it was down. |

| The operator's answers | What the proof leaves out |
|-|-|
| An acceptance or a whole rejection of a delivered version is always recorded as such, and changes no other version's verdict. | |
| A version counts as accepted only by its own verdict, or if it has none, by that of a later repeat. | |
| A partial rejection of a delivered version counts if each entry names an interval of the day, and a partner that this version or an earlier delivered one had. Otherwise it changes nothing. | That those are just the partners that the operator was sent is only tested. |
| After a partial rejection, the version's rejected amounts are just those that it names, and those of the partial rejections that it follows. One that's named twice has the later reason. | An acceptance or a whole rejection in between ends the earlier ones. |
| Interval N in a rejection, a mismatch or a reminder is the day's Nth quarter hour, however long the day is. A reminder has that quarter hour's amounts and cutoff. | When a reminder goes, and that it lists every open mismatch, are only tested. |

| What the back office sees | What the proof leaves out |
|-|-|
| A quarter hour is agreed only if the last accepted amount is the traded one, and no missing verdict could change that. So an accepted 5, an unanswered 7 and an unanswered 5 leave it pending. | "Agreed" can still be undone by a second verdict on a version, or by a version that was given up and turns up. |
| It isn't agreed while the partner's report differs from the traded amount, unless the operator has accepted the partner's amount in the reported version or a later one. | A report about an older version than the saved report's is dropped, even if it came later. |
| It does become agreed once the traded amount is the last sent and the last accepted, with no such doubt or dispute. One that `status` leaves out is agreed. | |
| Nothing open is called too late, and nothing past its cutoff is called to fix. A change that missed its cutoff is called too late, unless the operator holds that amount anyway. | That a rejection or a mismatch is called to fix or too late, and not just pending, is only tested. So is keeping a rejection's reason. |
| A quarter hour's level follows from its status by the table under Risks, and its energy is the larger gap. | The totals, and writing the energy as MWh, are only tested. |
| If `risks` can read the state, it exits with 4 just when the keeper isn't running, has saved nothing for 30 seconds, or has reported a failing duty. | That a failing duty gets reported, and stays so until it's over, is only tested. |
| `risks` never exits with 0 while anything is at risk for the chosen partners, in a day that it read. | Choosing the days, and that it exits with 3 only for something at risk, are only tested. |
| The changes that are found in a day are just the quarter hours whose level differs from the announced one. Any such change, or a change to the reported failing duties, makes an alarm. A change is to agreed only if the operator holds the traded amount, no missing verdict could change that, and no partner disputes it. | Choosing the days, putting the changes into alarms of at most 1,000 items, and recording what was announced, are only tested. |
| An alarm gets the next id, is never rewritten, and isn't sent before it's saved. It doesn't count as announced or done until the receiver has answered with a 2xx. | A new state folder starts again from id 1. |

That no version is issued while another is being sent is checked at run time, and the same goes for alarms.

## What's only tested
Besides what's named above, only tests cover the trade file's format, when a changing file counts, the warnings, what's done with a message that can't be read, how long changes are gathered, and offering a rejected amount again. `stet test --thorough --scripts` runs them all.

The whole program runs against a fake operator that checks each version, and a fake receiver that checks each alarm. It does so with each option, on days of 92 and 100 quarter hours, and through lost and late calls, kills, power cuts, full disks, a hung share, calls that hang for some days, state folders that are swapped, and clock jumps. Its versions, status and levels are also compared with a plain model, with and without `--resend`, on generated trades, answers and restarts with other cutoffs, `--trust-cutoff` or a clock that's set back.

test/run.sh runs the built program with 100,000 trades, and alarms for 12,800 quarter hours. test/resend.sh has it repeat a version of that size. By hand, a million trades with 200 partners over 32 days were sent within 10 seconds, in 550 MB, with each trade lasting a whole day. With 200 partners, 44,600 items went out as 45 alarms in 3 seconds. Each alarm is made afresh, so with 60 full rejected versions of a day they went at about two a second.

Repeats are kept like other versions, so a long silence slows whatever looks at that day. With 200 partners and 8,640 repeats, which is 24 hours of `--resend 10s`, a repeat went at most 2 seconds late, and `status` and `risks` took a second. Each alarm took up to a second too, with `--warn 48h`. Those times grow with the count of repeats.

## Known limits
In these cases `risks` can exit with 0 over a wrong amount.
- An operator that has lost our versions isn't noticed, as after a move from a test system to the real one. What was agreed stays agreed and isn't sent again, and the new operator's messages go unread until their ids pass the old one's.
- A rewrite of the trade file in place that keeps its size and time is missed, as by `cp -p` from a file with the same time. The old amount stays agreed.
- A mismatch report about an older version than the partner's last report is dropped with no warning, even if it came later and the versions say the same. The amount stays agreed, and nobody is reminded.
- A mismatch doesn't come back when the trade does. If we change to the partner's amount and then back, and both are accepted, ours is agreed until the operator reports it again.
- Trades that come while the keeper is down over midnight never reach the day that ended. Its old amounts stay agreed, nothing is shown as missed, and no alarm goes.
- A trade file that loses a trade every second is never taken, even if each copy is whole. For the first 30 seconds the old amounts stay agreed, with no warning.
- A trade file that hangs at a start is warned of only after 25 seconds. Until then the last run's amounts stay agreed.
- A restart on a trade file that's appended to twice a second goes by the old trades for 11 seconds, with no warning.

In these cases an amount can miss its cutoff.
- A large round of reminders holds up versions, with no warning. With 200 partners over 31 days, a change waited for 14 seconds or more, and one missed its cutoff.
- A burst of messages is read slowly, and verdicts wait behind it with no warning. For a day of 60 full versions with 200 partners, 201 messages took over two minutes, and a new state folder takes longer still to skip years of old messages.
- A version isn't retried in the last 30 seconds before it expires, and nothing replaces it then. A quarter hour that closes in that time is too late, even if the operator was back.
- After `--trust-clock`, an undelivered version from while the clock was ahead blocks its day until it arrives or expires, which can take hours. The status does warn.
- A rejected amount is never offered again if its version went within `--chase` of the cutoff. Reminders have a last call at `--lead`, but offers don't.
- Without `--resend`, one unanswered version ends the offers of a rejected amount.
- The keeper can undo a late acceptance. If an amount is rejected, is offered again and closes unanswered, the next version puts it back, even if the operator then accepts the offer.
- A version that was given up, and turns up after its replacement was issued, is undone by that replacement even past its cutoff. The status says that it never arrived, and warns only of an ignored message.
- A log that nobody reads, such as a full pipe, stops all versions and alarms. The status warns after 30 seconds.

There are four more.
- One bad message can hold up every day's verdicts, with a warning: one about a day whose file is damaged, or one with `NaN` or a raw tab in a string. A damaged day also makes `status` and `risks` list no day at all, unless `--day` names another.
- Copying a state folder back can repeat alarm ids, and a new folder starts them again at 1. A receiver that drops the ids that it has had would drop those alarms.
- A long reason for a rejection is copied into every row and item, so one of 206 KB made an alarm of 43 MB. A receiver that refuses that size holds up all later alarms.
- The built-in zone rules differ from Python's for Havana and Casablanca in 2027. Nobody has checked which is the law.

## Where the code is
- src/main.stet has the commands, and src/keeper.stet says what happens at a start.
- The duties are in trade_reader.stet, sender.stet, listener.stet, chaser.stet and announcer.stet. They reach a day only through book.stet, which puts the trades into it.
- A day's records are in schedules.stet and versions.stet. issuing.stet says when a version is due, standings.stet where a quarter hour stands, fates.stet what became of a version, and levels.stet what's at risk.
- Tests of one module are beside it. Those of the whole program are in src/scenes/, by topic, with their shared helpers in stage.tests.

NOTES.md has the rules that must always hold, and the finer ones that aren't given here.
