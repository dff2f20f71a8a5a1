# Quarter Hour Schedule Keeper

Keeps a grid operator's copy of a trader's power schedule current. `keeper run` watches a trade file, submits numbered versions ahead of a rolling cutoff, follows the operator's answers and chases partners who declared something different, all at once. `keeper status` shows the back office where each quarter hour stands.

## Try it
`stet build` writes the program to tmp/main. This runs it for 20 seconds against a stand-in operator:

    python3 demo/grid_operator.py 8471 20 &
    python3 demo/sample_trades.py > tmp/trades.csv
    OPERATOR_URL=http://127.0.0.1:8471 timeout 20 tmp/main run --trades tmp/trades.csv --state tmp/state &
    sleep 9
    tmp/main status --state tmp/state

It prints something like this. The totals count each partner's quarter hours.

    2027-01-09 has 96 quarter hours: 16 agreed, 0 pending, 5 to fix, 0 too late
    versions: 1 partly rejected
    partner  from       to         traded  sent  accepted  status
    ALPHA    09:00 CET  11:00 CET      25    25        25  agreed
    ALPHA    11:00 CET  13:00 CET    17.5  17.5      17.5  agreed
    BETA     09:00 CET  10:00 CET     -10   -10       -10  to fix: the partner has 0
    GAMMA    18:00 CET  18:15 CET     900   900         0  to fix: rejected (over 500 MW)

`status` shows today and later days, or the one given with `--day`. It begins with a warning if the keeper has stopped, or something is failing. `run` logs to standard error, and can be stopped or killed at any time. Both exit with 2 for a wrong command line, and with 1 if they can't do their work.

| Option of `run` | Default | |
|-|-|-|
| `--zone` | Europe/Berlin | The market's time zone |
| `--cutoff` | 15m | How long before its start a quarter hour closes |
| `--lead` | 5m | How long before a cutoff to stop gathering changes |
| `--gather` | 15m | The longest that a change waits for others |
| `--chase` | 10m | How often to follow up a mismatch or a rejection |
| `--days-ahead` | 1 | How many days to schedule after the current one |

## The trade file
It's a CSV of all current trades, including today's finished ones. To cancel a trade, remove its line.

    id,partner,side,start,end,mw
    T1,ALPHA,buy,2027-01-09T09:00:00+01:00,2027-01-09T13:00:00+01:00,25

Ids are unique, `side` is `buy` or `sell`, times have an offset and fall on quarter hours, and `mw` has at most three decimals. The file ends with a line break. Append to it or replace it by a rename: a rewrite that stalls between lines for over a second looks like canceled trades.

## The operator
Calls go to OPERATOR_URL, with OPERATOR_TOKEN as a bearer token if it's set. Intervals count from 1. Amounts, even a partner's, are in MW and positive where we receive.

| Call | |
|-|-|
| `PUT /schedules/DAY/N` | Sends `{day, version, start, valid_until, series: [{partner, mw: […]}]}`, with the whole day. A 2xx means received, not accepted. It may be repeated |
| `GET /schedules/DAY` | Returns `{version}`: the newest that was received, or 0 |
| `GET /messages?after=ID` | Returns `{messages: [{id, day, version, type, …}]}`, with ids that rise from 1 |
| `POST /reminders/DAY` | Sends `{partner, disputes: [{interval, ours, theirs, fix_by}]}`, to pass on to the partner |

| A message's `type` | Its other fields |
|-|-|
| `accepted` | |
| `rejected` | `reason` |
| `partly_rejected` | `rejections: [{partner, interval, reason}]`. The rest is accepted |
| `mismatch` | `partner` and `declared: [{interval, mw}]`, which lists all of that partner's differences. An empty list clears them |

The keeper relies on the machine's clock, and on a call arriving within 30 seconds or never. An operator that refuses a version from its `valid_until` on is safe from later calls too.

## What's proved
- A new version leaves each quarter hour past its cutoff as the last delivered version had it, and has the traded amount for each that has over 30 seconds left. Delivered versions are never rewritten.
- A version expires by the cutoff of anything that it alters. It's sent only after it has been saved, and only if it had over 30 seconds left at the last look at the clock.
- A day's version numbers only go up.
- The document leaves out no partner that has an amount, and has exactly one amount for each quarter hour between the day's start and end. Finding that start and end, on days when the clocks change too, is only tested.
- Each quarter hour nets to what was bought less what was sold.
- Recording a verdict changes no other version's, and a version counts as accepted only on its own verdict.
- A quarter hour is agreed only if the last amount that the operator accepted is the traded one, and never while the partner's report has an amount that we neither trade nor have sent. That it does become agreed is only tested.
- Unless a version is still outgoing, a new one is due once a change is within `--lead` of its cutoff and can still be sent. Nothing with over 30 seconds left is called too late.

## What's only tested
Reading the trade file and the messages, the JSON, the status text, reminders, when a mismatch ends, deciding whether an unconfirmed version arrived, and how the tasks fit together. The whole program runs against a fake operator that checks each version, through lost and late calls, kills, power cuts, full disks and clock jumps.

test/run.sh runs the built program with 100,000 trades. By hand, a million trades with 200 partners over 32 days were sent within 5 seconds, in 400 MB.

That no version is issued while another is outgoing is checked at run time.
