// A version as the operator gets it, with every quarter hour of the day for every partner.
import json { Json }
import time
import ./amounts { Amounts, Mw, Partner, Slot, amount_in }
import ./calendar { Day }
import ./versions { History }

pub data Series { partner: Partner, mw: List<Mw> }

pub data Document {
  day: time.Date,
  version: Int,
  start: Moment,
  valid_until: Moment,
  series: List<Series>,
}

pub Document is Json

pub fn outgoing_document(day: Day, history: History) -> Document? {
  claim result?.version == history.outgoing?.number
  claim result?.valid_until == history.outgoing?.valid_until
  claim if result is some(document) { document.day == day.date and document.start == day.start }

  // Each series has one amount for each of the day's quarter hours, and it's that version's.
  claim if result is some(document) {
    every series in document.series { says_newest(series, day, history) }
  }

  // No partner is left out, which would alter its quarter hours too.
  claim if result is some(document) {
    every slot: Slot {
      history.newest_amount(slot) == 0
        or document.series.any(series => series.partner == slot.partner)
    }
  }

  version = try history.outgoing
  totals = history.newest_amounts()
  Document {
    day: day.date,
    version: version.number,
    start: day.start,
    valid_until: version.valid_until,
    series: partners_in(totals).map(partner => series_of(partner, day, totals)),
  }
}

fn partners_in(totals: Amounts) -> List<Partner> {
  claim every slot, _ in totals { result.has(slot.partner) }

  var partners = Set<Partner>()
  for slot, _ in totals { partners.add(slot.partner) }
  partners.keys()
}

fn series_of(partner: Partner, day: Day, totals: Amounts) -> Series {
  claim result.partner == partner and result.mw.size == day.quarter_count()
  claim every index, mw in result.mw {
    mw == amount_in(totals, Slot { partner, start: day.start + 15m * index })
  }

  Series { partner, mw: day.quarters().map(start => amount_in(totals, Slot { partner, start })) }
}

pub spec fn says_newest(series: Series, day: Day, history: History) -> Bool {
  series.mw.size == day.quarter_count() and every index, mw in series.mw {
    mw == history.newest_amount(Slot { partner: series.partner, start: day.start + 15m * index })
  }
}
