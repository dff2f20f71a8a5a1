// The operator's reports that a partner declared something other than we did.
import bytes { Bytes }
import json
import ./amounts { Mw }

// What a partner declared. One that isn't an Mw, such as 3.3333, is kept as the operator's JSON.
// Rounding it could make it equal ours, and hide the mismatch.
pub type Figure = exact(Mw) | other(Text)

// All the quarter hours in which one partner declared something other than one of our versions.
// The amounts have our sign, so they'd equal ours if they matched.
pub data Report { version: Int, declared: Map<Moment, Figure> }

pub Report is Bytes {
  version = 2
  fn upgrade(take old: ReportV1) -> Report {
    var declared = Map<Moment, Figure>()
    for start, mw in old.declared { declared[start] = :exact(mw) }
    Report { version: old.version, declared }
  }
}

// An earlier release saved only amounts that are whole kilowatts.
data ReportV1 { version: Int, declared: Map<Moment, Mw> }

pub ReportV1 is Bytes

pub fn Report.is_damaged(self) -> Bool {
  @declared.any((_, figure) => figure is :other(text) and json.RawJson.read_json(text) is none)
}
