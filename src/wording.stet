// The words for a quarter hour's standing, which the status, the risks and the alarms share.
import ./amounts { Mw }
import ./reports { Figure }
import ./standings { Standing }

pub fn describe_standing(standing: Standing) -> Text {
  var details: List<Text> = match standing.state {
    :agreed | :mismatch => []
    :unsent => ["not sent"]
    :unanswered => ["no answer yet"]
    :rejected(reason) => ["rejected ({reason})"]
  }

  if standing.declared is some(theirs) { details.push("the partner has {describe_figure(theirs)}") }
  title = standing.group().title
  if details.is_empty() { title } else { "{title}: {details.join(", ")}" }
}

fn describe_figure(figure: Figure) -> Text {
  match figure {
    :exact(mw) => describe_mw(mw)
    :other(written) => written
  }
}

pub fn describe_mw(mw: Mw) -> Text { mw.text().without_trailing_zeros() }
