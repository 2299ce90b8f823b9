// Where a pattern stands with the supervisors.
import icons { Icon }
import locale
import ../../share/direction { isolated }
import ../../share/measures { Deck, Measurements }
import ../../src/sheets { Sheet, Status }
import ./typed { Typed }

// A pattern that fails or is retired isn't called approved, whatever was decided before.
pub view StatusBadge(sheet: Sheet) {
  if sheet.kind.is_retired {
    <span class="badge warning">"Retired"</span>
  } else if not sheet.fit.passes() {
    <span class="badge danger">"Doesn't fit"</span>
  } else if sheet.is_best_overall {
    <span class="badge success"><Icon name={icons.star}/>"Recommended"</span>
  } else if sheet.is_recommended {
    <span class="badge success">"Recommended on this pallet"</span>
  } else {
    match sheet.status {
      :waiting | :reworked(_, _, _) => <span class="badge">"Waiting for approval"</span>
      :approved(_, _) => <span class="badge success">"Approved"</span>
      :lapsed(_, _, _, _) => <span class="badge warning">"Needs approving again"</span>
      :sent_back(_, _, _) => <span class="badge danger">"Sent back"</span>
    }
  }
}

pub view StatusStory(sheet: Sheet) {
  <p class="story">
    match sheet.status {
      :waiting => { "Added by " <Typed text={sheet.author}/> "." }
      :approved(by, at) => {
        "Approved by " <Typed text={by}/> " on {locale.moment_date(at)}"
        if sheet.fit.passes() { "." } else { ", before the tower's limits or the pallet changed." }
      }
      :lapsed(by, _, was, deck) => "{why_lapsed(sheet, by, was, deck)}"
      :sent_back(_, _, _) => <WhySentBack status={sheet.status}/>
      :reworked(_, _, _) => {
        "Added by " <Typed text={sheet.author}/> ". "
        <strong class="warning"><WhySentBack status={sheet.status}/></strong>
      }
    }
  </p>
}

fn why_lapsed(sheet: Sheet, by: Str, carton: Measurements, deck: Deck) -> Text {
  (pallet, who) = (sheet.tower.pallet, isolated(by))
  changes = [
    ("carton", measures.differences(carton, sheet.carton.measurements)),
    (
      "pallet",
      measures.differences(
        Measurements { ..pallet, length: deck.length, width: deck.width },
        pallet,
      ),
    ),
  ]

  changes
    .filter(it => not it.1.is_empty())
    .map(((thing, change)) => "The {thing} has been corrected since {who} approved this: {change}.")
    .join(" ")
}

pub view WhySentBack(status: Status) {
  if status is :sent_back(by, at, reason) | :reworked(by, at, reason) {
    "Sent back by " <Typed text={by}/> " on {locale.moment_date(at)}"
    if status is :reworked(_, _, _) { ", and edited since" }
    ": “" <Typed text={reason}/> "”"
  }
}
