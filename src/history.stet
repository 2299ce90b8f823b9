// Who did what to the book, and when.
import server/backend { Tx, User }
import ../share/direction { isolated }
import ../share/measures { Measurements, kg, mm }
import ../share/stacking { Tower, TowerLimits }
import ./account
import ./records { CartonDetails, Entry, Event, KindDetails }
import ./state { State }

// An entry about the limits or a kind of pallet has "" for its carton's id. One about a pattern
// needs the id of the pattern's kind.
pub fn record(edit db: State, edit tx: Tx, carton_id: Str, event: Event, kind_id: Int? = none) {
  carton_name = db.cartons.get(carton_id)?.details.name else ""
  kind_name: Text? = if kind_id is some(id) { db.kinds.get(id)?.details.name } else { none }
  entry = Entry { by: tx.user_id, at: tx.now, carton_name, kind_name, event }
  db.history.insert((Text(carton_id), tx.new_id()), entry)
}

// `carton_id` is none unless the entry is about a carton that's still in the book.
pub data Line { key id: Text, at: Moment, text: Text, carton_id: Text? }

// `next` is what to pass as `before` for the following page, if there is one.
pub data Page { lines: List<Line>, next: Text? }

pub type PageSize = Int where 1 <= it <= 50

// Gives the newest first, either for one carton or for the whole book.
export query page(_user: User, db: State, carton_id: Text?, before: Text?, size: PageSize) -> Page {
  cursor = before else ""
  found = match carton_id {
    some(id) =>
      db.history.all().under(id).reversed().page(cursor, size, (key, entry) => line(db, key, entry))
    none => db.history
      .all_by(it => it.order)
      .reversed()
      .page(cursor, size, (key, entry) => line(db, key, entry))
  }

  Page { lines: found.items, next: found.next }
}

fn line(db: State, key: (Text, Text), entry: Entry) -> Line {
  (carton_id, id) = key
  Line {
    id,
    at: entry.at,
    text: "{isolated(account.name_of(db, entry.by))} {deed(entry)}",
    carton_id: if db.cartons.has(carton_id) { some(carton_id) } else { none },
  }
}

fn deed(entry: Entry) -> Text {
  carton = isolated(entry.carton_name)
  load = if entry.kind_name is some(kind) { "{carton} on {isolated(kind)}" } else { copy carton }
  match entry.event {
    :limits_set(was, now) => older_limits_deed(was, now)
    :limits_changed(_, now) => limits_deed(now)
    :carton_recorded(it) => "recorded {carton}: {size_and_weight(it)}"
    :carton_corrected(was, now) => "corrected {carton}: {corrections(was, now)}"
    :carton_deleted => "deleted {carton}, with its patterns"
    :pattern_added(name) => "added {isolated(name)}, for {load}"
    :pattern_edited(name) => "edited {isolated(name)}, for {load}"
    :pattern_deleted(name) => "deleted {isolated(name)}, for {load}"
    :pattern_approved(name) => "approved {isolated(name)}, for {load}"
    :pattern_sent_back(name, reason) =>
      "sent back {isolated(name)}, for {load}: “{isolated(reason)}”"
    :kind_added(it) => "added the pallet {isolated(it.name)}: {size_and_weight(it.measurements)}"
    :kind_corrected(was, now) =>
      "corrected the pallet {isolated(now.name)}: {kind_corrections(was, now)}"
    :kind_retired(name) => "retired the pallet {isolated(name)}"
    :kind_brought_back(name) => "brought back the pallet {isolated(name)}"
  }
}

fn size_and_weight(it: Measurements) -> Text { "{it.size_text()}, {kg(it.grams())}" }

fn corrections(was: CartonDetails, now: CartonDetails) -> Text {
  var parts = List<Text>()
  if was.code != now.code { parts.push(renaming("code", was.code, now.code)) }
  if was.name != now.name { parts.push(renaming("name", was.name, now.name)) }
  if was.measurements != now.measurements {
    parts.push(measures.differences(was.measurements, now.measurements))
  }

  parts.join(", ")
}

fn kind_corrections(was: KindDetails, now: KindDetails) -> Text {
  var parts = List<Text>()
  if was.name != now.name { parts.push(renaming("name", was.name, now.name)) }
  if was.measurements != now.measurements {
    parts.push(measures.differences(was.measurements, now.measurements))
  }

  parts.join(", ")
}

fn renaming(field: Str, was: Str, now: Str) -> Text { "{field} {isolated(was)} → {isolated(now)}" }

fn limits_deed(now: TowerLimits) -> Text {
  "set the tower's limits to {mm(now.max_height)} and {kg(now.max_weight.units)}"
}

fn older_limits_deed(was: Tower?, now: Tower) -> Text {
  limits = limits_deed(now.limits())
  if was?.pallet == now.pallet { return limits }
  "{limits}, on a pallet of {now.pallet.size_text()} and {kg(now.pallet.grams())}"
}
