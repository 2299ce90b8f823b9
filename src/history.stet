// Who did what to the book, and when.
import server/backend { Tx, User }
import ../share/direction { isolated }
import ../share/measures { Measurements, kg, mm }
import ../share/stacking { Tower, TowerLimits }
import ./account
import ./records { Entry, Event, Pattern }
import ./state { State }

// What can happen to a pattern.
pub type PatternChange = added | edited | deleted | approved | sent_back(reason: Text)

// `pattern` has the details that it's left with, or those that it had if it's deleted.
pub fn record_pattern(edit db: State, edit tx: Tx, pattern: Pattern, change: PatternChange) {
  name = pattern.details.name
  event: Event = match change {
    :added => :pattern_added(name)
    :edited => :pattern_edited(name)
    :deleted => :pattern_deleted(name)
    :approved => :pattern_approved(name)
    :sent_back(reason) => :pattern_sent_back(name, reason)
  }

  record(edit db, edit tx, pattern.carton_id, event, pattern.details.kind_id)
}

// The carton has to be in the book, since its name is recorded.
pub fn record_carton(edit db: State, edit tx: Tx, id: Str, event: Event) {
  record(edit db, edit tx, id, event, none)
}

// These entries are about no carton, and are saved with "" in place of one's id.
pub fn record_kind_or_limits(edit db: State, edit tx: Tx, event: Event) {
  record(edit db, edit tx, "", event, none)
}

// Every entry is written here, so this is what the claim in main.stet watches.
fn record(edit db: State, edit tx: Tx, carton_id: Str, event: Event, kind_id: Int?) {
  carton_name = db.cartons.get(carton_id)?.details.name else ""
  kind_name: Text? = if kind_id is some(id) { db.kinds.get(id)?.details.name } else { none }
  entry = Entry { by: tx.user_id, at: tx.now, carton_name, kind_name, event }
  db.history.insert((Text(carton_id), tx.new_id()), entry)
}

// `carton_id` is none unless the entry is about a carton that's still in the book.
pub data Line { key id: Text, at: Moment, text: Text, carton_id: Text? }

// `next` is what to pass as `before` for the following page, if there is one.
pub data Page { lines: List<Line>, next: Text? }

pub type PageSize = Int where 1 <= it <= 50

// Gives the newest first, either for one carton or for the whole book.
export query page(_user: User, db: State, carton_id: Text?, before: Text?, size: PageSize) -> Page {
  cursor = before else ""
  found = match carton_id {
    some(id) =>
      db.history.all().under(id).reversed().page(cursor, size, (key, entry) => line(db, key, entry))
    none => db.history
      .all_by(it => it.order)
      .reversed()
      .page(cursor, size, (key, entry) => line(db, key, entry))
  }

  Page { lines: found.items, next: found.next }
}

fn line(db: State, key: (Text, Text), entry: Entry) -> Line {
  (carton_id, id) = key
  Line {
    id,
    at: entry.at,
    text: "{isolated(account.name_of(db, entry.by))} {deed(entry)}",
    carton_id: if db.cartons.has(carton_id) { some(carton_id) } else { none },
  }
}

fn deed(entry: Entry) -> Text {
  carton = isolated(entry.carton_name)
  load = if entry.kind_name is some(kind) { "{carton} on {isolated(kind)}" } else { copy carton }
  match entry.event {
    :limits_set(was, now) => older_limits_deed(was, now)
    :limits_changed(_, now) => limits_deed(now)
    :carton_recorded(it) => "recorded {carton}: {size_and_weight(it)}"
    :carton_corrected(was, now) => {
      renamings = [renaming("code", was.code, now.code), renaming("name", was.name, now.name)]
      "corrected {carton}: {corrections(renamings, was.measurements, now.measurements)}"
    }
    :carton_deleted => "deleted {carton}, with its patterns"
    :pattern_added(name) => "added {isolated(name)}, for {load}"
    :pattern_edited(name) => "edited {isolated(name)}, for {load}"
    :pattern_deleted(name) => "deleted {isolated(name)}, for {load}"
    :pattern_approved(name) => "approved {isolated(name)}, for {load}"
    :pattern_sent_back(name, reason) =>
      "sent back {isolated(name)}, for {load}: “{isolated(reason)}”"
    :kind_added(it) => "added the pallet {isolated(it.name)}: {size_and_weight(it.measurements)}"
    :kind_corrected(was, now) => {
      renamings = [renaming("name", was.name, now.name)]
      changes = corrections(renamings, was.measurements, now.measurements)
      "corrected the pallet {isolated(now.name)}: {changes}"
    }
    :kind_retired(name) => "retired the pallet {isolated(name)}"
    :kind_brought_back(name) => "brought back the pallet {isolated(name)}"
  }
}

fn size_and_weight(it: Measurements) -> Text { "{it.size_text()}, {kg(it.grams())}" }

fn corrections(renamings: [Text?], was: Measurements, now: Measurements) -> Text {
  var parts = renamings.filter_map(it => copy it)
  if was != now { parts.push(measures.differences(was, now)) }

  parts.join(", ")
}

// Returns none if the field is as it was.
fn renaming(field: Str, was: Str, now: Str) -> Text? {
  if was == now { return none }
  "{field} {isolated(was)} → {isolated(now)}"
}

fn limits_deed(now: TowerLimits) -> Text {
  "set the tower's limits to {mm(now.max_height)} and {kg(now.max_weight.units)}"
}

fn older_limits_deed(was: Tower?, now: Tower) -> Text {
  limits = limits_deed(now.limits())
  if was?.pallet == now.pallet { return limits }
  "{limits}, on a pallet of {now.pallet.size_text()} and {kg(now.pallet.grams())}"
}
