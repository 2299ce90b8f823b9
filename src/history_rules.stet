// The tests that `State.rules` makes of the history. They work out from a change what its entry has
// to say, and share no code with the mutations that write one.
import ./records { Carton, Event, Kind, Pattern }
import ./state { State }

pub fn has_carton_changes(before: State, after: State) -> Bool {
  after.cartons.all_changes(before.cartons, (id, was, now) => {
    has_new_entry(before, after, id, carton_event(was, now))
  })
}

// The entry names the pattern's kind. One that says a carton was deleted speaks for its patterns.
pub fn has_pattern_changes(before: State, after: State) -> Bool {
  after.patterns.all_changes(before.patterns, (_, was, now) => {
    (carton_id, event) = pattern_event(was, now) else return true
    if now is none and not after.cartons.has(carton_id) { return true }

    kind_id = (now else was)?.details.kind_id else return true
    kind_name = after.kinds.get(kind_id)?.details.name
    not after.history.all_changes(before.history, (key, _, entry) => {
      key.0 != carton_id or entry?.event != event or entry?.kind_name != kind_name
    })
  })
}

pub fn has_kind_changes(before: State, after: State) -> Bool {
  after.kinds.all_changes(before.kinds, (id, was, now) => {
    before.is_inherited(id, was, now)
      or (kind_event(was, now) is some(event) and has_new_entry(before, after, "", event))
  })
}

pub fn has_limits_change(before: State, after: State) -> Bool {
  event = limits_event(before, after) else return true
  has_new_entry(before, after, "", event)
}

pub fn has_only_what_happened(before: State, after: State, time: Moment) -> Bool {
  after.history.all_changes(before.history, (key, _, now) => {
    entry = now else return true
    entry.at == time and has_happened(before, after, key.0, entry.event)
  })
}

fn has_happened(before: State, after: State, carton_id: Str, event: Event) -> Bool {
  match event {
    :limits_set(_, _) => false
    :limits_changed(_, _) => carton_id == "" and limits_event(before, after) == event
    :kind_added(_) | :kind_corrected(_, _) | :kind_retired(_) | :kind_brought_back(_) => carton_id
        == ""
      and not after.kinds.all_changes(before.kinds, (_, was, now) => kind_event(was, now) != event)
    :carton_recorded(_) | :carton_corrected(_, _) | :carton_deleted => {
      (was, now) = (before.cartons.get(carton_id), after.cartons.get(carton_id))
      was != now and carton_event(was, now) == event
    }
    else => not after.patterns.all_changes(before.patterns, (_, was, now) => {
      (its_carton_id, its_event) = pattern_event(was, now) else return true
      its_carton_id != carton_id or its_event != event
    })
  }
}

fn has_new_entry(before: State, after: State, carton_id: Str, event: Event) -> Bool {
  not after.history.all_changes(before.history, (key, _, now) => {
    key.0 != carton_id or now?.event != event
  })
}

fn carton_event(was: Carton?, now: Carton?) -> Event {
  carton = now else return :carton_deleted
  original = was else return :carton_recorded(carton.details.measurements)
  :carton_corrected(original.details, carton.details)
}

// Returns the event, with the id of the carton that it goes under.
fn pattern_event(was: Pattern?, now: Pattern?) -> (Text, Event)? {
  pattern = try (now else was)
  name = pattern.details.name
  event: Event = match (was, now?.review) {
    (none, _) => :pattern_added(name)
    (_, none) => :pattern_deleted(name)
    (_, some(:waiting | :reworked(_))) => :pattern_edited(name)
    (_, some(:approved(_))) => :pattern_approved(name)
    (_, some(:sent_back(sending))) => :pattern_sent_back(name, sending.reason)
  }

  (pattern.carton_id, event)
}

// Returns none for a change that no one entry could tell of.
fn kind_event(was: Kind?, now: Kind?) -> Event? {
  kind = try now
  original = was else return if kind.is_retired { none } else { some(:kind_added(kind.details)) }
  if kind.is_retired == original.is_retired {
    return :kind_corrected(original.details, kind.details)
  }

  if kind.details != original.details { return none }
  name = kind.details.name
  if kind.is_retired { :kind_retired(name) } else { :kind_brought_back(name) }
}

fn limits_event(before: State, after: State) -> Event? {
  if after.limits == before.limits { return none }
  :limits_changed(before.limits?.tower, try after.limits?.tower)
}
