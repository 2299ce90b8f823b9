// What a change would do to the recommendations and the approvals. Nothing here saves anything.
import server/backend { Staff }
import ../share/measures { Measurements }
import ../share/stacking { TowerLimits }
import ./access
import ./recommendation
import ./records { Kind, KindDetails, Pattern }
import ./state { State }

pub data Load { pattern: Text, cartons: Int }

// A change in what's recommended for one carton on one kind.
pub data Effect {
  carton_id: Text,
  carton: Text,
  code: Text,
  kind_id: Int,
  kind: Text,
  was: Load?,
  now: Load?,
}

// `lapsing` counts the approvals that would lapse.
pub data Preview { effects: List<Effect>, lapsing: Int }

// A kind and the limits, either as they're saved or as they would be.
data Setting { kind: Kind, limits: TowerLimits }

// No approval depends on the limits, so none would lapse.
export query of_limits(_: Staff, db: State, typed: TowerLimits) -> List<Effect> {
  claim if succeeds and db.limits?.tower is some(limits) {
    every it in result {
      db.kinds.row(it.kind_id) is some(kind)
        and is_effect(it, Setting { kind, limits }, Setting { kind, limits: typed }, db)
    }
  }

  claim if succeeds and db.limits?.tower is some(limits) {
    every (id, kind) in db.kinds.entries() {
      misses_nothing(result, id, Setting { kind, limits }, Setting { kind, limits: typed }, db)
    }
  }

  limits = db.limits?.tower else return []
  db.kinds.all().to_list().flat_map(((id, kind)) => {
    on_kind(db, id, Setting { kind, limits }, Setting { kind, limits: typed })
  })
}

export query of_correction(_: Staff, db: State, id: Int, measurements: Measurements) -> Preview {
  claim if succeeds {
    db.kinds.row(id) is some(saved)
      and is_preview(
        result,
        id,
        Kind { ..saved, details: KindDetails { ..saved.details, measurements } },
        db,
      )
  }

  kind = access.kind(db, id)
  preview(db, id, Kind { ..kind, details: KindDetails { ..kind.details, measurements } })
}

export query of_retiring(_: Staff, db: State, id: Int) -> Preview {
  claim if succeeds {
    db.kinds.row(id) is some(saved)
      and is_preview(result, id, Kind { ..saved, is_retired: true }, db)
  }

  claim if succeeds { result.lapsing == 0 }

  preview(db, id, Kind { ..access.kind(db, id), is_retired: true })
}

// What would follow if the kind that has this id were `typed`.
fn preview(db: State, id: Int, typed: Kind) -> Preview {
  claim if succeeds { is_preview(result, id, typed, db) }

  kind = access.kind(db, id)
  lapsing = db.patterns.all().values().count(pattern => {
    if pattern.details.kind_id != id { return false }
    carton =
      db.cartons.get(pattern.carton_id)?.details.measurements else panic("a pattern has no carton")
    pattern.is_approved_for(carton, kind) and not pattern.is_approved_for(carton, typed)
  })

  limits = db.limits?.tower else return Preview { effects: [], lapsing }
  Preview {
    effects: on_kind(db, id, Setting { kind, limits }, Setting { kind: typed, limits }),
    lapsing,
  }
}

fn on_kind(db: State, kind_id: Int, saved: Setting, typed: Setting) -> List<Effect> {
  claim if succeeds {
    every it in result { it.kind_id == kind_id and is_effect(it, saved, typed, db) }
  }

  claim if succeeds { misses_nothing(result, kind_id, saved, typed, db) }

  var found = List<Effect>()
  ids = db.cartons.all().keys()
  for done, id in ids {
    invariant every it in found { it.kind_id == kind_id and is_effect(it, saved, typed, db) }
    invariant every earlier in ids[..done] {
      is_unaffected(earlier, kind_id, saved, typed, db)
        or any it in found { it.carton_id == earlier }
    }

    (was, now) = (best_load(saved, db, id, kind_id), best_load(typed, db, id, kind_id))
    if was != now {
      details = access.carton(db, id).details
      (carton, code, kind) = (details.name, details.code, saved.kind.details.name)
      found.push(Effect { carton_id: id, carton, code, kind_id, kind, was, now })
    }
  }

  found
}

fn best_load(setting: Setting, db: State, carton_id: Str, kind_id: Int) -> Load? {
  claim if succeeds { is_best_load(result, setting, db, carton_id, kind_id) }

  best = try recommendation.within(setting.limits, db, carton_id, :on_kind(kind_id, setting.kind))
  Load { pattern: best.pattern.details.name, cartons: best.fit.cartons() }
}

// ## For claims

spec fn is_preview(it: Preview, id: Int, typed: Kind, db: State) -> Bool {
  kind = db.kinds.row(id) else return false
  lapsing = db.patterns.entries()
    .map(row => row.1)
    .count(pattern => would_lapse(pattern, id, kind, typed, db))
  limits = db.limits?.tower else return it.effects.is_empty() and it.lapsing == lapsing
  (was, now) = (Setting { kind, limits }, Setting { kind: typed, limits })
  it.lapsing == lapsing
    and misses_nothing(it.effects, id, was, now, db)
    and every effect in it.effects { effect.kind_id == id and is_effect(effect, was, now, db) }
}

spec fn would_lapse(pattern: Pattern, id: Int, saved: Kind, typed: Kind, db: State) -> Bool {
  pattern.details.kind_id == id
    and db.cartons.row(pattern.carton_id)?.details.measurements is some(carton)
    and recommendation.has_approval(pattern, carton, saved)
    and not recommendation.has_approval(pattern, carton, typed)
}

spec fn is_effect(it: Effect, saved: Setting, typed: Setting, db: State) -> Bool {
  it.was != it.now
    and is_best_load(it.was, saved, db, it.carton_id, it.kind_id)
    and is_best_load(it.now, typed, db, it.carton_id, it.kind_id)
}

spec fn misses_nothing(
  found: [Effect],
  kind_id: Int,
  saved: Setting,
  typed: Setting,
  db: State,
) -> Bool {
  every id in db.cartons.entries().map(row => row.0) {
    is_unaffected(id, kind_id, saved, typed, db)
      or any it in found { it.carton_id == id and it.kind_id == kind_id }
  }
}

spec fn is_unaffected(
  carton_id: Str,
  kind_id: Int,
  saved: Setting,
  typed: Setting,
  db: State,
) -> Bool {
  any load: Load? {
    is_best_load(load, saved, db, carton_id, kind_id)
      and is_best_load(load, typed, db, carton_id, kind_id)
  }
}

spec fn is_best_load(
  found: Load?,
  setting: Setting,
  db: State,
  carton_id: Str,
  kind_id: Int,
) -> Bool {
  opaque
  scope = recommendation.Scope.on_kind(kind_id, setting.kind)
  load = found else return not recommendation.has_candidate(db, carton_id, scope, setting.limits)
  any id: Text {
    recommendation.is_best(id, db, carton_id, scope, setting.limits)
      and db.patterns.row(id)?.details.name == load.pattern
      and recommendation.load_of(id, db, carton_id, scope, setting.limits)?.cartons()
        == load.cartons
  }
}
