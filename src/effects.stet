// What a change would do to the recommendations and the approvals. Nothing here saves anything.
import server/backend { Staff }
import ../share/measures { Measurements }
import ../share/stacking { TowerLimits }
import ./access
import ./recommendation
import ./records { Kind, Pattern }
import ./state { State }

pub data Load { pattern: Text, cartons: Int }

// A change in what's recommended for one carton on one kind.
pub data Effect {
  carton_id: Text,
  carton: Text,
  code: Text,
  kind_id: Int,
  kind: Text,
  was: Load?,
  now: Load?,
}

// `lapsing` counts the approvals that would lapse.
pub data Preview { effects: List<Effect>, lapsing: Int }

// What would change, for the limits or for one kind.
data Proposal {
  limits: TowerLimits? = none,
  measurements: Measurements? = none,
  retires: Bool = false,
}

fn Proposal.applied_to(self, saved: Kind) -> Kind {
  claim result.details.measurements == (@measurements else saved.details.measurements)
  claim result.is_retired == (saved.is_retired or @retires)
    and result.first_deck == saved.first_deck

  var kind = copy saved
  if @measurements is some(typed) { kind.details.measurements = typed }
  if @retires { kind.is_retired = true }
  kind
}

const as_saved = Proposal {}

// No approval depends on the limits, so none would lapse.
export query of_limits(_: Staff, db: State, typed: TowerLimits) -> List<Effect> {
  claim if succeeds {
    every it in result { is_effect(it, Proposal { limits: typed }, db) }
  }

  claim if succeeds { has_every_kind(result, Proposal { limits: typed }, db) }

  var found = List<Effect>()
  (ids, proposal) = (db.kinds.all().keys(), Proposal { limits: typed })
  for done, id in ids {
    invariant every it in found { is_effect(it, proposal, db) }
    invariant every earlier in ids[..done] { misses_nothing(found, earlier, proposal, db) }

    found.append(on_kind(db, id, proposal))
  }

  prove every id in ids { misses_nothing(found, id, proposal, db) }
  prove has_every_kind(found, proposal, db)
  found
}

export query of_correction(_: Staff, db: State, id: Int, measurements: Measurements) -> Preview {
  claim if succeeds { is_preview(result, id, Proposal { measurements }, db) }

  preview(db, id, Proposal { measurements })
}

export query of_retiring(_: Staff, db: State, id: Int) -> Preview {
  claim if succeeds { is_preview(result, id, Proposal { retires: true }, db) }

  preview(db, id, Proposal { retires: true })
}

fn preview(db: State, kind_id: Int, proposal: Proposal) -> Preview {
  claim if succeeds { is_preview(result, kind_id, proposal, db) }

  Preview { effects: on_kind(db, kind_id, proposal), lapsing: count_lapsing(db, kind_id, proposal) }
}

fn count_lapsing(db: State, kind_id: Int, proposal: Proposal) -> Int {
  claim if succeeds { result == lapses(kind_id, proposal, db) }

  saved = access.kind(db, kind_id)
  typed = proposal.applied_to(saved)
  db.patterns.all().values().count(pattern => {
    if pattern.details.kind_id != kind_id { return false }
    carton = db.cartons.get(pattern.carton_id) else panic("a pattern has no carton")
    pattern.is_approved_for(carton.details.measurements, saved)
      and not pattern.is_approved_for(carton.details.measurements, typed)
  })
}

fn on_kind(db: State, kind_id: Int, proposal: Proposal) -> List<Effect> {
  claim if succeeds {
    every it in result { it.kind_id == kind_id and is_effect(it, proposal, db) }
  }

  claim if succeeds { misses_nothing(result, kind_id, proposal, db) }

  var found = List<Effect>()
  ids = db.cartons.all().keys()
  for done, id in ids {
    invariant every it in found { it.kind_id == kind_id and is_effect(it, proposal, db) }
    invariant every earlier in ids[..done] {
      is_unaffected(earlier, kind_id, proposal, db) or any it in found { it.carton_id == earlier }
    }

    (was, now) = (best_load(as_saved, db, id, kind_id), best_load(proposal, db, id, kind_id))
    if was != now {
      (carton, kind) = (access.carton(db, id).details, access.kind(db, kind_id).details.name)
      found.push(Effect {
        carton_id: id,
        carton: carton.name,
        code: carton.code,
        kind_id,
        kind,
        was,
        now,
      })
    }
  }

  found
}

fn best_load(proposal: Proposal, db: State, carton_id: Str, kind_id: Int) -> Load? {
  claim if succeeds { is_best_load(result, proposal, db, carton_id, kind_id) }

  limits = try (proposal.limits else db.limits?.tower)
  kind = proposal.applied_to(access.kind(db, kind_id))
  best = try recommendation.within(limits, db, carton_id, :on_kind(kind_id, kind))
  Load { pattern: best.pattern.details.name, cartons: best.fit.cartons() }
}

// ## For claims

spec fn is_preview(it: Preview, kind_id: Int, proposal: Proposal, db: State) -> Bool {
  it.lapsing == lapses(kind_id, proposal, db)
    and misses_nothing(it.effects, kind_id, proposal, db)
    and every effect in it.effects {
      effect.kind_id == kind_id and is_effect(effect, proposal, db)
    }
}

spec fn lapses(kind_id: Int, proposal: Proposal, db: State) -> Int {
  opaque
  db.patterns.entries().map(row => row.1).count(it => would_lapse(it, kind_id, proposal, db))
}

spec fn would_lapse(pattern: Pattern, kind_id: Int, proposal: Proposal, db: State) -> Bool {
  pattern.details.kind_id == kind_id
    and db.kinds.row(kind_id) is some(saved)
    and db.cartons.row(pattern.carton_id)?.details.measurements is some(carton)
    and recommendation.has_approval(pattern, carton, saved)
    and not recommendation.has_approval(pattern, carton, proposal.applied_to(saved))
}

spec fn is_effect(it: Effect, proposal: Proposal, db: State) -> Bool {
  it.was != it.now
    and is_best_load(it.was, as_saved, db, it.carton_id, it.kind_id)
    and is_best_load(it.now, proposal, db, it.carton_id, it.kind_id)
}

spec fn misses_nothing(found: [Effect], kind_id: Int, proposal: Proposal, db: State) -> Bool {
  every id in db.cartons.entries().map(row => row.0) {
    is_unaffected(id, kind_id, proposal, db)
      or any it in found { it.carton_id == id and it.kind_id == kind_id }
  }
}

spec fn has_every_kind(found: [Effect], proposal: Proposal, db: State) -> Bool {
  every kind_id in db.kinds.entries().map(row => row.0) {
    misses_nothing(found, kind_id, proposal, db)
  }
}

spec fn is_unaffected(carton_id: Str, kind_id: Int, proposal: Proposal, db: State) -> Bool {
  opaque
  any load: Load? {
    is_best_load(load, as_saved, db, carton_id, kind_id)
      and is_best_load(load, proposal, db, carton_id, kind_id)
  }
}

spec fn is_best_load(
  found: Load?,
  proposal: Proposal,
  db: State,
  carton_id: Str,
  kind_id: Int,
) -> Bool {
  opaque
  limits = (proposal.limits else db.limits?.tower) else return found is none
  saved = db.kinds.row(kind_id) else return false
  scope = recommendation.Scope.on_kind(kind_id, proposal.applied_to(saved))
  load = found else return not recommendation.has_candidate(db, carton_id, scope, limits)
  any id: Text {
    recommendation.is_best(id, db, carton_id, scope, limits)
      and db.patterns.row(id)?.details.name == load.pattern
      and recommendation.load_of(id, db, carton_id, scope, limits)?.cartons() == load.cartons
  }
}
