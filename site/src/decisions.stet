// Sends a decision about one record, as the screen first showed it. A button says which decision it
// is, and doesn't pass its call as a closure. If it did, a page that's reloaded while it waits
// would go on warning that the change may not have been saved, even though it was.
import ../../src/approvals { Reason }
import ../../src/cartons { ShownCarton }
import ../../src/kinds { ShownKind }
import ../../src/patterns
import ../../src/versions { Versions }
import ./looks { looks_at }

pub type PatternDecision = approve | send_back(Reason) | delete

pub fn about_pattern(looks: looks_at<Versions>, shown: Versions, decision: PatternDecision) {
  seen = looks.seen(shown)
  {
    match decision {
      :approve => await Server.approvals.approve(seen)
      :send_back(reason) => await Server.approvals.send_back(seen, reason)
      :delete => await Server.patterns.delete(seen)
    }
  } catch error {
    looks.pass_on_failure(shown, error)
  }

  // The pattern is still there to decide on, and their own change mustn't get that refused.
  if decision is not :delete { looks.start_over(shown) }
}

pub type KindDecision = retire | bring_back

// Neither starts over once it's accepted. Retire leaves the screen, and Bring back is only offered
// again if someone retires the kind again, which has to be pointed out however soon it happens.
pub fn about_kind(looks: looks_at<ShownKind>, shown: ShownKind, decision: KindDecision) {
  seen = looks.seen(shown)
  {
    match decision {
      :retire => await Server.kinds.retire(seen)
      :bring_back => await Server.kinds.bring_back(seen)
    }
  } catch error {
    looks.pass_on_failure(shown, error)
  }
}

// This leaves the screen too.
pub fn delete_carton(looks: looks_at<ShownCarton>, shown: ShownCarton) {
  await Server.cartons.delete(looks.seen(shown)) catch error { looks.pass_on_failure(shown, error) }
}
