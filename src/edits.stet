// Why nobody's edit silently overwrites someone else's. Each mutation that takes an Edit claims
// that it `leads` from the saved value to the new one, and the proofs here say what that means.
import calls { Edit }

pub spec fn leads<T: Owned + Copy + Equal>(change: Edit<T>, from: T, to: T) -> Bool {
  change.over(from) returns typed and typed == to
}

// An edit applies to the value that its author saw, and to no other, and gives what they typed.
pub proof fn needs_what_was_seen<T: Owned + Copy + Equal>(seen: T, typed: T, from: T, to: T) {
  claim leads(Edit.of(seen, typed), from, to) == (from == seen and to == typed)
}

// Whatever a caller sends, it applies to only one value, so it's refused once that has changed.
pub proof fn has_one_start<T: Owned + Copy + Equal>(change: Edit<T>, one: T, other: T) {
  claim if change.over(one) returns _ and change.over(other) returns _ { one == other }
}
