// What a supervisor had looked at when they made a decision.
import calls { CallError, Seen }

// Keeps each record as the screen first showed it. A change that arrives later may go unnoticed, so
// a press sends that version, and the server refuses it. Declare this for a whole list, since a row
// can go and come back.
pub helper looks_at<T: Owned + Copy + Equal>(shown: List<T>, id_of: fn(T) -> Text) {
  var first_shown: Map<Text, T> = Map()
  live new = shown.filter(it => not @first_shown.has(id_of(it)))

  task note_new {
    restart on @new

    for it in copy @new { @first_shown[id_of(it)] = it }
  }

  fn as_first_shown(record: T) -> T { @first_shown.get(id_of(record)) else record }

  // allow(unchecked-edit): this is what was first shown, and not the newest.
  pub fn seen(record: T) -> Seen<T> { Seen.of(as_first_shown(record)) }

  // allow(unchecked-edit): as above.
  pub fn all_seen(records: [T]) -> Seen<List<T>> { Seen.of(records.map(it => as_first_shown(it))) }

  // The record's next decision goes by what the screen shows now.
  pub fn start_over(record: T) { _ = @first_shown.swap_remove(id_of(record)) }

  // Fails as the decision did. If that was for being out of date, the supervisor is told of the
  // change by this failure, so they start over.
  pub fn pass_on_failure(record: T, error: CallError) {
    if error.code == "changed_elsewhere" { start_over(record) }
    fail error
  }
}
