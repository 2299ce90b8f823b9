// The cartons that packers record.
import calls
import unicode
import server/backend { Tx, User }
import ./state { Carton, State }

pub type CartonDetails = state.CartonDetails

pub data ListedCarton { key id: Text, details: CartonDetails }

export query list(_user: User, db: State) -> List<ListedCarton> {
  db.cartons.all().map(row => ListedCarton { id: row.key(), details: row.value().details })
}

// Returns the new carton's id.
export mutation add(_user: User, edit db: State, edit tx: Tx, details: CartonDetails) -> Text {
  id = tx.new_id()
  check_code_is_free(db, details.code, id)
  db.cartons.insert(id, Carton { details })
  id
}

fn check_code_is_free(db: State, code: Str, carton_id: Str) {
  (holder_id, holder) = db.cartons.find(it => it.code, unicode.name_key(code)) else return
  if holder_id != carton_id {
    fail calls.invalid("“{holder.details.name}” already has that code.", field: "code")
  }
}
