// The records that the server saves. state.stet has their tables.
import unicode
import server/store
import ../share/measures { Deck, Measurements }
import ../share/stacking { Rows, Tower, TowerLimits }

// A form shows the message that follows each `where`.
pub type UserName = Text
  where not it.is_blank() and it.char_count() <= 100, "Enter a name of up to 100 characters."

pub type CartonCode = Text
  where not it.is_blank() and it.char_count() <= 30, "Enter a code of up to 30 characters."

pub type Title = Text
  where not it.is_blank() and it.char_count() <= 80, "Enter a name of up to 80 characters."

// What a packer records about a carton.
pub data CartonDetails { code: CartonCode, name: Title, measurements: Measurements }

// `revision` goes up with every change, so that even one that has been undone can be noticed.
pub data Carton { details: CartonDetails, revision: Int = 1 }

pub data CartonIndexes { code: store.Index<Text> }

pub CartonIndexes is store.Indexes<Text, Carton> {
  fn add_keys(edit self, _id: Text, carton: Carton) {
    @code.add_unique(unicode.name_key(carton.details.code))
  }
}

pub type KindName = Text
  where not it.is_blank() and it.char_count() <= 30, "Enter a name of up to 30 characters."

// What a supervisor records about a kind of pallet. The measurements are of an empty one.
pub data KindDetails { name: KindName, measurements: Measurements }

// `first_deck` is the length and width that it began with. As with a carton, `revision` goes up
// with every change.
pub data Kind {
  details: KindDetails,
  first_deck: Deck,
  is_retired: Bool = false,
  revision: Int = 1,
}

pub fn Kind.new(details: KindDetails) -> Kind {
  Kind { details, first_deck: details.measurements.deck() }
}

pub data KindIndexes { name: store.Index<Text> }

pub KindIndexes is store.Indexes<Int, Kind> {
  fn add_keys(edit self, _id: Int, kind: Kind) {
    @name.add_unique(unicode.name_key(kind.details.name))
  }
}

pub type Note = Text where it.char_count() <= 300, "Keep this to 300 characters."

// What a packer describes. In an interlocked pattern, every second layer is turned half way round.
pub data PatternDetails {
  name: Title,
  kind_id: Int = 0,  // An older book's patterns are on its one pallet, which becomes kind 0.
  rows: Rows,
  is_interlocked: Bool = false,
  note: Note = "",
}

pub type Reason = Text
  where not it.is_blank() and it.char_count() <= 300, "Say why, in up to 300 characters."

// `measurements` are the carton's and `deck` is the pallet's, as the supervisor saw them.
pub data Approval { by: Text, at: Moment, measurements: Measurements, deck: Deck? = none }

// An older book's approval has no deck, and counts as given for the one that its kind began with.
pub fn Approval.deck_on(self, kind: Kind) -> Deck { @deck else kind.first_deck }

pub data SendingBack { by: Text, at: Moment, reason: Reason }

// A reworked pattern was sent back and has been edited since, so it's waiting again.
pub type Review = waiting | approved(Approval) | sent_back(SendingBack) | reworked(SendingBack)

// The latest time that the pattern was sent back, unless it has been approved since.
pub fn Review.sending_back(self) -> SendingBack? {
  match self {
    :sent_back(sending) | :reworked(sending) => sending
    :waiting | :approved(_) => none
  }
}

// A pattern holds no figures of its own, so a correction can't leave it behind.
pub data Pattern {
  carton_id: Text,
  author_id: Text,
  details: PatternDetails,
  review: Review = :waiting,
  revision: Int = 1,
}

// An approval counts only while the carton has the measurements that it was given for, and the
// pallet has the length and width.
pub fn Pattern.is_approved_for(self, carton: Measurements, kind: Kind) -> Bool {
  @review is :approved(approval)
    and approval.measurements == carton
    and approval.deck_on(kind) == kind.details.measurements.deck()
}

pub data PatternIndexes {
  carton: store.Index<Text>,
  carton_and_kind: store.Index<(Text, Int)>,
  name: store.Index<(Text, Int, Text)>,
}

pub PatternIndexes is store.Indexes<Text, Pattern> {
  fn add_keys(edit self, _id: Text, pattern: Pattern) {
    kind_id = pattern.details.kind_id
    @carton.add(pattern.carton_id)
    @carton_and_kind.add((copy pattern.carton_id, kind_id))
    @name.add_unique((copy pattern.carton_id, kind_id, unicode.name_key(pattern.details.name)))
  }
}

// `tower` is the limits alone, and no `Tower`. It's saved under that name, from when it had the one
// pallet too. `old_pallet` is that pallet, in an older book, and is only read to make a kind of it.
// As with a carton, `revision` goes up with every change.
pub data Limits { tower: TowerLimits, revision: Int = 1, old_pallet: Measurements? = none }

pub Limits is store.Row {
  version = 2

  fn upgrade(take old: LimitsV1) -> Limits {
    Limits { tower: old.tower.limits(), revision: old.revision, old_pallet: old.tower.pallet }
  }
}

// The limits as they were saved before there were kinds of pallet.
data LimitsV1 { tower: Tower, revision: Int = 1 }
pub LimitsV1 is store.Row

// The kind that an older book's one pallet becomes.
pub fn Limits.standard_kind(self) -> Kind? {
  Kind(KindDetails { name: "Standard", measurements: try @old_pallet })
}

// A pattern goes by the name that it had at the time.
pub type Event =
  | limits_set(was: Tower?, now: Tower)  // Only an older book has these.
  | carton_recorded(Measurements)
  | carton_corrected(was: CartonDetails, now: CartonDetails)
  | carton_deleted
  | pattern_added(name: Text)
  | pattern_edited(name: Text)
  | pattern_deleted(name: Text)
  | pattern_approved(name: Text)
  | pattern_sent_back(name: Text, reason: Text)
  | limits_changed(was: TowerLimits?, now: TowerLimits)
  | kind_added(KindDetails)
  | kind_corrected(was: KindDetails, now: KindDetails)
  | kind_retired(name: Text)
  | kind_brought_back(name: Text)

// An entry keeps the carton's name, so that it still makes sense once the carton has gone. One
// about a pattern has its kind's name too, unless it's from before there were kinds.
pub data Entry { by: Text, at: Moment, carton_name: Text, kind_name: Text? = none, event: Event }

pub data EntryIndexes { order: store.Index<Text> }

pub EntryIndexes is store.Indexes<(Text, Text), Entry> {
  fn add_keys(edit self, key: (Text, Text), _entry: Entry) { @order.add(key.1) }
}
