// How the server says which food in the store it means, and reads that from the saved rows.
import time { Date }
import ../share/amounts { Amount, Portion }
import ./state { Count, CountLine, Freezing, Gift, State }

// Food comes into the store as a gift, or as the line of a count that's at some position.
pub type Source = gift(id: Text) | line(count_id: Text, at: Size)

// One freezing of a source, by its position, or with none, the part that isn't frozen.
pub data Part { source: Source, freezing: Size? = none }

// The record that holds a source, as it's saved or as it would be after a change.
pub type Row = gift(id: Text, gift: Gift) | count(id: Text, count: Count)

pub fn Row.ingredient_id(self) -> Text {
  match self {
    :gift(_, gift) => gift.ingredient_id
    :count(_, count) => count.ingredient_id
  }
}

pub fn Source.saved_row(self, db: State) -> Row? {
  match self {
    :gift(id) => Row.gift(id, try db.gifts.get(id))
    :line(id, _) => Row.count(id, try db.counts.get(id))
  }
}

// ## Reading a source that's known to be saved

fn saved_gift(db: State, id: Str) -> Gift { db.gifts.get(id) else panic("the caller found it") }
fn saved_count(db: State, id: Str) -> Count { db.counts.get(id) else panic("the caller found it") }

pub fn Source.ingredient_id(self, db: State) -> Text {
  @saved_row(db)?.ingredient_id() else panic("the caller found it")
}

// The use-by date of the part that isn't frozen.
pub fn Source.own_date(self, db: State) -> Date {
  match self {
    :gift(id) => saved_gift(db, id).use_by
    :line(id, at) => saved_count(db, id).lines[at].use_by
  }
}

pub fn Source.freezings(self, db: State) -> List<Freezing> {
  match self {
    :gift(id) => saved_gift(db, id).freezings
    :line(id, at) => saved_count(db, id).lines[at].freezings
  }
}

// Its row with other freezings. `returned` is a write-off that an undone one hands back.
pub fn Source.with_freezings(self, db: State, freezings: [Freezing], returned: Portion = 0) -> Row {
  match self {
    :gift(id) => {
      gift = saved_gift(db, id)
      :gift(id, Gift { ..gift, freezings, written_off: gift.written_off + returned })
    }
    :line(id, at) => {
      var count = saved_count(db, id)
      spec saved = count.lines
      line = copy count.lines[at]
      count.lines[at] = CountLine { ..line, freezings, written_off: line.written_off + returned }

      // This is for the store's rules.
      prove every other, kept in count.lines { other == at or identical(kept, saved[other]) }
      :count(id, count)
    }
  }
}

// Its row if the freezing at this position had first been entered with this amount and date.
pub fn Source.refrozen(self, db: State, at: Size, amount: Amount, use_by: Date) -> Row {
  var freezings = @freezings(db)
  freezings[at] = Freezing { ..freezings[at], amount, use_by }
  @with_freezings(db, freezings)
}
