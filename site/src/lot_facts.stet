// What the store's screen and its dialogs work out from a row.
import ../../share/amounts { Amount, Quantity }
import ../../src/lots { ListedLot, Lot }

// A freezing's `amount` is how much was frozen, of a line if it `is_counted`, or else of a gift.
pub type Kind = gift | line(count_id: Text) | freezing(amount: Amount, is_counted: Bool)

pub fn kind_of(lot: Lot) -> Kind {
  match (lot.frozen, lot.counted) {
    (some(frozen), counted) => :freezing(frozen.amount, counted is not none)
    (none, some(counted)) => :line(counted.count_id)
    (none, none) => :gift
  }
}

pub fn spare(listed: ListedLot) -> Quantity { listed.lot.left - listed.reserved }
