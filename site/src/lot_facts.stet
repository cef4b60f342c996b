// What the store's screen and its dialogs work out from a row.
import ../../share/amounts { Quantity }
import ../../src/gifts { ListedLot }

pub fn spare(listed: ListedLot) -> Quantity { listed.lot.left - listed.reserved }
