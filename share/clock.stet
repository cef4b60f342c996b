// Times as the kitchen's clock shows them. Meals and gifts are saved with those, and with no zone.
import time { Date, TimeOfDay }

pub data KitchenTime { date: Date, time: TimeOfDay }

pub KitchenTime is Ordered

pub type Minute = TimeOfDay where it.second == 0 and it.ms == 0, "Enter a time to the minute."

pub const midnight: Minute = TimeOfDay { hour: 0, minute: 0, second: 0, ms: 0 }

pub fn KitchenTime.minute(self) -> Minute { TimeOfDay { ..@time, second: 0, ms: 0 } }

// Whether that time has come. A meal is served as soon as its own has.
pub fn KitchenTime.has_reached(self, date: Date, time: TimeOfDay) -> Bool {
  KitchenTime { date, time } <= self
}
