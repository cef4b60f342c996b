// The kitchen's own settings: its name, where gifts are dropped off, and its time zone.
import calls { Edit }
import text_search
import time { Date }
import tzdata
import server/backend { Now, Tx, User }
import ../share/clock { KitchenTime }
import ./access
import ./state { Note, State, Title }

pub data Settings { name: Title, drop_off: Note, zone: Text? }

// The page goes by this `today` and not by the device's, so that it agrees with the server.
pub data About { settings: Settings, today: Date }

fn settings_of(db: State) -> Settings {
  Settings { name: db.kitchen.name, drop_off: db.kitchen.drop_off, zone: db.kitchen.zone }
}

export query about(_user: User, db: State, now: Now) -> About {
  About { settings: settings_of(db), today: db.today(now) }
}

// This isn't in `about`, since every open screen follows that, and would be sent it each minute.
export query present(_user: User, db: State, now: Now) -> KitchenTime { db.clock(now) }

// Finds time zones by part of their name, as in "new york".
export query zones(_user: User, search: Text) -> List<Text> {
  // The search is folded just once, since it can be as long as a request.
  wanted = text_search.fold(search.replace("_", " "))
  var found =
    tzdata.names().filter(name => text_search.fold(name.replace("_", " ")).contains(wanted))
  found.truncate(30)
  found
}

export mutation update(edit db: State, edit tx: Tx, change: Edit<Settings>) -> Settings {
  access.permit(tx.role, :plan_meals)
  Settings { name, drop_off, zone } = change.over(settings_of(db))
  if zone is some(zone_name) and tzdata.load(zone_name) is none {
    fail calls.invalid("Choose a time zone from the list.", field: "zone")
  }

  // Going back would unserve meals, and count overdue pledges again.
  reached = db.clock(tx.now)
  db.kitchen = if db.has_records() and state.time_in(zone, tx.now) < reached {
    state.Kitchen { name, drop_off, zone, held_day: reached.date, held_time: reached.time }
  } else {
    state.Kitchen { name, drop_off, zone }
  }

  settings_of(db)
}
