// What the server saves, and the rules that it follows. Rows are held in memory, and each change is
// synced to a log on disk before the reply is sent.
import time { Date, TimeOfDay }
import tzdata
import unicode
import zone { Zone }
import server/members
import server/private_rows { Private }
import server/saved_state
import server/store
import ../share/amounts { Amount, Portion, Quantity, Unit, max_count_lines }
import ../share/clock { KitchenTime, Minute, midnight }
import ./changes
import ./definitions
import ./roles { Role }

// A form shows the message that follows each `where`.
pub type UserName = Text
  where not it.is_blank() and it.char_count() <= 100, "Enter a name of up to 100 characters."

pub type Title = Text
  where not it.is_blank() and it.char_count() <= 60, "Enter a name of up to 60 characters."

pub type Note = Text where it.char_count() <= 300, "Keep this to 300 characters."
pub type ShelfDays = Int where 0 <= it <= 1_825, "Enter a number of days, from 0 to 1,825."
pub type Guests = Int where 1 <= it <= 1_000_000, "Enter a number of people, or leave this blank."

// `keeps_days` stands in for a pledge's use-by date, which nobody knows until it arrives.
pub data Ingredient { name: Title, unit: Unit, keeps_days: ShelfDays, note: Note = "" }

pub data IngredientIndexes { name: store.Index<Text> }

pub IngredientIndexes is store.Indexes<Text, Ingredient> {
  fn add_keys(edit self, _id: Text, ingredient: Ingredient) {
    @name.add_unique(unicode.name_key(ingredient.name))
  }
}

pub data Need { ingredient_id: Text, amount: Amount }

// The meals that were planned as repeats of one another share a `series`, which is the first one's
// id.
pub data Meal {
  title: Title,
  date: Date,
  served_at: TimeOfDay,
  guests: Guests?,
  needs: List<Need>,
  series: Text,
}

pub data MealIndexes {
  date: store.Index<Date>,
  ingredient: store.Index<Text>,
  series: store.Index<Text>,
}

pub MealIndexes is store.Indexes<Text, Meal> {
  fn add_keys(edit self, _id: Text, meal: Meal) {
    claim every id: Text {
      @ingredient.has(id)
        == ((old @ingredient).has(id) or meal.needs.any(need => need.ingredient_id == id))
    }

    @date.add(meal.date)
    @series.add(meal.series)
    for need in meal.needs { @ingredient.add(need.ingredient_id) }
  }
}

// A pledge is `withdrawn` by its giver. It's `dropped` by a storekeeper, or because its giver has
// been disabled.
pub type Standing = open | withdrawn | dropped

// Its giver is the owner of the private row that holds it.
pub data Pledge { ingredient_id: Text, amount: Amount, due: Date, standing: Standing = :open }

pub data PledgeIndexes { giver: store.Index<Text>, ingredient: store.Index<Text> }

pub PledgeIndexes is store.Indexes<Text, Private<Pledge>> {
  fn add_keys(edit self, _id: Text, row: Private<Pledge>) {
    pledge = row.read_for_index(@ingredient)
    @giver.add(row.owner)
    @ingredient.add(pledge.ingredient_id)
  }
}

// `is_last` says that no more of the pledge is coming, even if this is less than was pledged.
// If deleting an earlier delivery reopens the pledge, this one still `settles` all that was left of
// it, whatever its own amount is corrected to.
pub data Delivery { pledge_id: Text, is_last: Bool, settles: Portion = 0 }

// Part of a gift, or of a count's line, that has been frozen. It's saved inside that, so a count
// replaces them together, and a pledge still has just one gift for each delivery.
pub data Freezing {
  id: Text,
  amount: Amount,
  use_by: Date,
  entered: KitchenTime,
  written_off: Portion = 0,
} where written_off <= amount

pub fn frozen_amount(freezings: [Freezing]) -> Quantity { freezings.sum(it => Quantity(it.amount)) }

// What undoing a freezing hands back to its gift or its line. That isn't a new write-off.
pub fn returned_write_off(before: [Freezing], after: [Freezing]) -> Portion {
  max(before.sum(it => Quantity(it.written_off)) - after.sum(it => Quantity(it.written_off)), 0)
}

// Something that has arrived. It has a `delivery` if it was pledged. Earlier releases saved no
// `arrived_at`. `use_by` and `written_off` are those of the part that isn't frozen.
pub data Gift {
  ingredient_id: Text,
  amount: Amount,
  arrived: Date,
  arrived_at: Minute = midnight,
  use_by: Date,
  written_off: Portion = 0,
  delivery: Delivery? = none,
  freezings: List<Freezing> = [],
} where arrived <= use_by and written_off + frozen_amount(freezings) <= amount

// How much of its pledge this gift's record says isn't coming.
pub fn Gift.not_coming(self) -> Portion {
  claim result.units == max((@delivery?.settles.units else 0) - @amount.units, 0)

  settles: Portion = @delivery?.settles else 0
  if settles > @amount { settles - @amount } else { 0 }
}

pub Gift is store.Row {
  version = 2

  fn upgrade(take old: GiftV1) -> Gift {
    GiftV1 { ingredient_id, amount, arrived, use_by, written_off, delivery } = take old
    upgraded = delivery.map(it => Delivery {
      pledge_id: it.pledge_id,
      is_last: it.is_last,
      settles: if it.not_coming > 0 { amount + it.not_coming } else { 0 },
    })

    Gift { ingredient_id, amount, arrived, use_by, written_off, delivery: upgraded }
  }
}

// A Gift as earlier releases saved it. `not_coming` was part of a pledge, so it's within an Amount.
data GiftV1 {
  ingredient_id: Text,
  amount: Amount,
  arrived: Date,
  use_by: Date,
  written_off: Portion = 0,
  delivery: DeliveryV1? = none,
} where arrived <= use_by and written_off <= amount and (delivery?.not_coming else 0) <= 100_000

pub GiftV1 is store.Row

data DeliveryV1 { pledge_id: Text, is_last: Bool, not_coming: Portion = 0 }

pub data GiftIndexes { ingredient: store.Index<Text>, pledge: store.Index<Text> }

pub GiftIndexes is store.Indexes<Text, Gift> {
  fn add_keys(edit self, _id: Text, gift: Gift) {
    @ingredient.add(gift.ingredient_id)
    if gift.delivery is some(delivery) { @pledge.add(delivery.pledge_id) }
  }
}

// Part of what a count found. Its `id` tells it from the count's other lines through a correction.
pub data CountLine {
  id: Int,
  amount: Amount,
  use_by: Date,
  written_off: Portion = 0,
  freezings: List<Freezing> = [],
} where written_off + frozen_amount(freezings) <= amount

// All that was on the shelves of one ingredient at one time. It has no lines if none was left.
pub data Count { ingredient_id: Text, date: Date, time: Minute, lines: List<CountLine> }
  where lines.size <= max_count_lines and lines.all(line => date <= line.use_by)

pub fn Count.at(self) -> KitchenTime { KitchenTime { date: @date, time: @time } }

// `minute` only has to be unique, so it doesn't matter that it's read as UTC.
pub data CountIndexes { ingredient: store.Index<Text>, minute: store.Index<(Text, Moment)> }

pub CountIndexes is store.Indexes<Text, Count> {
  fn add_keys(edit self, _id: Text, count: Count) {
    @ingredient.add(count.ingredient_id)
    @minute.add_unique((count.ingredient_id, count.date.at(count.time)))
  }
}

// `zone` is a name such as "Asia/Kolkata", or none until a coordinator has chosen one. If that
// was changed to a zone that's behind, `held_day` and `held_time` are what the clock had reached.
pub data Kitchen {
  name: Title = "Our gurdwara",
  drop_off: Note = "",
  zone: Text? = none,
  held_day: Date? = none,
  held_time: TimeOfDay = midnight,
}

pub type State {
  pub kitchen: Kitchen = Kitchen {},
  pub names: store.Table<Text, Private<UserName>> = store.Table(),  // by user id
  pub ingredients: store.Table<Text, Ingredient, store.InMemory, IngredientIndexes> = store.Table(),
  pub meals: store.Table<Text, Meal, store.InMemory, MealIndexes> = store.Table(),
  pub pledges: store.Table<Text, Private<Pledge>, store.InMemory, PledgeIndexes> = store.Table(),
  pub gifts: store.Table<Text, Gift, store.InMemory, GiftIndexes> = store.Table(),
  pub counts: store.Table<Text, Count, store.InMemory, CountIndexes> = store.Table(),
}

pub State is store.Tables

// The date and time in the kitchen. Where local time goes back, this waits for it to catch up.
pub fn State.clock(self, now: Moment) -> KitchenTime {
  claim identical(result, time_at(@kitchen, now))

  @kitchen.clock(now)
}

// Most proofs only need to know that the time depends on nothing else.
spec fn time_at(kitchen: Kitchen, now: Moment) -> KitchenTime {
  opaque
  kitchen.clock(now)
}

fn Kitchen.clock(self, now: Moment) -> KitchenTime {
  local = time_in(@zone, now)
  held = KitchenTime { date: @held_day else return local, time: @held_time }
  if held > local { held } else { local }
}

pub fn State.today(self, now: Moment) -> Date { @clock(now).date }

// When summer time ends, this stands still through the hour that's repeated.
pub fn time_in(zone_name: Text?, now: Moment) -> KitchenTime {
  local = tzdata.load(zone_name else "UTC") else Zone.new_utc()
  shown = shown_in(local, now)
  last_change = local.previous_change(now + 1ms) else return shown
  reached = shown_in(local, last_change - 1ms)
  if reached > shown { reached } else { shown }
}

fn shown_in(local: Zone, moment: Moment) -> KitchenTime {
  shown = local.to_local(moment)
  KitchenTime { date: shown.date, time: shown.time }
}

// Whether anything has been saved that depends on the date.
pub fn State.has_records(self) -> Bool {
  @meals.size() > 0 or @pledges.size() > 0 or @gifts.size() > 0 or @counts.size() > 0
}

pub fn State.is_in_use(self, ingredient_id: Str) -> Bool {
  // The mutations and the rules both ask this, so its claim goes by the rows themselves.
  claim result or every id: Text {
    not (@meals.row(id)?.needs.any(need => need.ingredient_id == ingredient_id) else false)
      and definitions.saved_pledge(self, id)?.ingredient_id != ingredient_id
      and @gifts.row(id)?.ingredient_id != ingredient_id
      and @counts.row(id)?.ingredient_id != ingredient_id
  }

  @meals.count_by(it => it.ingredient, ingredient_id) > 0
    or @pledges.count_by(it => it.ingredient, ingredient_id) > 0
    or @gifts.count_by(it => it.ingredient, ingredient_id) > 0
    or @counts.count_by(it => it.ingredient, ingredient_id) > 0
}

pub const database = saved_state.Database<State>.new()

// Users sign in with an email address that they've shown is theirs. Their session is in a cookie.
pub const store_options: saved_state.Options = saved_state.Options {
  members: members.Options {
    token_transport: :cookie,
    names: :confirmed_emails,
    top_role: Role.admin.rank(),  // so that an admin who leaves can be removed by another
  },
}

pub State is saved_state.Stored {
  keeps_members = true
  keeps_jobs = true
  staff_role = Role.coordinator.rank()  // The lowest rank for an export that takes `Staff`.

  // This runs after every change, whichever mutation, job or sign-up made it. If a rule is broken,
  // nothing is saved. Each `proved require` has `stet prove` show that no mutation can break one.
  fn rules(before: State, after: State, edit tx: saved_state.Tx) {
    // A new table won't compile until it's listed here, as a reminder to give it a rule.
    State { kitchen: _, names: _, ingredients: _, meals: _, pledges: _, gifts: _, counts: _ } =
      after
    present = before.clock(tx.now)
    today = present.date
    is_storekeeper = tx.role >= Role.storekeeper.rank()
    is_coordinator = tx.role >= Role.coordinator.rank()

    tx.guard_rule(
      "only a coordinator sets someone else's name",
      is_coordinator or changes.only_name_of(before, after, tx.user_id),
    )

    kept_plans = tx.keeps_rule(
      "only a coordinator changes the kitchen's plans",
      is_coordinator or changes.leave_plans(before, after),
    )
    proved require kept_plans

    // Without this, a change of time zone could get round each rule that goes by the clock.
    kept_clock = tx.keeps_rule(
      "the kitchen's clock doesn't go back",
      changes.leave_time_passed(before, after, tx.now),
    )
    proved require kept_clock

    kept_past = tx.keeps_rule(
      "no meal is put on a day that has passed, or taken off one",
      changes.leave_past_meals(before, after, today),
    )
    proved require kept_past

    kept_lines =
      tx.keeps_rule("a meal lists each ingredient once", changes.list_each_once(before, after))
    proved require kept_lines

    kept_units = tx.keeps_rule(
      "an ingredient that's in use stays, and so does its unit",
      changes.leave_used_units(before, after),
    )
    proved require kept_units

    kept_store = tx.keeps_rule(
      "only a storekeeper changes the store",
      is_storekeeper or changes.leave_store(before, after),
    )
    proved require kept_store

    kept_arrivals = tx.keeps_rule(
      "no gift is recorded before it arrives",
      changes.record_only_arrived(before, after, present),
    )
    proved require kept_arrivals

    kept_write_offs = tx.keeps_rule(
      "only what's left of a gift is written off",
      changes.write_off_only_left(before, after, present),
    )
    proved require kept_write_offs

    kept_receipts = tx.keeps_rule(
      "a pledge that has arrived isn't received again",
      changes.receive_only_awaited(before, after),
    )
    proved require kept_receipts

    kept_gifts = tx.keeps_rule(
      "a gift stays with its ingredient and its pledge",
      changes.keep_gifts_in_place(before, after),
    )
    proved require kept_gifts

    kept_reopening = tx.keeps_rule(
      "deleting the record of a delivery reopens its pledge",
      changes.reopen_on_deleting(before, after),
    )
    proved require kept_reopening

    kept_count_times = tx.keeps_rule(
      "no count is made at a time that's still to come",
      changes.count_only_by_now(before, after, present),
    )
    proved require kept_count_times

    kept_line_write_offs = tx.keeps_rule(
      "only what's left of counted food is written off",
      changes.write_off_only_left_of_lines(before, after, present),
    )
    proved require kept_line_write_offs

    kept_counts = tx.keeps_rule(
      "a count stays with its ingredient",
      changes.keep_counts_in_place(before, after),
    )
    proved require kept_counts

    kept_freezings = tx.keeps_rule(
      "only what's left of a gift is frozen, in time and until a later date, or then written off",
      changes.freeze_only_left(before, after, present),
    )
    proved require kept_freezings

    kept_line_freezings = tx.keeps_rule(
      "only what's left of a line is frozen, in time and until a later date, or then written off",
      changes.freeze_only_left_of_lines(before, after, present),
    )
    proved require kept_line_freezings

    kept_givers = tx.keeps_rule(
      "a pledge is made in one's own name, and stays in it",
      changes.keep_givers(before, after, tx.user_id),
    )
    proved require kept_givers

    kept_terms = tx.keeps_rule(
      "only its giver changes a pledge, though a storekeeper may drop it",
      changes.leave_others_terms(before, after, tx.user_id, is_storekeeper),
    )
    proved require kept_terms

    kept_pledges = tx.keeps_rule(
      "a pledge keeps its ingredient, and a canceled one stays canceled",
      changes.keep_pledges_in_place(before, after),
    )
    proved require kept_pledges

    kept_dates = tx.keeps_rule(
      "no pledge is put on a day that has passed",
      changes.pledge_only_ahead(before, after, today),
    )
    proved require kept_dates

    tx.guard_rule("every amount is of a listed ingredient", changes.name_only_listed(before, after))
  }
}
