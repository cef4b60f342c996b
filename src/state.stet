// What the server saves, and the rules that it follows. Rows are held in memory, and each change is
// synced to a log on disk before the reply is sent.
import time { Date, TimeOfDay }
import tzdata
import unicode
import server/members
import server/private_rows { Private }
import server/saved_state
import server/store
import ../share/amounts { Amount, Portion, Unit }
import ./pledge_rules { progress_of, still_to_come }
import ./roles { Role }

// A form shows the message that follows each `where`.
pub type UserName = Text
  where not it.is_blank() and it.char_count() <= 100, "Enter a name of up to 100 characters."

pub type Title = Text
  where not it.is_blank() and it.char_count() <= 60, "Enter a name of up to 60 characters."

pub type Note = Text where it.char_count() <= 300, "Keep this to 300 characters."
pub type ShelfDays = Int where 0 <= it <= 1_825, "Enter a number of days, from 0 to 1,825."
pub type Guests = Int where 1 <= it <= 1_000_000, "Enter a number of people, or leave this blank."

// `keeps_days` stands in for a pledge's use-by date, which nobody knows until it arrives.
pub data Ingredient { name: Title, unit: Unit, keeps_days: ShelfDays, note: Note = "" }

pub data IngredientIndexes { name: store.Index<Text> }

pub IngredientIndexes is store.Indexes<Text, Ingredient> {
  fn add_keys(edit self, _id: Text, ingredient: Ingredient) {
    @name.add_unique(unicode.name_key(ingredient.name))
  }
}

pub data Need { ingredient_id: Text, amount: Amount }
pub data Meal { title: Title, date: Date, served_at: TimeOfDay, guests: Guests?, needs: List<Need> }

pub data MealIndexes { date: store.Index<Date>, ingredient: store.Index<Text> }

pub MealIndexes is store.Indexes<Text, Meal> {
  fn add_keys(edit self, _id: Text, meal: Meal) {
    @date.add(meal.date)
    for need in meal.needs { @ingredient.add(need.ingredient_id) }
  }
}

// A pledge is `withdrawn` by its giver, or `dropped` by a storekeeper.
pub type Standing = open | withdrawn | dropped

// Its giver is the owner of the private row that holds it.
pub data Pledge { ingredient_id: Text, amount: Amount, due: Date, standing: Standing = :open }

// `open` has the ingredient and the date of each pledge that hasn't been canceled.
pub data PledgeIndexes {
  giver: store.Index<Text>,
  ingredient: store.Index<Text>,
  open: store.Index<(Text, Date)>,
}

pub PledgeIndexes is store.Indexes<Text, Private<Pledge>> {
  fn add_keys(edit self, _id: Text, row: Private<Pledge>) {
    pledge = row.read_for_index(@open)
    @giver.add(row.owner)
    @ingredient.add(pledge.ingredient_id)
    if pledge.standing is :open { @open.add((pledge.ingredient_id, pledge.due)) }
  }
}

// `is_last` says that no more of the pledge is coming, even if this is less than was pledged.
pub data Delivery { pledge_id: Text, is_last: Bool }

// Something that has arrived. It has a `delivery` if it was pledged.
pub data Gift {
  ingredient_id: Text,
  amount: Amount,
  arrived: Date,
  use_by: Date,
  written_off: Portion = 0,
  delivery: Delivery? = none,
} where arrived <= use_by and written_off <= amount

pub data GiftIndexes { ingredient: store.Index<Text>, pledge: store.Index<Text> }

pub GiftIndexes is store.Indexes<Text, Gift> {
  fn add_keys(edit self, _id: Text, gift: Gift) {
    @ingredient.add(gift.ingredient_id)
    if gift.delivery is some(delivery) { @pledge.add(delivery.pledge_id) }
  }
}

// `zone` is a name such as "Asia/Kolkata", or none until a coordinator has chosen one.
pub data Kitchen { name: Title = "Our gurdwara", drop_off: Note = "", zone: Text? = none }

pub type State {
  pub kitchen: Kitchen = Kitchen {},
  pub names: store.Table<Text, Private<UserName>> = store.Table(),  // by user id
  pub ingredients: store.Table<Text, Ingredient, store.InMemory, IngredientIndexes> = store.Table(),
  pub meals: store.Table<Text, Meal, store.InMemory, MealIndexes> = store.Table(),
  pub pledges: store.Table<Text, Private<Pledge>, store.InMemory, PledgeIndexes> = store.Table(),
  pub gifts: store.Table<Text, Gift, store.InMemory, GiftIndexes> = store.Table(),
}

pub State is store.Tables

// The date in the kitchen.
pub fn State.today(self, now: Moment) -> Date {
  tzdata.load(@kitchen.zone else "UTC")?.to_local(now).date else time.date(now)
}

pub fn State.is_in_use(self, ingredient_id: Str) -> Bool {
  @meals.count_by(it => it.ingredient, ingredient_id) > 0
    or @pledges.count_by(it => it.ingredient, ingredient_id) > 0
    or @gifts.count_by(it => it.ingredient, ingredient_id) > 0
}

pub const database = saved_state.Database<State>.new()

// Users sign in with an email address that they've shown is theirs. Their session is in a cookie.
pub const store_options: saved_state.Options = saved_state.Options {
  members: members.Options {
    token_transport: :cookie,
    names: :confirmed_emails,
    top_role: Role.admin.rank(),  // so that an admin who leaves can be removed by another
  },
}

pub State is saved_state.Stored {
  keeps_members = true
  keeps_jobs = true
  staff_role = Role.coordinator.rank()  // The lowest rank for an export that takes `Staff`.

  // This runs after every change, whichever mutation, job or sign-up made it. If a rule is broken,
  // nothing is saved. Each `proved require` has `stet prove` show that no mutation can break one.
  fn rules(before: State, after: State, edit tx: saved_state.Tx) {
    State { kitchen, names, ingredients, meals, pledges, gifts } = after
    is_coordinator = tx.role >= Role.coordinator.rank()

    only_own_name = names.all_changes(before.names, (member_id, _, _) => member_id == tx.user_id)
    tx.guard_rule("only a coordinator sets someone else's name", only_own_name or is_coordinator)

    same_plans = kitchen == before.kitchen
      and ingredients.all_changes(before.ingredients, (_, _, _) => false)
      and meals.all_changes(before.meals, (_, _, _) => false)
    kept_plans =
      tx.keeps_rule("only a coordinator changes the kitchen's plans", same_plans or is_coordinator)
    proved require kept_plans

    // Served meals account for what has left the store, so losing one would count its food again.
    today = before.today(tx.now)
    past_stays = meals.all_changes(before.meals, (_, old_meal, new_meal) => {
      old_meal?.date == new_meal?.date
        or ((old_meal?.date else today) >= today and (new_meal?.date else today) >= today)
    })

    kept_past =
      tx.keeps_rule("no meal is put on a day that has passed, or taken off one", past_stays)
    proved require kept_past

    is_storekeeper = tx.role >= Role.storekeeper.rank()
    same_store = gifts.all_changes(before.gifts, (_, _, _) => false)
    kept_store = tx.keeps_rule("only a storekeeper changes the store", same_store or is_storekeeper)
    proved require kept_store

    have_arrived = gifts.all_new_values(before.gifts, gift => gift.arrived, date => date <= today)
    kept_arrivals = tx.keeps_rule("no gift is recorded before it arrives", have_arrived)
    proved require kept_arrivals

    own_names = pledges.all_changes(before.pledges, (_, old_row, new_row) => {
      new_row?.owner == (old_row?.owner else tx.user_id)
    })

    kept_givers = tx.keeps_rule("a pledge is made in one's own name, and stays in it", own_names)
    proved require kept_givers

    own_terms = pledges.all_changes(before.pledges, (_, old_row, new_row) => {
      row = old_row else return true
      reader = private_rows.read_as(row.owner)
      was = row.read(reader) else return false
      row.owner == tx.user_id
        or (is_storekeeper and new_row?.read(reader) == Pledge { ..was, standing: :dropped })
    })

    kept_terms =
      tx.keeps_rule("only its giver changes a pledge, though a storekeeper may drop it", own_terms)
    proved require kept_terms

    not_backdated = pledges.all_new_values(
      before.pledges,
      row => row.read(private_rows.read_as(row.owner))?.due,
      due => (due else today) >= today,
    )
    kept_dates = tx.keeps_rule("no pledge is put on a day that has passed", not_backdated)
    proved require kept_dates

    are_awaited = gifts.all_new_values(
      before.gifts,
      gift => (gift.delivery?.pledge_id, gift.ingredient_id),
      ((pledge_id, ingredient_id)) => {
        id = pledge_id else return true
        row = before.pledges.get(id) else return false
        pledge = row.read(private_rows.read_as(row.owner)) else return false
        pledge.ingredient_id == ingredient_id and still_to_come(pledge, progress_of(before, id)) > 0
      },
    )
    kept_receipts = tx.keeps_rule("a pledge that has arrived isn't received again", are_awaited)
    proved require kept_receipts

    same_units = ingredients.all_changes(before.ingredients, (id, was, now) => {
      was is none or was?.unit == now?.unit or not after.is_in_use(id)
    })

    kept_units =
      tx.keeps_rule("an ingredient that's in use stays, and so does its unit", same_units)
    proved require kept_units
  }
}
