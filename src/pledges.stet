// A member's own pledges.
import calls { Edit, Seen }
import time { Date }
import server/backend { Now, Tx, User }
import server/private_rows { Private }
import ../share/amounts { Amount, Quantity, Unit, amount_text }
import ../share/clock { KitchenTime }
import ./access
import ./definitions
import ./dates
import ./ingredients { Ingredient }
import ./needs { MealAmount }
import ./plan
import ./pledge_rules { Progress, progress_of, still_to_come }
import ./state { Pledge, State }

// What's still to be brought, and when.
pub data Terms { amount: Amount, due: Date }

// A pledge of which some is still to come, whether or not it's overdue.
pub data OpenPledge { key id: Text, terms: Terms }

pub type Status = open(pledge: OpenPledge) | delivered | withdrawn | dropped

pub data OwnPledge {
  key id: Text,
  ingredient: Ingredient,
  amount: Quantity,
  due: Date,
  delivered: Quantity,
  status: Status,
}

// Returns none if nothing more is to come.
pub fn as_open(db: State, id: Str, pledge: Pledge) -> OpenPledge? {
  amount = try Amount.of(still_to_come(pledge, progress_of(db, id)))
  OpenPledge { id, terms: Terms { amount, due: pledge.due } }
}

fn status_of(db: State, id: Str, pledge: Pledge) -> Status {
  match pledge.standing {
    :open => if as_open(db, id, pledge) is some(open) { :open(open) } else { :delivered }
    :withdrawn => :withdrawn
    :dropped => :dropped
  }
}

// Lists them in the order of their dates.
export query mine(user: User, db: State) -> List<OwnPledge> {
  claim if succeeds {
    every i in 1..result.size { result[i - 1].due <= result[i].due }
  }

  describe(db, access.pledges_by(db, user.id))
}

fn describe(db: State, own: [(Text, Pledge)]) -> List<OwnPledge> {
  own.sorted_by(((_, pledge)) => pledge.due).map(((id, pledge)) => OwnPledge {
    id,
    ingredient: Ingredient(pledge.ingredient_id, ingredients.find(db, pledge.ingredient_id)),
    amount: pledge.amount,
    due: pledge.due,
    delivered: progress_of(db, id).delivered,
    status: status_of(db, id, pledge),
  })
}

// How much a pledge would shrink each meal's gap. No planned meal needs the `extra`.
pub data Effect { helps: List<MealAmount>, extra: Quantity, unit: Unit }

// `replacing` is the caller's pledge that these terms would take the place of, if any.
export query preview(
  user: User,
  db: State,
  now: Now,
  ingredient_id: Text,
  terms: Terms,
  replacing: Text?,
) -> Effect {
  if replacing is some(id) { _ = access.own_pledge(db, user.id, id) }
  effect_of(db, ingredient_id, terms, replacing, db.clock(now))
}

// A pledge can also help a meal that it's too old for, by freeing food that keeps longer. So this
// compares the whole plan with it and without it.
fn effect_of(
  db: State,
  ingredient_id: Str,
  terms: Terms,
  replacing: Text?,
  present: KitchenTime,
) -> Effect {
  current = plan.for_ingredient(db, ingredient_id, present)
  effect_on(db, current, ingredient_id, terms, replacing, present.date)
}

fn effect_on(
  db: State,
  current: plan.Plan,
  ingredient_id: Str,
  terms: Terms,
  replacing: Text?,
  today: Date,
) -> Effect {
  state.Ingredient { keeps_days, unit, .. } = ingredients.find(db, ingredient_id)
  others =
    current.supplies.filter(supply => supply.origin is not :pledge(id) or some(id) != replacing)
  proposed = Pledge { ingredient_id, amount: terms.amount, due: terms.due }
  var effect = Effect { helps: [], extra: terms.amount, unit }
  supply = pledge_rules.as_supply("", proposed, Progress {}, keeps_days, today) else return effect
  (without_it, with_it) =
    (plan.Plan(others, current.demands), plan.Plan(others + [supply], current.demands))
  for d, demand in with_it.demands {
    filled: Quantity = without_it.allocation.short[d] - with_it.allocation.short[d]
    effect.extra -= filled
    if filled > 0 { effect.helps.push(MealAmount(db, demand.meal_id, filled)) }
  }

  effect
}

// This is what stops two people who saw the same gap from both buying for it.
fn Effect.check_is_wanted(self, agreed_extra: Quantity) {
  claim succeeds == (@extra <= 0 or @extra <= agreed_extra)

  if @extra <= max(agreed_extra, 0) { return }
  wanted = @helps.sum(help => help.amount)
  how_much = if wanted == 0 {
    "None of this is"
  } else {
    "Only {amount_text(wanted, @unit)} of this is"
  }

  fail calls.invalid(
    "{how_much} still needed, so nothing was saved. Someone may have just pledged. Change the amount or the day, or tick the box to bring the extra anyway."
  )
}

// `agreed_extra` is how much the giver knows to be more than is needed.
export mutation make(
  edit db: State,
  edit tx: Tx,
  ingredient_id: Text,
  agreed_extra: Quantity,
  terms: Terms,
) -> Text {
  present = db.clock(tx.now)
  dates.check_is_coming(terms.due, present.date, "due")
  effect_of(db, ingredient_id, terms, none, present).check_is_wanted(agreed_extra)
  id = tx.new_id()
  pledge = Pledge { ingredient_id, amount: terms.amount, due: terms.due }
  db.pledges.insert(id, Private(tx.user_id, pledge))
  id
}

// Giving an overdue pledge a new date makes it count again.
export mutation change(
  edit db: State,
  edit tx: Tx,
  id: Text,
  agreed_extra: Quantity,
  new_terms: Edit<Terms>,
) -> Terms {
  present = db.clock(tx.now)
  saved = access.own_pledge(db, tx.user_id, id)
  terms = new_terms.over(expect_open(db, id, saved).terms)
  dates.check_is_coming(terms.due, present.date, "due")
  effect_of(db, saved.ingredient_id, terms, id, present).check_is_wanted(agreed_extra)
  Progress { delivered, not_coming, .. } = progress_of(db, id)
  amount = Amount.of(delivered + not_coming + terms.amount)
    else fail calls.invalid("That's too much for one pledge.", field: "amount")
  row = Private(tx.user_id, Pledge { ..saved, amount, due: terms.due })
  db.pledges.put(id, row)

  // This is for the store's rules.
  prove definitions.saved_pledge(old db, id) is some(was)
    and was.standing is :open
    and definitions.saved_pledge(db, id) == Pledge { ..was, amount, due: terms.due }
  terms
}

export mutation withdraw(edit db: State, edit tx: Tx, seen: Seen<OpenPledge>) {
  id = seen.value.id
  saved = access.own_pledge(db, tx.user_id, id)
  seen.check_unchanged(expect_open(db, id, saved))
  db.pledges.put(id, Private(tx.user_id, Pledge { ..saved, standing: :withdrawn }))
}

pub fn expect_open(db: State, id: Str, pledge: Pledge) -> OpenPledge {
  if pledge.standing is not :open { fail calls.invalid("That pledge has been canceled.") }
  as_open(db, id, pledge) else fail calls.invalid("That pledge has already arrived.")
}
