// The tests that `State.rules` makes of each change, given the State `before` it and `after`. Each
// looks only at the rows that changed.
import time { Date }
import server/private_rows { Private }
import ../share/amounts { Portion, Quantity }
import ../share/clock { KitchenTime }
import ./food { Part, Row, Source }
import ./leftovers { left_of }
import ./pledge_rules { progress_of, still_to_come }
import ./state { CountLine, Freezing, Gift, Need, Pledge, State, returned_write_off }
import ./plan_inputs

// The claim in main.stet keeps any query from calling this.
fn inside(row: Private<Pledge>) -> read Pledge? {
  from row

  row.read(private_rows.read_as(row.owner))
}

pub fn only_name_of(before: State, after: State, user_id: Str) -> Bool {
  after.names.all_changes(before.names, (id, _, _) => id == user_id)
}

// ## Meals and ingredients

pub fn leave_plans(before: State, after: State) -> Bool {
  after.kitchen == before.kitchen
    and after.ingredients.all_changes(before.ingredients, (_, _, _) => false)
    and after.meals.all_changes(before.meals, (_, _, _) => false)
}

// A new kitchen starts out in UTC, and has nothing to lose by taking its real time.
pub fn leave_time_passed(before: State, after: State, now: Moment) -> Bool {
  after.kitchen == before.kitchen
    or not before.has_records()
    or after.clock(now) >= before.clock(now)
}

// Served meals account for what has left the store, so losing one would count its food again.
pub fn leave_past_meals(before: State, after: State, today: Date) -> Bool {
  after.meals.all_changes(before.meals, (_, was, now) => {
    was?.date == now?.date or ((was?.date else today) >= today and (now?.date else today) >= today)
  })
}

// A plan reads one amount of an ingredient from each meal, so a second would never be asked for.
pub fn list_each_once(before: State, after: State) -> Bool {
  after.meals.all_new_values(before.meals, meal => meal.needs, needs => are_distinct(needs))
}

fn are_distinct(needs: [Need]) -> Bool {
  claim result == every i in 0..needs.size {
    every j in 0..i { needs[i].ingredient_id != needs[j].ingredient_id }
  }

  var listed = Set<Text>()
  for need in needs {
    if not listed.add(need.ingredient_id) { return false }
  }

  true
}

pub fn leave_used_units(before: State, after: State) -> Bool {
  after.ingredients.all_changes(before.ingredients, (id, was, now) => {
    was is none or was?.unit == now?.unit or not after.is_in_use(id)
  })
}

pub fn name_only_listed(before: State, after: State) -> Bool {
  listed = after.ingredients
  after.meals.all_new_values(
    before.meals,
    meal => meal.needs,
    needs => needs.all(need => listed.has(need.ingredient_id)),
  )
    and after.gifts.all_new_values(before.gifts, gift => gift.ingredient_id, id => listed.has(id))
    and after.counts.all_new_values(
      before.counts,
      count => count.ingredient_id,
      id => listed.has(id),
    )
    and after.pledges.all_new_values(
      before.pledges,
      row => copy inside(row),
      pledge => listed.has(pledge?.ingredient_id else ""),
    )
}

// ## Gifts

pub fn leave_store(before: State, after: State) -> Bool {
  after.gifts.all_changes(before.gifts, (_, _, _) => false)
    and after.counts.all_changes(before.counts, (_, _, _) => false)
}

pub fn record_only_arrived(before: State, after: State, present: KitchenTime) -> Bool {
  after.gifts.all_new_values(
    before.gifts,
    gift => (gift.arrived, gift.arrived_at),
    arrived => arrived <= (present.date, present.time),
  )
}

// If the gift's amount or dates change too, what's left goes by the new ones.
pub fn write_off_only_left(before: State, after: State, present: KitchenTime) -> Bool {
  after.gifts.all_changes(before.gifts, (id, was, now) => {
    gift = now else return true
    earlier: Portion =
      was.map(it => it.written_off + returned_write_off(it.freezings, gift.freezings)) else 0
    if gift.written_off <= earlier { return true }
    unspilled = Row.gift(id, Gift { ..gift, written_off: earlier })
    gift.written_off - earlier
      <= left_of(before, Part { source: :gift(id) }, present, supposing: unspilled)
  })
}

pub fn receive_only_awaited(before: State, after: State) -> Bool {
  after.gifts.all_new_values(
    before.gifts,
    gift => (gift.delivery?.pledge_id, gift.ingredient_id),
    ((pledge_id, ingredient_id)) => {
      id = pledge_id else return true
      row = before.pledges.get(id) else return false
      pledge = inside(row) else return false
      pledge.ingredient_id == ingredient_id and still_to_come(pledge, progress_of(before, id)) > 0
    },
  )
}

// A gift that stopped naming its pledge would be counted both as arrived and as awaited.
pub fn keep_gifts_in_place(before: State, after: State) -> Bool {
  after.gifts.all_changes(before.gifts, (_, was, now) => {
    (some(old_gift), some(new_gift)) = (was, now) else return true
    old_gift.ingredient_id == new_gift.ingredient_id
      and old_gift.delivery?.pledge_id == new_gift.delivery?.pledge_id
  })
}

pub fn reopen_on_deleting(before: State, after: State) -> Bool {
  after.gifts.all_changes(before.gifts, (_, was, now) => {
    pledge_id = was?.delivery?.pledge_id else return true
    now is not none or not progress_of(after, pledge_id).is_finished
  })
}

// ## Counts

pub fn count_only_by_now(before: State, after: State, present: KitchenTime) -> Bool {
  after.counts.all_new_values(
    before.counts,
    count => (count.date, count.time),
    counted => counted <= (present.date, present.time),
  )
}

pub fn write_off_only_left_of_lines(before: State, after: State, present: KitchenTime) -> Bool {
  after.counts.all_changes(before.counts, (id, _, now) => {
    leftovers.overdraft_of(before, id, now else return true, present) is none
  })
}

pub fn keep_counts_in_place(before: State, after: State) -> Bool {
  after.counts.all_changes(before.counts, (_, was, now) => {
    was is none or now is none or was?.ingredient_id == now?.ingredient_id
  })
}

// ## Frozen food

pub fn freeze_only_left(before: State, after: State, present: KitchenTime) -> Bool {
  after.gifts.all_changes(before.gifts, (id, was, now) => {
    gift = now else return true
    change = FreezerChange {
      source: :gift(id),
      ingredient_id: gift.ingredient_id,
      own_date: gift.use_by,
      was: was?.freezings else [],
      now: gift.freezings,
    }

    change.takes_only_left(before, present)
  })
}

pub fn freeze_only_left_of_lines(before: State, after: State, present: KitchenTime) -> Bool {
  after.counts.all_changes(before.counts, (id, was, now) => {
    count = now else return true
    saved = was?.lines else []
    count.lines.all(line => {
      if keeps_freezings(saved, line) { return true }
      at = saved.find_where(it => it.id == line.id) else return false
      change = FreezerChange {
        source: :line(id, at),
        ingredient_id: count.ingredient_id,
        own_date: line.use_by,
        was: saved[at].freezings,
        now: line.freezings,
      }

      change.takes_only_left(before, present)
    })
  })
}

// Whether a line has no freezings, or just those that it was saved with.
fn keeps_freezings(saved: [CountLine], line: CountLine) -> Bool {
  line.freezings.is_empty() or saved.any(it => it.id == line.id and it.freezings == line.freezings)
}

// How one source's freezings have changed. The rules read this from the rows for themselves, so
// that they don't share a slip in how the freezer does.
data FreezerChange {
  source: Source,
  ingredient_id: Text,
  own_date: Date,
  was: List<Freezing>,
  now: List<Freezing>,
}

// Whether each freezing is as it was, or is a new one or a correction that takes only what's left.
fn FreezerChange.takes_only_left(self, db: State, present: KitchenTime) -> Bool {
  if @now.size > @was.size {
    return @now.size == @was.size + 1
      and @now.all(it => @was.has(it) or @allows_new(db, it, present))
  }

  @now.all(it => @was.has(it) or @allows_correction(db, it, present))
}

fn FreezerChange.allows_new(self, db: State, freezing: Freezing, present: KitchenTime) -> Bool {
  freezing.written_off == 0
    and freezing.use_by > @own_date
    and @can_take(db, freezing.amount, freezing.entered, present)
}

// If its amount or its date changes too, what's left to write off goes by the new ones.
fn FreezerChange.allows_correction(self, db: State, now: Freezing, present: KitchenTime) -> Bool {
  at = @was.find_where(it => it.id == now.id) else return false
  (was, part) = (@was[at], Part { source: @source, freezing: at })
  more: Quantity = now.amount - was.amount
  now.entered == was.entered
    and (now.use_by == was.use_by or now.use_by > @own_date)
    and (more <= 0 or @can_take(db, more, now.entered, present))
    and (now.written_off <= was.written_off
      or now.written_off - was.written_off
        <= left_of(db, part, present, supposing: @source.refrozen(db, at, now.amount, now.use_by)))
}

// Whether that much is left unfrozen, with no meal that a freezing entered then would pass over.
fn FreezerChange.can_take(
  self,
  db: State,
  amount: Quantity,
  entered: KitchenTime,
  present: KitchenTime,
) -> Bool {
  amount <= left_of(db, Part { source: @source }, present)
    and not plan_inputs.has_meal_between(db, @ingredient_id, @own_date, entered)
}

// ## Pledges

// This also stops a pledge from being removed.
pub fn keep_givers(before: State, after: State, user_id: Text) -> Bool {
  after.pledges.all_changes(
    before.pledges,
    (_, was, now) => now?.owner == (was?.owner else user_id),
  )
}

pub fn leave_others_terms(before: State, after: State, user_id: Str, may_drop: Bool) -> Bool {
  after.pledges.all_changes(before.pledges, (_, was, now) => {
    old_row = was else return true
    (some(old_pledge), some(new_row)) = (inside(old_row), now) else return false
    old_row.owner == user_id
      or (may_drop and inside(new_row) == Pledge { ..old_pledge, standing: :dropped })
  })
}

// Its gap may have been filled since it was canceled, and its deliveries are of one ingredient.
pub fn keep_pledges_in_place(before: State, after: State) -> Bool {
  after.pledges.all_changes(before.pledges, (_, was, now) => {
    (some(old_row), some(new_row)) = (was, now) else return true
    (some(old_pledge), some(new_pledge)) = (inside(old_row), inside(new_row)) else return false
    old_pledge.ingredient_id == new_pledge.ingredient_id
      and (old_pledge.standing is :open or new_pledge.standing == old_pledge.standing)
  })
}

pub fn pledge_only_ahead(before: State, after: State, today: Date) -> Bool {
  after.pledges.all_new_values(
    before.pledges,
    row => inside(row)?.due,
    due => (due else today) >= today,
  )
}
