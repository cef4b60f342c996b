import calls { Edit, Seen }
import server/access_test { Customer }
import server/scenarios { Reply, TestClient, anonymous, wait }
import server/two_worlds
import ../share/amounts { Amount }
import ../share/clock { KitchenTime }
import ./account { joined, signed_in }
import ./helpers {
  alone, arrival, found, gaps, hour, is_frozen, lunch, march, open_kitchen, pledge, row, row_where,
  sheet,
}
import ./ingredients
import ./lots { Lot }
import ./main { play }
import ./people { invited }
import ./state { Title }
import ./meals
import ./counts
import ./expected
import ./freezer
import ./gifts
import ./pledges
import ./deliveries
import ./schedule

// This fails if a user can see or change what's another's, or use what's only for staff. It finds
// each export by itself. What the app is meant to share is listed here.
test "each route keeps users apart" with scenarios {
  set_time_limit(5m)
  access_test.run(play, set_up_users, [
    :shared("/_calls/account/join"),
    :shared("/_calls/reset/*"),
    :shared("/_calls/ingredients/list /_calls/meals/one /_calls/schedule/* /_calls/needs/board"),
    :shared("/_calls/kitchen/about /_calls/kitchen/present /_calls/kitchen/zones"),
    :shared_input("/_calls/pledges/make /_calls/pledges/preview", "ingredient_id"),
  ])
}

// The test above lets a `:shared` route send anything. This one plays a scene twice, changing only
// a secret, and fails if any route then sends an outsider something different.
test "only staff can tell what a member's email address is" with scenarios {
  set_time_limit(5m)
  two_worlds.run(play, worlds => {
    (admin, (bo, _)) = (signed_in("admin"), invited("bo"))
    _ = worlds.secretly_either(
      owner: admin,
      outsiders: [copy bo, anonymous()],
      () => admin.post_call(Server.people.invite("Ann", "ann@example.com", :member)),
      () => admin.post_call(Server.people.invite("Ann", "amy@example.com", :member)),
    )

    try_calls_with_times(bo)
  })
}

test "a member can't tell who made a pledge, before it arrives or after" with scenarios {
  set_time_limit(5m)
  has_arrived = each(false, true)
  two_worlds.run(play, worlds => {
    (kitchen, ann, bo, cy) = (open_kitchen(), joined("ann"), joined("bo"), joined("cy"))
    _ = kitchen.plan("Sunday", 7, [(kitchen.atta, 30)])
    _ = pledge(cy, kitchen.atta, 5, 4)
    pledging = Server.pledges.make(kitchen.atta, 0, pledges.Terms { amount: 10, due: march(6) })
    _ = worlds.secretly_either(
      owner: ann,
      outsiders: [copy cy, anonymous()],
      () => ann.post_call(pledging),
      () => bo.post_call(pledging),
    )

    seen = Seen.of(kitchen.admin.send(Server.deliveries.awaited())[1].pledge)
    if has_arrived {
      kitchen.admin.send(Server.deliveries.receive(seen, arrival(10), false))
    }

    expect cy.send(Server.pledges.withdraw(seen)) fails e and e.kind is :not_found
    terms = pledges.Terms { amount: 30, due: march(6) }
    _ = cy.send(Server.pledges.preview(kitchen.atta, terms, none))
    expect cy.send(Server.pledges.preview(kitchen.atta, terms, seen.value.id)) fails e
      and e.kind is :not_found
    try_calls_with_times(cy)
  })
}

// What becomes of a pledge. Each is for a different amount, by which it's found.
table Story       | amount: Amount | day: Int {
  overdue         | 11             | 1
  changed         | 12             | 3
  withdrawn       | 13             | 4
  dropped         | 14             | 4
  partly_received | 15             | 5
  received_short  | 16             | 5
  reopened        | 17             | 6
}

fn terms_of(story: Story) -> pledges.Terms {
  pledges.Terms { amount: story.amount, due: march(story.day) }
}

// Makes a pledge for each story, and takes the steps that are its giver's.
fn pledge_each_story(giver: TestClient, ingredient_id: Str) -> Reply {
  for story in Story.all {
    (id, terms) = (pledge(giver, ingredient_id, story.amount, story.day), terms_of(story))
    if story is :withdrawn {
      giver.send(Server.pledges.withdraw(Seen.of(pledges.OpenPledge { id, terms })))
    } else if story is :changed {
      _ = giver.send(Server.pledges.change(id, 0, Edit.of(terms, pledges.Terms {
        amount: 20,
        due: march(7),
      })))
    }
  }

  giver.post_call(Server.pledges.mine())
}

// Takes the storekeeper's steps.
fn handle_each_story(keeper: TestClient) {
  for it in keeper.send(Server.deliveries.awaited()) {
    seen = Seen.of(it.pledge)
    match Story.all.first_where(story => terms_of(story) == it.pledge.terms) else continue {
      :dropped => keeper.send(Server.deliveries.drop(seen))
      :partly_received => keeper.send(Server.deliveries.receive(seen, arrival(4), true))
      :received_short => keeper.send(Server.deliveries.receive(seen, arrival(5), false))
      :reopened => {
        keeper.send(Server.deliveries.receive(seen, arrival(6, use_by: march(2)), false))
        keeper.send(Server.gifts.remove(row(keeper, 0)))
      }
      else => {}
    }
  }
}

// Ann has another pledge in both worlds, so there's one giver more in the second. That would also
// show a count of givers, or a total for each.
test "a member can't tell whose pledge is overdue, changed, canceled or partly received"
    with scenarios {
  set_time_limit(5m)
  two_worlds.run(play, worlds => {
    (kitchen, ann, bo, cy) = (open_kitchen(), joined("ann"), joined("bo"), joined("cy"))
    meal_id = kitchen.plan("Sunday", 7, [(kitchen.atta, 200)])
    _ = pledge(ann, kitchen.atta, 3, 4)
    own_id = pledge(cy, kitchen.atta, 5, 4)
    _ = worlds.secretly_either(
      owner: ann,
      outsiders: [copy cy, anonymous()],
      () => pledge_each_story(ann, kitchen.atta),
      () => pledge_each_story(bo, kitchen.atta),
    )

    handle_each_story(kitchen.admin)
    wait(24h)
    expect gaps(cy) == ["Atta 135 on 7"]
    _ = cy.send(Server.schedule.sheet(meal_id))
    _ = cy.send(Server.pledges.preview(kitchen.atta, terms_of(:reopened), own_id))
    for it in kitchen.admin.send(Server.deliveries.awaited()) {
      if it.pledge.id != own_id { try_taking_over(cy, kitchen.atta, it.pledge) }
    }

    try_calls_with_times(cy)
  })
}

// These only get past their first check if the id and the terms agree.
fn try_taking_over(member: TestClient, ingredient_id: Str, open: pledges.OpenPledge) {
  (id, terms, seen) = (open.id, open.terms, Seen.of(open))
  expect member.send(Server.pledges.preview(ingredient_id, terms, id)) fails e
    and e.kind is :not_found
  expect member.send(Server.pledges.change(id, 0, Edit.of(terms, terms))) fails e
    and e.kind is :not_found
  expect member.send(Server.pledges.withdraw(seen)) fails e and e.kind is :not_found
  expect member.send(Server.deliveries.drop(seen)) fails e and e.kind is :forbidden
  expect member.send(Server.deliveries.receive(seen, arrival(1), true)) fails e
    and e.kind is :forbidden
}

// `two_worlds` can't make up a time of day, so the scenes make these calls for it.
fn try_calls_with_times(member: TestClient) {
  meal = meals.Meal { id: "any", details: lunch("Lunch", 9, []) }
  noon = KitchenTime { date: march(1), time: hour(12) }
  record = gifts.Record { arrival: arrival(1), written_off: 0 }
  lot = Lot { id: "any", arrival: arrival(1), written_off: 0, left: 1 }
  open = pledges.OpenPledge { id: "any", terms: terms_of(:overdue) }
  frozen = freezer.Record { amount: 2, use_by: march(31), written_off: 0 }
  counted = counts.Record { date: march(1), time: hour(9), lines: [] }
  details = ingredients.Details { name: "Any", unit: :cans, keeps_days: 1 }
  count = counts.SavedCount {
    id: "any",
    ingredient: ingredients.Ingredient { id: "any", details },
    record: counted,
  }

  for client in [copy member, anonymous()] {
    expect client.send(Server.meals.add(meal.details, :once, none)) fails _
    expect client.send(Server.meals.update(meal.id, Edit.of(meal.details, meal.details))) fails _
    expect client.send(Server.meals.remove(alone(meal), false)) fails _
    expect client.send(Server.gifts.missed_meals("any", noon)) fails _
    expect client.send(Server.gifts.including_count("any", noon)) fails _
    expect client.send(Server.gifts.record("any", lot.arrival)) fails _
    expect client.send(Server.gifts.correct(lot.id, Edit.of(record, record))) fails _
    expect client.send(Server.gifts.write_off(Seen.of(lot), 1)) fails _
    expect client.send(Server.gifts.remove(Seen.of(lot))) fails _
    expect client.send(Server.deliveries.receive(Seen.of(open), lot.arrival, false)) fails _
    expect client.send(Server.counts.save(sheet(1, hour(9), [found("any", [])]))) fails _
    expect client.send(Server.counts.question(sheet(1, hour(9), [found("any", [])]))) fails _
    expect client.send(Server.expected.shelves(noon)) fails _
    expect client.send(Server.counts.correct(count.id, Edit.of(counted, counted))) fails _
    expect client.send(Server.counts.write_off(Seen.of(lot), 1)) fails _
    expect client.send(Server.counts.remove(Seen.of(count))) fails _
    expect client.send(Server.freezer.freeze(Seen.of(lot), 1, march(31))) fails _
    expect client.send(Server.freezer.write_off(Seen.of(lot), 1)) fails _
    expect client.send(Server.freezer.correct(lot, Edit.of(frozen, frozen))) fails _
    expect client.send(Server.freezer.undo(Seen.of(lot))) fails _
  }
}

// List what a lower role may use after `except`, so that a route that's added later is refused too.
const only_for_admins = """
  /_calls/people/* except /_calls/people/list /_calls/people/invite /_calls/people/withdraw
  /_calls/people/set_disabled
  """

const only_for_coordinators = """
  /_calls/people/* /_calls/kitchen/update /_calls/ingredients/* /_calls/meals/*
  except /_calls/ingredients/list /_calls/meals/one
  """

// This is called for each of two users, on one server. If the test can't make an export work, it
// prints a line to add here, and a release waits for that.
fn set_up_users(name: Str) -> Customer {
  (user, signed_out, admin) = (joined(name), joined("old-{name}"), signed_in("admin"))
  expect signed_out.post("/_calls/sign_out", "").status() == 204
  ((clerk, _), (leaver, leaver_id)) =
    (invited("clerk-{name}", :coordinator), invited("left-{name}", :coordinator))
  (keeper, _) = invited("keeper-{name}", :storekeeper)
  stock_the_kitchen(admin, user, name)
  Customer {
    people: [user],
    staff: [copy admin, copy clerk, copy keeper],  // They may see every user's data.
    staff_only: [
      "/_calls/people/*",
      "/_calls/ingredients/* except /_calls/ingredients/list",
      "/_calls/kitchen/update",
      "/_calls/gifts/*",
      "/_calls/counts/*",
      "/_calls/expected/*",
      "/_calls/freezer/*",
      "/_calls/deliveries/*",
      "/_calls/timeline/*",
      "/_calls/meals/* except /_calls/meals/one",
    ],
    refused: [
      (signed_out, "/_calls/account/me"),
      (clerk, only_for_admins),
      (keeper, only_for_coordinators),
    ],
    leavers: [(leaver, admin.new_call(Server.people.set_disabled(leaver_id, true)))],
  }
}

// The test takes these calls as its examples of what each export accepts.
fn stock_the_kitchen(admin: TestClient, user: TestClient, name: Str) {
  // Ingredients are everyone's, so their names don't have the user's in them.
  title = Title.of("Dal {name.size}") else panic("the test's names are short")
  dal = admin.send(Server.ingredients.add(ingredients.Details {
    name: title,
    unit: :kilograms,
    keeps_days: 90,
  }))

  details = lunch(title, 20, [(dal, 50)])
  for repeat in [meals.Repeat.daily, meals.Repeat.weekly] {
    _ = admin.send(Server.meals.add(details, repeat, march(21)))
  }

  spare_meal = admin.send(Server.meals.add(details, :once, none))
  admin.send(Server.meals.remove(alone(admin.send(Server.meals.one(spare_meal))), true))
  meal = admin.send(Server.meals.add(details, :once, none))
  _ = admin.send(Server.meals.update(meal, Edit.of(details, details)))
  admin.send(Server.counts.save(sheet(1, hour(8), [found(dal, [(10, march(31))])])))
  admin.send(Server.gifts.record(dal, arrival(10, use_by: march(30), at: hour(9))))
  earlier = sheet(1, hour(7), [found(dal, [])])
  stamp = admin.send(Server.counts.question(earlier))?.stamp else never
  admin.send(Server.counts.save(earlier, counts.Answer { stamp, timing: :as_on_sheet }))
  terms = pledges.Terms { amount: 5, due: march(10) }
  (first, second) = (pledge(user, dal, 5, 10), pledge(user, dal, 5, 10))
  _ = user.send(Server.pledges.preview(dal, terms, first))
  _ = user.send(Server.pledges.change(first, 0, Edit.of(terms, terms)))
  user.send(Server.pledges.withdraw(Seen.of(pledges.OpenPledge { id: second, terms })))
  third = pledges.OpenPledge { id: pledge(user, dal, 5, 10), terms }
  admin.send(Server.deliveries.receive(Seen.of(third), arrival(5), false))
  _ = admin.send(Server.expected.shelves(KitchenTime { date: march(1), time: hour(9) }))
  [gift, counted] =
    admin.send(Server.gifts.list(false)).filter(it => it.ingredient.id == dal) else never
  _ = admin.send(Server.counts.one(counted.lot.counted?.count_id else never))
  admin.send(Server.counts.write_off(Seen.of(counted.lot), 1))
  record = gifts.Record { arrival: gift.lot.arrival, written_off: 0 }
  _ = admin.send(Server.gifts.correct(gift.lot.id, Edit.of(record, record)))
  admin.send(Server.gifts.write_off(Seen.of(gift.lot), 1))
  admin.send(Server.freezer.freeze(row_where(admin, lot => lot.id == gift.lot.id), 2, march(31)))
  frozen = freezer.Record { amount: 2, use_by: march(31), written_off: 0 }
  seen = row_where(admin, is_frozen)
  _ = admin.send(Server.freezer.correct(seen.value, Edit.of(frozen, frozen)))
  admin.send(Server.freezer.write_off(seen, 1))
  admin.send(Server.freezer.undo(row_where(admin, is_frozen)))
}
