import server/scenarios { wait }
import ./account { joined }
import ./helpers { lunch, march, open_kitchen }
import ./main { play }
import ./people { invited }

with scenarios

test "a repeat includes its last day, and nothing after it" {
  expect later_dates(march(7), :weekly, march(21), march(1)) == [march(14), march(21)]
  expect later_dates(march(7), :weekly, march(20), march(1)) == [march(14)]
  expect later_dates(march(7), :daily, march(9), march(1)) == [march(8), march(9)]
  expect later_dates(march(7), :once, march(9), march(1)).is_empty()
  expect later_dates(
    march(7),
    :daily,
    each(none, some(march(6)), Date.of(2207, 3, 9)),
    march(1),
  ) fails e and e.field == "until"
}

test "a meal can't list an ingredient twice, or one that doesn't exist" {
  play(() => {
    kitchen = open_kitchen()
    expect kitchen.plan("Lunch", 2, [(kitchen.atta, 1), (kitchen.atta, 2)]) fails e
      and e.message == "Atta is listed twice."
    expect kitchen.plan("Lunch", 2, [("saffron", 1)]) fails e and e.kind is :not_found
  })
}

test "once its day has passed, a meal can be corrected but not moved or deleted" {
  play(() => {
    kitchen = open_kitchen()
    (admin, id) = (kitchen.admin, kitchen.plan("Lunch", 1, [(kitchen.atta, 10)]))
    meal = admin.send(Server.meals.one(id))
    wait(24h)
    moving =
      Server.meals.update(id, Edit.of(meal.details, Details { ..meal.details, date: march(5) }))
    expect admin.send(moving) fails e and e.message.contains("can't be moved")
    expect admin.send(Server.meals.remove(Seen.of(meal))) fails e
      and e.message.contains("has passed")
    expect kitchen.plan("Too late", 1, []) fails e and e.message.contains("That day has passed")

    _ = admin.send(Server.meals.update(id, Edit.of(meal.details, lunch("Lunch", 1, [
      (kitchen.atta, 8),
    ]))))
    expect admin.send(Server.meals.one(id)).details.lines[0].amount == 8
  })
}

test "a screen that's out of date can't overwrite or delete a meal" {
  play(() => {
    kitchen = open_kitchen()
    (admin, id) = (kitchen.admin, kitchen.plan("Lunch", 3, []))
    (gurpreet, _) = invited("gurpreet", :coordinator)
    seen = admin.send(Server.meals.one(id))
    _ = gurpreet.send(Server.meals.update(id, Edit.of(seen.details, lunch("Wedding", 3, []))))
    expect admin.send(Server.meals.update(id, Edit.of(seen.details, lunch("Lunch", 4, [])))) fails e
      and e.code == "changed_elsewhere"
    expect admin.send(Server.meals.remove(Seen.of(seen))) fails e and e.code == "changed_elsewhere"
  })
}

test "nobody below a coordinator adds, changes or deletes a meal" {
  play(() => {
    kitchen = open_kitchen()
    meal = kitchen.admin.send(Server.meals.one(kitchen.plan("Lunch", 3, [])))
    change = Edit.of(meal.details, lunch("Mine", 3, []))
    for caller in [joined("ann"), invited("sam", :storekeeper).0] {
      expect caller.send(Server.meals.add(meal.details, :once, none)) fails e
        and e.kind is :forbidden
      expect caller.send(Server.meals.update(meal.id, change)) fails e and e.kind is :forbidden
      expect caller.send(Server.meals.remove(Seen.of(meal))) fails e and e.kind is :forbidden
    }
  })
}
