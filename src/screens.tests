// A kitchen in the middle of a busy week, for checking the layout and for taking screenshots.
import calls { Edit, Seen }
import test_tabs { css }
import server/scenarios { TestClient, wait }
import ../share/amounts { Amount }
import ./account { signed_in }
import ./counts
import ./expected
import ./freezer
import ./gifts
import ./helpers { TestKitchen, found, hour, lunch, march, pledge, sheet }
import ./ingredients
import ./kitchen { Settings }
import ./main { play }
import ./meals
import ./people { invited }
import ./state { Guests, Title, UserName }
import ./schedule

with scenarios, test_tabs

data Week { admin: TestClient, storekeeper: TestClient, member: TestClient, ids: Map<Text, Text> }

// It's Wednesday, March 3 when this returns.
fn busy_week() -> Week {
  admin = signed_in("admin")
  admin.send(Server.ingredients.add_staples())
  ids = Map.of(
    admin.send(Server.ingredients.list()),
    it => (Text(it.details.name.cut(' ').0), it.id),
  )
  was = admin.send(Server.kitchen.about()).settings
  settings = Settings {
    name: "Gurdwara Singh Sabha",
    drop_off: "Bring gifts to the kitchen's side door, between 7 am and 8 pm.",
    zone: "Europe/London",
  }

  _ = admin.send(Server.kitchen.update(Edit.of(was, settings)))
  week = Week {
    admin,
    storekeeper: invited("harjit", :storekeeper).0,
    member: invited("simran").0,
    ids,
  }

  week.plan_meals()
  week.take_gifts()
  wait(48h)
  onions = found(week.id("Onions"), [(4.5, march(6)), (28, march(20))])
  admin.send(Server.counts.save(sheet(3, hour(8), [onions])))
  lots = admin.send(Server.gifts.list(false))
  milk = lots.first_where(it => it.ingredient.id == week.id("Milk")) else never
  admin.send(Server.freezer.freeze(Seen.of(milk.lot), 4, march(31)))
  week
}

fn Week.id(self, name: Str) -> Text { @ids.get(name) else panic("that isn't a staple") }

fn Week.plan_weekly(self, title: Title, day: Int, at: Int, guests: Guests, needs: [(Str, Amount)]) {
  details = lunch(title, day, needs.map(((name, amount)) => (@id(name), amount)))
  _ = @admin.send(
    Server.meals.add(meals.Details { ..details, served_at: hour(at), guests }, :weekly, march(31))
  )
}

fn Week.plan_meals(self) {
  @plan_weekly("Tuesday evening langar", 2, 19, 120, [
    ("Atta", 12), ("Chana", 6), ("Onions", 5), ("Milk", 10),
  ])
  @plan_weekly("Sukhmani Sahib lunch", 4, 13, 80, [
    ("Atta", 8), ("Potatoes", 12), ("Tomatoes", 4), ("Yogurt", 6), ("Milk", 8),
  ])
  @plan_weekly("Sunday langar", 7, 12, 450, [
    ("Atta", 45), ("Urad", 20), ("Basmati", 25), ("Onions", 18), ("Ghee", 7.5), ("Milk", 40),
    ("Sugar", 12),
  ])
}

fn Week.take_gifts(self) {
  kitchen = TestKitchen { admin: @admin, atta: @id("Atta"), milk: @id("Milk") }
  given: [(Str, Amount, Int)] = [
    ("Atta", 30, 31), ("Atta", 20, 12), ("Chana", 25, 31), ("Onions", 40, 20), ("Milk", 24, 5),
    ("Basmati", 100, 31), ("Potatoes", 30, 16), ("Sugar", 50, 31), ("Ghee", 5, 31),
    ("Tomatoes", 3, 2),
  ]
  for (name, amount, use_by) in given { kitchen.give(@id(name), amount, use_by: use_by) }
  other = invited("balwinder").0
  _ = pledge(@member, @id("Milk"), 25, 6)
  _ = pledge(@member, @id("Yogurt"), 6, 2)
  _ = pledge(other, @id("Atta"), 10, 3)
  _ = pledge(other, @id("Urad"), 30, 5)
}

test "the store shows when a gift arrived, on a phone and a tablet too" {
  play(() => {
    tab = busy_week().storekeeper.open_tab("/store")
    tab.resize(each(360, 780), 740)
    expect tab.is_visible("24 L on Mon, Mar 1 at 12:00 AM")
  })
}

test "every screen fits a phone and a tablet" {
  set_time_limit(2m)
  play(() => {
    week = busy_week()
    meal = week.admin.send(Server.schedule.period(0)).meals[1].meal.id
    count = week.admin.send(Server.expected.past_counts(week.id("Onions")))[0].id
    tab = week.admin.open_tab("/")
    tab.resize(each(360, 780), 740)
    addresses: List<Text> = [
      "/",
      "/meals",
      "/meals/{meal}",
      "/meals/{meal}/edit",
      "/pledges",
      "/deliveries",
      "/store",
      "/store/count",
      "/store/counts?of={week.id("Onions")}",
      "/store/counts/{count}",
      "/store/{week.id("Atta")}",
      "/ingredients",
      "/settings",
      "/people",
    ]
    for address in addresses {
      tab.visit(address)
      expect tab.count(css("h1")) == 1 and not tab.overflows_horizontally(css("html"))
    }
  })
}
