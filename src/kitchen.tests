import test_tabs { css }
import server/scenarios { TestClient, kill, start, wait }
import ./account { joined, signed_in }
import ./helpers { alone, gaps, hour, march, open_kitchen, pledge }
import ./main { play }
import ./people { invited }
import ./meals

with scenarios

const unset = Settings { name: "Our gurdwara", drop_off: "", zone: none }

test "the day turns at midnight in the zone that a coordinator picks" with test_tabs {
  play(() => {
    (admin, ann) = (signed_in("admin"), joined("ann"))
    tab = admin.open_tab("/settings")
    tab.type("Time zone", "vancouver")
    tab.click(css("[role=option]", text: "America/Vancouver"))
    tab.click("Save")
    expect tab.is_visible("The settings are saved.")

    // A scene starts at 09:00 UTC, which is 01:00 in Vancouver.
    wait(21h)
    expect "{ann.send(Server.kitchen.about()).today}" == "2027-03-01"
    wait(3h)
    expect "{ann.send(Server.kitchen.about()).today}" == "2027-03-02"
    expect tab.has_text(css("main"), "Tuesday, March 2, 2027")
  })
}

test "a zone is found by part of its name, however that's typed" {
  play(() => {
    admin = signed_in("admin")
    search = each("são paulo", "SAO_PAULO", "ca/Sao P")
    expect admin.send(Server.kitchen.zones(search)) == ["America/Sao_Paulo"]
    expect admin.send(Server.kitchen.zones("")).size == 30
  })
}

fn move_to(admin: TestClient, zone: Text?) {
  was = admin.send(Server.kitchen.about()).settings
  _ = admin.send(Server.kitchen.update(Edit.of(was, Settings { ..was, zone })))
}

fn date_for(client: TestClient) -> Date { client.send(Server.kitchen.about()).today }

test "setting the zone back brings back no served meal or overdue pledge" {
  play(() => {
    kitchen = open_kitchen()
    admin = kitchen.admin
    kitchen.give(kitchen.atta, 10)
    served = admin.send(Server.meals.one(kitchen.plan("Monday", 1, [(kitchen.atta, 10)])))
    _ = kitchen.plan("Sunday", 7, [(kitchen.atta, 6)])
    _ = pledge(admin, kitchen.atta, 6, 1)

    // It's now 01:00 on March 2 in UTC, and 15:00 on March 1 in Honolulu.
    wait(16h)
    move_to(admin, each("Pacific/Honolulu", "America/Vancouver", "Pacific/Pago_Pago"))
    move_to(admin, "Pacific/Honolulu")
    kill()
    start([])
    expect admin.send(Server.meals.remove(alone(served), false)) fails e
      and e.message.contains("has passed")
    expect kitchen.plan("Too late", 1, [(kitchen.milk, 5)]) fails e and e.field == "date"
    expect date_for(admin) == march(2) and gaps(admin) == ["Atta 6 on 7"]

    // From then on, the day turns at midnight in Honolulu.
    wait(32h)
    expect date_for(admin) == march(2)
    wait(2h)
    expect date_for(admin) == march(3)
  })
}

test "the clock waits for a zone that's a few hours behind, and then follows it" {
  play(() => {
    kitchen = open_kitchen()
    kitchen.give(kitchen.atta, 10)
    wait(4h)
    move_to(kitchen.admin, "America/New_York")
    for expected in [13, 13, 14] {
      expect kitchen.admin.send(Server.kitchen.present()).minute() == hour(expected)
      wait(3h)
    }
  })
}

test "a kitchen with no records yet takes its zone's date, even if that's earlier" {
  play(() => {
    admin = open_kitchen().admin
    move_to(admin, "Pacific/Honolulu")
    expect date_for(admin) == Date.of(2027, 2, 28)
  })
}

test "an unknown zone is refused, and so is anyone below a coordinator" with test_tabs {
  play(() => {
    to_mars = Server.kitchen.update(Edit.of(unset, Settings { ..unset, zone: "Mars/Olympus" }))
    expect signed_in("admin").send(to_mars) fails e
      and e.message == "Choose a time zone from the list."

    (sam, _) = invited("sam", :storekeeper)
    renaming = Server.kitchen.update(Edit.of(unset, Settings { ..unset, name: "Sam's" }))
    expect sam.send(renaming) fails e and e.kind is :forbidden
    expect sam.open_tab("/settings").is_visible("This screen is for kitchen coordinators.")
  })
}
