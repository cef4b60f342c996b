import test_tabs { css }
import server/scenarios { wait }
import ./account { joined, signed_in }
import ./main { play }
import ./people { invited }

with scenarios

const unset = Settings { name: "Our gurdwara", drop_off: "", zone: none }

test "the day turns at midnight in the zone that a coordinator picks" with test_tabs {
  play(() => {
    (admin, ann) = (signed_in("admin"), joined("ann"))
    tab = admin.open_tab("/settings")
    tab.type("Time zone", "vancouver")
    tab.click(css("[role=option]", text: "America/Vancouver"))
    tab.click("Save")
    expect tab.is_visible("The settings are saved.")

    // A scene starts at 09:00 UTC, which is 01:00 in Vancouver.
    wait(21h)
    expect "{ann.send(Server.kitchen.about()).today}" == "2027-03-01"
    wait(3h)
    expect "{ann.send(Server.kitchen.about()).today}" == "2027-03-02"
    expect tab.has_text(css("main"), "Tuesday, March 2, 2027")
  })
}

test "an unknown zone is refused, and so is anyone below a coordinator" with test_tabs {
  play(() => {
    to_mars = Server.kitchen.update(Edit.of(unset, Settings { ..unset, zone: "Mars/Olympus" }))
    expect signed_in("admin").send(to_mars) fails e
      and e.message == "Choose a time zone from the list."

    (sam, _) = invited("sam", :storekeeper)
    renaming = Server.kitchen.update(Edit.of(unset, Settings { ..unset, name: "Sam's" }))
    expect sam.send(renaming) fails e and e.kind is :forbidden
    expect sam.open_tab("/settings").is_visible("This screen is for kitchen coordinators.")
  })
}
