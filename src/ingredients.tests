import test_tabs { css }
import server/scenarios { anonymous }
import ./account { joined, signed_in }
import ./helpers { open_kitchen, pledge, table_rows }
import ./main { play }
import ./people { invited }

with scenarios

test "a coordinator adds ingredients, which are listed by name, once each" with test_tabs {
  play(() => {
    tab = signed_in("admin").open_tab("/ingredients")
    expect tab.is_visible("There are no ingredients yet.")
    for name in ["Rice", "atta", " RICE"] {
      tab.click("Add an ingredient")
      tab.type("Name", name)
      tab.type("Days it keeps", "90")
      tab.click("Add")
    }

    expect tab.is_visible("Rice is already on the list.")
    tab.click("Cancel")
    expect table_rows(tab) == ["atta | kilograms | 90", "Rice | kilograms | 90"]
  })
}

test "a new kitchen starts from the usual ingredients, and changes them" with test_tabs {
  play(() => {
    admin = signed_in("admin")
    tab = admin.open_tab("/ingredients")
    tab.click("Start with the usual ones")
    admin.send(Server.ingredients.add_staples())
    tab.click("Change Basmati rice")
    tab.type(css("select"), "pounds")
    tab.type("Note for givers", "In sealed bags")
    tab.click("Save")
    tab.click("Change Atta (flour)")
    tab.click("Delete")
    tab.click("Delete it")
    expect table_rows(tab).size == 14
    expect table_rows(tab)[0] == "Basmati rice | pounds | 365 | In sealed bags"
  })
}

test "an ingredient that's in use can't be deleted, or measured in another unit" {
  play(() => {
    kitchen = open_kitchen()
    admin = copy kitchen.admin
    match each(0..3) {
      0 => _ = kitchen.plan("Lunch", 2, [(kitchen.atta, 5)])
      1 => _ = pledge(admin, kitchen.atta, 5, 2, agreed_extra: 5)
      else => kitchen.give(kitchen.atta, 5)
    }

    atta = copy admin.send(Server.ingredients.list())[0]
    to_pounds = Edit.of(atta.details, Details { ..atta.details, unit: :pounds })
    expect admin.send(Server.ingredients.update(atta.id, to_pounds)) fails e
      and e.message.contains("entered in kilograms")
    expect admin.send(Server.ingredients.remove(Seen.of(atta))) fails e
      and e.message.contains("can't be deleted")
  })
}

test "nobody below a coordinator changes the ingredients, and a visitor sees none" {
  play(() => {
    atta = copy open_kitchen().admin.send(Server.ingredients.list())[0]
    ghee = Details { name: "Ghee", unit: :kilograms, keeps_days: 180 }
    for caller in [joined("ann"), invited("sam", :storekeeper).0] {
      expect caller.send(Server.ingredients.add(ghee)) fails e
        and e.message == "Only a kitchen coordinator can do that."
      expect caller.send(Server.ingredients.add_staples()) fails e and e.kind is :forbidden
      expect caller.send(Server.ingredients.update(atta.id, Edit.of(atta.details, ghee))) fails e
        and e.kind is :forbidden
      expect caller.send(Server.ingredients.remove(Seen.of(atta))) fails e and e.kind is :forbidden
    }

    expect anonymous().send(Server.ingredients.list()) fails e and e.kind is :signed_out
  })
}
