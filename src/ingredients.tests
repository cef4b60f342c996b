import test_tabs { css }
import server/scenarios { anonymous }
import ./account { joined, signed_in }
import ./main { play }
import ./people { invited }

with scenarios

test "a coordinator adds ingredients, which are listed by name, once each" with test_tabs {
  play(() => {
    tab = signed_in("admin").open_tab("/ingredients")
    expect tab.is_visible("There are no ingredients yet.")
    for name in ["Rice", "atta", " RICE"] {
      tab.click("Add an ingredient")
      tab.type("Name", name)
      tab.type("Days it keeps", "90")
      tab.click("Add")
    }

    expect tab.is_visible("Rice is already on the list.")
    tab.click("Cancel")
    expect tab.texts(css("tbody td"))
      == ["atta", "kilograms", "90", "", "Rice", "kilograms", "90", ""]
  })
}

test "nobody below a coordinator adds an ingredient, and a visitor sees none" {
  play(() => {
    adding = Server.ingredients.add(Details { name: "Ghee", unit: :kilograms, keeps_days: 180 })
    for caller in [joined("ann"), invited("sam", :storekeeper).0] {
      expect caller.send(adding) fails e and e.message == "Only a kitchen coordinator can do that."
    }

    expect anonymous().send(Server.ingredients.list()) fails e and e.kind is :signed_out
  })
}
