import test_tabs { css }
import server/scenarios { becomes_true, wait }
import ./account { joined, signed_in }
import ./helpers { TestKitchen, hour, lunch, open_kitchen }
import ./main { play }
import ./meals

with scenarios, test_tabs

// The atta lasts into Sunday's meal. There's plenty of milk, but it spoils before Thursday.
fn busy_kitchen() -> TestKitchen {
  kitchen = open_kitchen()
  kitchen.give(kitchen.atta, 25)
  kitchen.give(kitchen.milk, 50, use_by: 3)
  _ = kitchen.plan("Tuesday", 2, [(kitchen.atta, 10), (kitchen.milk, 6)])
  _ = kitchen.plan("Thursday", 4, [(kitchen.atta, 10), (kitchen.milk, 2)])
  _ = kitchen.plan("Sunday", 7, [(kitchen.atta, 12)])
  _ = kitchen.plan("Monday", 8, [(kitchen.atta, 18)])
  _ = kitchen.plan("Gurpurab", 15, [(kitchen.atta, 40)])
  kitchen
}

test "the earliest gap comes first, after surpluses have been carried forward" {
  play(() => {
    _ = busy_kitchen()
    tab = joined("ann").open_tab("/")
    expect tab.is_visible(
      "2 ingredients are short for the 4 meals in the next two weeks. The first gap is in 3 days."
    )
    expect tab.texts(css(".need h2")) == ["Milk 2 L", "Atta 7 kg"]
    expect tab.texts(css(".first-gap"))
      == ["short for Thursday, in 3 days", "short for Sunday, in 6 days"]
    expect tab.texts(css(".legend li"))
      == ["6 L in the store", "2 L short in all", "25 kg in the store", "25 kg short in all"]
    expect tab.attribute(css(".need:first-child .cover-bar .in-store"), "style") == "width: 75%;"
    expect tab.texts(css("summary")) == ["Then 18 kg for 1 later meal"]
    expect tab.count(css(".urgent")) == 0

    tab.click("1 week")
    expect tab.texts(css("summary")).is_empty()
    tab.click("All")
    tab.click("Then 58 kg for 2 later meals")
    expect tab.texts(css("details li"))
      == ["Mon, Mar 8: Monday Pledge 18 kg", "Mon, Mar 15: Gurpurab Pledge 40 kg"]
  })
}

test "on one day, the gap at the earlier meal comes first, and a tie goes by name" {
  (atta_at, milk_at) = (each(12, 19), each(12, 19))
  play(() => {
    kitchen = open_kitchen()
    milk = meals.Details { ..lunch("Kheer", 1, [(kitchen.milk, 8)]), served_at: hour(milk_at) }
    atta = meals.Details { ..lunch("Roti", 1, [(kitchen.atta, 5)]), served_at: hour(atta_at) }
    for details in [milk, atta] {
      _ = kitchen.admin.send(Server.meals.add(details, :once, none))
    }

    expect joined("ann").open_tab("/").texts(css(".need h2"))
      == if milk_at < atta_at { ["Milk 8 L", "Atta 5 kg"] } else { ["Atta 5 kg", "Milk 8 L"] }
  })
}

test "as days pass, what served meals used stays used, and their gaps are dropped" {
  play(() => {
    _ = busy_kitchen()
    tab = joined("ann").open_tab("/?ahead=week")
    wait(24h * 4)
    expect tab.texts(css(".need h2")) == ["Atta 7 kg"]
    expect tab.texts(css(".legend li")) == ["5 kg in the store", "25 kg short in all"]
    expect tab.texts(css(".enough li")) == ["Milk"] and tab.count(css(".urgent")) == 1
  })
}

test "an open screen follows a delivery, and says when more will be needed" {
  play(() => {
    kitchen = busy_kitchen()
    tab = joined("ann").open_tab("/")
    kitchen.give(kitchen.atta, 30)
    expect becomes_true(15s, () => tab.texts(css(".need h2")) == ["Milk 2 L"])
    expect tab.texts(css(".enough li")) == ["Atta Next needed Mon, Mar 15"]
  })
}

test "the list can be copied as a message" {
  play(() => {
    tab = busy_kitchen().admin.open_tab("/")
    tab.click("Copy the list")
    expect tab.copied() == """
      Our gurdwara: what the langar needs, as of Mon, Mar 1
      • Milk: 2 L for Thu, Mar 4
      • Atta: 7 kg for Sun, Mar 7; 18 kg for Mon, Mar 8
      Please pledge before you buy, so that nothing is bought twice.
      """
  })
}

test "a new kitchen tells its coordinator, and nobody else, what to do first" {
  play(() => {
    expect signed_in("admin").open_tab("/").count(css(".first-steps li")) == 3
    tab = joined("ann").open_tab("/")
    expect tab.count(css(".first-steps li")) == 0
    expect tab.is_visible("There are no meals in the next two weeks.")
  })
}
