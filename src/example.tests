// The example in README.md, press by press.
import test_tabs { css, open_tab }
import server/scenarios
import ./account { sign_in_by_form }
import ./main { play }

test "two meals, a gift and a pledge leave 3 kg of atta still needed" with scenarios, test_tabs {
  set_time_limit(2m)
  play(() => {
    tab = open_tab("/")
    sign_in_by_form(tab, "admin", "a-password")
    tab.click("Set the kitchen's time zone")
    tab.type("Time zone", "London")
    tab.click("Europe/London")
    tab.click("Save")

    tab.click("Menu")
    tab.click("Ingredients")
    tab.click("Start with the usual ones")
    for (name, date) in [("Lunch", "2027-03-02"), ("Kirtan lunch", "2027-03-03")] {
      tab.click("Meals")
      tab.click("Plan a meal")
      tab.type("Name", name)
      tab.type("Date", date)
      tab.click("Add Atta (flour)")
      tab.type("Atta (flour)", "10")
      tab.click("Add to the plan")
    }

    tab.click("Store")
    tab.click("Record a gift")
    tab.type(css("dialog select"), "Atta (flour)")
    tab.type("Amount", "12")
    tab.click("Add to the store")

    tab.click("Our gurdwara")
    tab.click("Pledge Atta (flour)")
    expect tab.value("I'll bring") == "8"
    tab.type("I'll bring", "5")
    tab.click("Pledge it")
    expect tab.texts(css(".need :is(h2, p, li)")) == [
      "Atta (flour) 3 kg",
      "short for Kirtan lunch, in 2 days",
      "12 kg in the store",
      "5 kg pledged",
      "3 kg short in all",
    ]
  })
}
