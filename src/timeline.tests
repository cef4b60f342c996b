import test_tabs { BrowserTab, css }
import server/scenarios { wait }
import ../share/amounts { Amount }
import ./account { joined }
import ./helpers { open_kitchen, pledge }
import ./main { play }

with scenarios, test_tabs

// Reads a row after its label: a figure, "=" for an empty stretch of band, or "." for nothing.
fn drawn(tab: BrowserTab, row: Int) -> Text {
  List
    .filled_by(16, at => {
      cell = "tbody tr[aria-rowindex='{row + 1}'] > :nth-child({at + 2})"
      text = copy tab.texts(css(cell))[0]
      if not text.is_empty() {
        text
      } else if tab.count(css("{cell} .band")) > 0 {
        "="
      } else {
        "."
      }
    })
    .join(" ")
}

test "the timeline draws each supply's days, and what each day takes from it" {
  play(() => {
    (kitchen, ann) = (open_kitchen(), joined("ann"))
    kitchen.give(kitchen.milk, 20, use_by: 4)
    kitchen.give(kitchen.milk, 9, use_by: 20)
    kitchen.give(kitchen.milk, 7, use_by: 1)
    for (day, amount) in [(1, 12), (3, 4), (3, 2), (7, 8), (15, 1), (16, 2), (25, 6)] {
      _ = kitchen.plan("Lunch", day, [(kitchen.milk, Amount.of(Quantity(amount)) else never)])
    }

    _ = pledge(ann, kitchen.milk, 5, 6, agreed_extra: 5)
    wait(24h)
    tab = kitchen.admin.open_tab("/store")
    tab.click(css("tbody tr:last-child a"))
    expect tab.texts(css("tbody tr[aria-rowindex] > :first-child")) == [
      "Needed",
      "15 L in the store use by Thu, Mar 4",
      "5 L pledged for Sat, Mar 6",
      "9 L in the store use by Sat, Mar 20",
      "Short",
    ]

    // The columns are March 2 to 15, later, and spare.
    expect drawn(tab, 1) == ". 6 . . . 8 . . . . . . . 1 8 ."
    expect drawn(tab, 2) == "= 6 = . . . . . . . . . . . . 9"
    expect drawn(tab, 3) == ". . . . = 5 = = . . . . . . . ."
    expect drawn(tab, 4) == "= = = = = 3 = = = = = = = 1 2 3"
    expect drawn(tab, 5) == ". . . . . . . . . . . . . . 6 ."
    expect ann.send(Server.timeline.of_ingredient(kitchen.milk)) fails e and e.kind is :forbidden
  })
}
