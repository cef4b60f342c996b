import tasks
import test_tabs { BrowserTab, css }
import server/scenarios { TestClient, anonymous, becomes_true, wait }
import ./account { joined }
import ./deliveries
import ./helpers { arrival, gaps, march, open_kitchen, pledge, with_milk_lunches }
import ./main { play }

with scenarios

fn terms(amount: Amount, day: Int) -> Terms { Terms { amount, due: march(day) } }

fn open_pledge(giver: TestClient) -> OpenPledge {
  :open(first) = giver.send(Server.pledges.mine())[0].status else panic("it's closed")
  first
}

test "a pledge counts from its day, for as long as the ingredient keeps" {
  play(() => {
    (kitchen, ann) = (open_kitchen(), joined("ann"))
    for day in [2, 3, 6, 7] { _ = kitchen.plan("Lunch", day, [(kitchen.milk, 5)]) }
    _ = pledge(ann, kitchen.milk, 20, 3, agreed_extra: 10)
    expect gaps(ann) == ["Milk 5 on 2", "Milk 5 on 7"]
  })
}

test "a pledge counts all through its day, stops at midnight, and counts again with a new date" {
  play(() => {
    (kitchen, ann) = (open_kitchen(), joined("ann"))
    _ = kitchen.plan("Sunday", 7, [(kitchen.atta, 10)])
    id = pledge(ann, kitchen.atta, 10, 1)
    wait(14h + 50m)
    expect gaps(ann).is_empty()
    wait(10m)
    expect gaps(ann) == ["Atta 10 on 7"]
    expect ann.send(Server.pledges.change(id, 0, Edit.of(terms(10, 1), terms(9, 1)))) fails e
      and e.message.contains("That day has passed")
    _ = ann.send(Server.pledges.change(id, 0, Edit.of(terms(10, 1), terms(9, 4))))
    expect gaps(ann) == ["Atta 1 on 7"]
    ann.send(Server.pledges.withdraw(Seen.of(open_pledge(ann))))
    expect gaps(ann) == ["Atta 10 on 7"]
  })
}

test "a pledge for today stops counting toward lunch once that's served" {
  play(() => {
    (kitchen, ann) = (open_kitchen(), joined("ann"))
    _ = kitchen.plan_two_lunches()
    _ = pledge(ann, kitchen.atta, 10, 1)
    kitchen.wait_until(11, 59)
    expect gaps(ann) == ["Atta 10 on 2"]
    kitchen.wait_until(12)
    expect gaps(ann).is_empty()
  })
}

test "a served meal's gap is neither listed nor filled by a new pledge" {
  play(() => {
    (kitchen, ann) = (open_kitchen(), joined("ann"))
    _ = kitchen.plan_two_lunches()
    kitchen.wait_until(15)
    board = ann.send(Server.needs.board(:week))
    expect gaps(ann) == ["Atta 10 on 2"]
    expect board.meal_count == 1 and board.short[0].total.needed == 10
    effect = ann.send(Server.pledges.preview(kitchen.atta, terms(20, 1), none))
    expect effect.helps.map(it => (it.title, it.amount)) == [("Tuesday's lunch", 10)]
    expect effect.extra == 10
    expect pledge(ann, kitchen.atta, 20, 1) fails e and e.message.starts_with("Only 10 kg")
    _ = pledge(ann, kitchen.atta, 20, 1, agreed_extra: 10)
  })
}

test "a pledge of more than is needed takes the giver's agreement to that much extra" {
  play(() => {
    (kitchen, ann) = (open_kitchen(), joined("ann"))
    _ = kitchen.plan("Sunday", 7, [(kitchen.atta, 7)])
    expect pledge(ann, kitchen.atta, 10, 6, agreed_extra: 2.99) fails e
      and e.message.starts_with("Only 7 kg of this is still needed")
    expect pledge(ann, kitchen.atta, 5, 8) fails e and e.message.starts_with("None of this is")
    _ = pledge(ann, kitchen.atta, 10, 6, agreed_extra: 3)

    // The extra is carried forward to a meal that's planned later.
    _ = kitchen.plan("Monday", 8, [(kitchen.atta, 4)])
    expect gaps(ann) == ["Atta 1 on 8"]
  })
}

test "a pledge is at most a year ahead" {
  play(() => {
    (kitchen, ann) = (with_milk_lunches(), joined("ann"))
    (furthest, too_far) = (Date.of(2028, 3, 1) else never, Date.of(2028, 3, 2) else never)
    _ = ann.send(Server.pledges.make(kitchen.atta, 1, Terms { amount: 1, due: furthest }))
    expect ann.send(Server.pledges.make(kitchen.atta, 1, Terms { amount: 1, due: too_far })) fails e
      and e.message == "Choose a day within the next year."
    expect ann.send(Server.pledges.mine()).map(it => it.due) == [furthest]
  })
}

test "what has come of a pledge counts toward the largest amount" {
  play(() => {
    (kitchen, ann) = (with_milk_lunches(), joined("ann"))
    id = pledge(ann, kitchen.milk, 10, 2)
    kitchen.admin.send(Server.deliveries.receive(Seen.of(open_pledge(ann)), arrival(4), true))
    too_much = Edit.of(terms(6, 2), terms(99_996.01, 2))
    expect ann.send(Server.pledges.change(id, 100_000, too_much)) fails e
      and e.message == "That's too much for one pledge."
    _ = ann.send(Server.pledges.change(id, 100_000, Edit.of(terms(6, 2), terms(99_996, 2))))
    expect open_pledge(ann).terms == terms(99_996, 2)
  })
}

test "a pledge that's being changed doesn't compete with itself" {
  play(() => {
    (kitchen, ann) = (open_kitchen(), joined("ann"))
    _ = kitchen.plan("Sunday", 7, [(kitchen.atta, 10)])
    id = pledge(ann, kitchen.atta, 8, 6)
    expect ann.send(Server.pledges.change(id, 0, Edit.of(terms(8, 6), terms(11, 5)))) fails e
      and e.message.starts_with("Only 10 kg")
    _ = ann.send(Server.pledges.change(id, 0, Edit.of(terms(8, 6), terms(10, 5))))
    expect gaps(ann).is_empty()
  })
}

test "a pledge that frees longer-lasting food is said to help the later meal" {
  play(() => {
    (kitchen, ann) = (open_kitchen(), joined("ann"))
    kitchen.give(kitchen.milk, 5, use_by: 30)
    _ = kitchen.plan("Soon", 2, [(kitchen.milk, 5)])
    _ = kitchen.plan("Later", 20, [(kitchen.milk, 4)])
    effect = ann.send(Server.pledges.preview(kitchen.milk, terms(6, 2), none))
    expect effect.helps.map(it => (it.title, it.amount)) == [("Later", 4)] and effect.extra == 2
  })
}

test "of five people who race to fill a gap of three bags, exactly three succeed" {
  play(() => {
    kitchen = open_kitchen()
    _ = kitchen.plan("Sunday", 7, [(kitchen.atta, 30)])
    givers = ["ann", "bo", "cy", "di", "ed"].map(name => joined(name))
    call = Server.pledges.make(kitchen.atta, 0, terms(10, 6))
    simulate(only: [], () => {
      replies = tasks.map_index(givers.size, i => givers[i].post_call(call))
      expect replies.count(reply => reply.status() == 200) == 3
    })
  })
}

test "a pledge is saved once, even if the server crashes or its disk fails" {
  play(() => {
    (kitchen, ann) = (open_kitchen(), joined("ann"))
    _ = kitchen.plan("Sunday", 7, [(kitchen.atta, 30)])
    (same_call, call) =
      (ann.with_header("idempotency-key", "k1"), Server.pledges.make(kitchen.atta, 0, terms(10, 6)))
    _ = simulate(() => same_call.post_call(call))
    _ = same_call.send(call)
    expect gaps(ann) == ["Atta 20 on 7"]
  })
}

test "nobody else, even an admin, can see a pledge as their own or change it" {
  play(() => {
    (kitchen, ann) = (open_kitchen(), joined("ann"))
    id = pledge(ann, kitchen.atta, 10, 6, agreed_extra: 10)
    for other in [joined("bo"), copy kitchen.admin] {
      expect other.send(Server.pledges.mine()).is_empty()
      expect other.send(Server.pledges.change(id, 9, Edit.of(terms(10, 6), terms(1, 6)))) fails e
        and e.kind is :not_found
      expect other.send(Server.pledges.withdraw(Seen.of(open_pledge(ann)))) fails e
        and e.kind is :not_found
      expect other.send(Server.pledges.preview(kitchen.atta, terms(1, 6), id)) fails e
        and e.kind is :not_found
    }

    expect pledge(anonymous(), kitchen.atta, 1, 6) fails e and e.kind is :signed_out
  })
}

// ## Through the page

test "a member sees what a pledge would fill, and then finds it among their own" with test_tabs {
  play(() => {
    kitchen = open_kitchen()
    for day in 7..=12 { _ = kitchen.plan("Lunch", day, [(kitchen.atta, 4)]) }
    tab = joined("ann").open_tab("/")
    tab.click("Pledge Atta")
    expect tab.value("I'll bring") == "4" and tab.value("On") == "2027-03-06"
    tab.type("I'll bring", "21")
    expect tab.texts(css(".preview li")) == [
      "4 kg for Lunch, Sun, Mar 7",
      "4 kg for Lunch, Mon, Mar 8",
      "4 kg for Lunch, Tue, Mar 9",
      "4 kg for Lunch, Wed, Mar 10",
      "5 kg for 2 later meals",
    ]
    tab.click("Pledge it")
    expect tab.texts(css(".legend li")) == ["21 kg pledged", "3 kg short in all"]
    expect tab.attribute(css(".cover-bar .pledged"), "style") == "width: 87%;"
    tab.click("Meals")
    expect tab.count(css(".badge", text: "Covered, with pledges")) == 5
    tab.click("My pledges")
    expect tab.texts(css(".pledge h2, .pledge p")) == ["Atta, 21 kg", "Due in 5 days."]
  })
}

test "the form offers the day before the meal, unless the food doesn't keep" with test_tabs {
  play(() => {
    kitchen = with_milk_lunches()
    details = ingredients.Details { name: "Spinach", unit: :bunches, keeps_days: 0 }
    spinach = kitchen.admin.send(Server.ingredients.add(details))
    _ = kitchen.plan("Saag", 5, [(spinach, 6), (kitchen.atta, 4)])
    tab = joined("ann").open_tab("/")
    for (name, amount, day) in [("Spinach", "6", "2027-03-05"), ("Atta", "4", "2027-03-04")] {
      tab.click("Pledge {name}")
      expect tab.value("I'll bring") == amount and tab.value("On") == day
      tab.click("Cancel")
    }
  })
}

test "the second of two people who saw a gap is told, and may still give" with test_tabs {
  play(() => {
    kitchen = open_kitchen()
    _ = kitchen.plan("Sunday", 7, [(kitchen.atta, 10)])
    (ann, bo) = (joined("ann"), joined("bo").open_tab("/"))
    bo.click("Pledge Atta")
    bo.set_network(:late_request(2s))
    bo.click("Pledge it")
    _ = pledge(ann, kitchen.atta, 6, 5)
    expect becomes_true(10s, () => bo.has_text(css("dialog"), "Only 4 kg of this is still needed"))
    bo.set_network(:ok)
    wait(5s)
    bo.click("Bring the extra 6 kg anyway")
    bo.click("Pledge it")
    expect bo.is_visible("Everything is covered for the 1 meal in the next two weeks.")
  })
}

test "a pledge is made once, whatever the network does" with test_tabs {
  play(() => {
    (kitchen, ann) = (open_kitchen(), joined("ann"))
    _ = kitchen.plan("Sunday", 7, [(kitchen.atta, 30)])
    tab = ann.open_tab("/pledges")
    tab.click("Make a pledge")
    tab.type(css("dialog select"), "Atta")
    tab.type("I'll bring", "10")
    tab.set_network(each(:lost_request(1), :lost_reply(1), :repeat(5s)))
    tab.click("Pledge it")
    wait(45s)
    expect gaps(ann) == ["Atta 20 on 7"] and tab.count(css("dialog")) == 0
  })
}

test "a member is told of an overdue pledge, moves it, and then cancels it" with test_tabs {
  play(() => {
    (kitchen, ann) = (open_kitchen(), joined("ann"))
    _ = kitchen.plan("Sunday", 7, [(kitchen.atta, 10)])
    _ = pledge(ann, kitchen.atta, 10, 1)
    expect ann.open_tab("/pledges").is_visible("Due today.")
    expect ann.open_tab("/").count(css(".alert")) == 0
    wait(24h)
    tab = ann.open_tab("/")
    tab.click("Choose a new day, or cancel")
    expect tab.has_text(css(".pledge"), "Overdue, so it no longer counts.")
    tab.click("Change Atta, 10 kg")
    tab.type("On", "2027-03-03")
    tab.click("Save")
    expect tab.is_visible("Due tomorrow.") and gaps(ann).is_empty()
    tab.click("Cancel Atta, 10 kg")
    tab.click("Cancel the pledge")
    expect tab.texts(css(".closed-pledge :is(div, .badge)"))
      == ["Atta, 10 kg Pledged for Wed, Mar 3", "Canceled by you"]
  })
}

// Presses the button, and has the rival's pledge reach the server first.
fn press_second(tab: BrowserTab, button: Str, rival_pledges: fn() fails calls.CallError) {
  tab.set_network(:late_request(2s), optional: true)  // A blank form sends nothing.
  tab.click(button)
  rival_pledges()
  tab.set_network(:ok)
  wait(10s)
}

test "agreeing to the extra of one amount isn't agreeing to that of another" with test_tabs {
  play(() => {
    kitchen = open_kitchen()
    _ = kitchen.plan("Sunday", 7, [(kitchen.atta, 10)])
    (ann, bo) = (joined("ann"), joined("bo"))
    tab = bo.open_tab("/")
    tab.click("Pledge Atta")
    tab.type("I'll bring", "25")
    tab.click("Bring the extra 15 kg anyway")
    tab.type("I'll bring", "10")
    press_second(tab, "Pledge it", () => { _ = pledge(ann, kitchen.atta, 10, 5) })
    expect bo.send(Server.pledges.mine()).is_empty()
    expect tab.has_text(css("dialog"), "None of this is still needed")
  })
}

// Sunday needs 10 kg, so all of a pledge for a later day is extra.
table Entry  | field: Str   | text: Str {
  too_little | "I'll bring" | "6"
  enough     | "I'll bring" | "10"
  too_much   | "I'll bring" | "25"
  blank      | "I'll bring" | ""
  in_time    | "On"         | "2027-03-05"
  too_late   | "On"         | "2027-03-09"
}

test "a pledge has no more extra than its form showed as agreed" with test_tabs {
  set_time_limit(5m)
  play(() => {
    kitchen = open_kitchen()
    _ = kitchen.plan("Sunday", 7, [(kitchen.atta, 10)])
    (ann, bo, is_a_change) = (joined("ann"), joined("bo"), each(false, true))
    if is_a_change { _ = pledge(bo, kitchen.atta, 8, 6) }
    (before, box) = (bo.send(Server.pledges.mine()), css(".preview input"))
    tab = bo.open_tab(if is_a_change { "/pledges" } else { "/" })
    tab.click(if is_a_change { "Change Atta, 8 kg" } else { "Pledge Atta" })
    expect tab.value("I'll bring") == if is_a_change { "8" } else { "10" }
    for entry in [each(Entry.too_much, Entry.too_late), each(Entry.all)] {
      tab.type(entry.field, entry.text)
      if tab.count(box) == 1 and each(true, false) { tab.click(box) }
    }

    // Once Ann's pledge is saved, all of Bo's is extra.
    typed = tab.value("I'll bring")
    is_agreed = tab.is_visible("Bring the extra {typed} kg anyway") and tab.is_checked(box)
    press_second(tab, if is_a_change { "Save" } else { "Pledge it" }, () => {
      _ = pledge(ann, kitchen.atta, 10, 1, agreed_extra: 10)
    })

    expect (bo.send(Server.pledges.mine()) != before) == is_agreed
  })
}
