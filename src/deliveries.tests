import tasks
import test_tabs { css }
import server/scenarios { TestClient, becomes_true, kill, start, wait }
import ../share/amounts { Amount, Quantity }
import ./account { joined }
import ./helpers {
  TestKitchen, arrival, correct_gift, gaps, march, open_kitchen, pledge, row, row_where,
}
import ./main { play }
import ./people { invited }

with scenarios

// Sunday needs 30 kg of atta, and Ann has pledged 10 kg for March 2. Sam is the storekeeper.
fn with_a_pledge() -> (TestKitchen, TestClient, TestClient) {
  (kitchen, ann, (sam, _)) = (open_kitchen(), joined("ann"), invited("sam", :storekeeper))
  _ = kitchen.plan("Sunday", 7, [(kitchen.atta, 30)])
  _ = pledge(ann, kitchen.atta, 10, 2)
  (kitchen, ann, sam)
}

fn first_awaited(keeper: TestClient) -> Seen<OpenPledge> {
  Seen.of(keeper.send(Server.deliveries.awaited())[0].pledge)
}

test "what arrives takes the pledge's place, whether it's less, the same or more" {
  play(() => {
    (_, ann, sam) = with_a_pledge()
    (amount, more_is_coming, gap): (Amount, Bool, Str) =
      each((10, false, "20"), (10, true, "20"), (14, true, "16"), (4, false, "26"), (4, true, "20"))
    sam.send(Server.deliveries.receive(first_awaited(sam), arrival(amount), more_is_coming))
    kill()
    start([])
    expect gaps(ann) == ["Atta {gap} on 7"]
    expect sam.send(Server.deliveries.awaited()).size
      == if amount == 4 and more_is_coming { 1 } else { 0 }
  })
}

test "the rest of a part delivery goes overdue, and its giver can move it" {
  play(() => {
    (_, ann, sam) = with_a_pledge()
    sam.send(Server.deliveries.receive(first_awaited(sam), arrival(4), true))
    wait(48h)
    expect gaps(ann) == ["Atta 26 on 7"]
    rest = first_awaited(sam).value
    expect rest.terms.amount == 6
    _ = ann.send(Server.pledges.change(rest.id, 0, calls.Edit.of(rest.terms, pledges.Terms {
      amount: 5,
      due: march(5),
    })))

    expect gaps(ann) == ["Atta 21 on 7"]
  })
}

test "an overdue pledge can still be received, and then its real use-by date counts" {
  play(() => {
    (kitchen, ann, sam) = with_a_pledge()
    _ = kitchen.plan("Thursday", 4, [(kitchen.atta, 3)])
    wait(48h)
    sam.send(Server.deliveries.receive(first_awaited(sam), arrival(10, march(3), march(6)), false))
    expect gaps(ann) == ["Atta 30 on 7"]
  })
}

test "correcting a receipt doesn't make its pledge count again" {
  play(() => {
    (_, ann, sam) = with_a_pledge()
    sam.send(Server.deliveries.receive(first_awaited(sam), arrival(10), false))
    correct_gift(sam, row(sam, 0), it => { it.arrival.amount = 9 })
    expect gaps(ann) == ["Atta 21 on 7"]
  })
}

test "deleting a mistaken receipt puts the pledge back as it was" {
  play(() => {
    (_, ann, sam) = with_a_pledge()
    seen = first_awaited(sam)
    sam.send(Server.deliveries.receive(seen, arrival(25), false))
    sam.send(Server.gifts.remove(row(sam, 0)))
    expect first_awaited(sam).value == seen.value and gaps(ann) == ["Atta 20 on 7"]
  })
}

fn delete_receipt(keeper: TestClient, amount: Amount) {
  keeper.send(Server.gifts.remove(row_where(keeper, lot => lot.arrival.amount == amount)))
}

fn awaited_amounts(keeper: TestClient) -> List<Amount> {
  keeper.send(Server.deliveries.awaited()).map(it => it.pledge.terms.amount)
}

test "deleting either of two receipts puts that much of the pledge back" {
  play(() => {
    (_, ann, sam) = with_a_pledge()
    sam.send(Server.deliveries.receive(first_awaited(sam), arrival(4), true))
    sam.send(Server.deliveries.receive(first_awaited(sam), arrival(6), false))
    (first, second): (Amount, Amount) = each((4, 6), (6, 4))
    delete_receipt(sam, first)
    expect awaited_amounts(sam) == [first] and gaps(ann) == ["Atta 20 on 7"]
    own = ann.send(Server.pledges.mine())[0]
    expect own.delivered == second and own.status is :open(_)
    delete_receipt(sam, second)
    expect awaited_amounts(sam) == [10] and gaps(ann) == ["Atta 20 on 7"]
  })
}

test "deleting a receipt doesn't bring back what a later one said wasn't coming" {
  play(() => {
    (_, ann, sam) = with_a_pledge()
    sam.send(Server.deliveries.receive(first_awaited(sam), arrival(4), true))
    sam.send(Server.deliveries.receive(first_awaited(sam), arrival(1), false))
    delete_receipt(sam, 4)
    kill()
    start([])
    expect awaited_amounts(sam) == [4] and gaps(ann) == ["Atta 25 on 7"]

    rest = first_awaited(sam).value
    _ = ann.send(Server.pledges.change(rest.id, 0, calls.Edit.of(rest.terms, pledges.Terms {
      ..rest.terms,
      amount: 6,
    })))

    expect awaited_amounts(sam) == [6]

    // With that receipt goes its word that the other 5 kg isn't coming.
    delete_receipt(sam, 1)
    expect awaited_amounts(sam) == [12]
  })
}

test "correcting the last receipt doesn't bring back what it said wasn't coming" {
  play(() => {
    (_, ann, sam) = with_a_pledge()
    sam.send(Server.deliveries.receive(first_awaited(sam), arrival(4), true))
    sam.send(Server.deliveries.receive(first_awaited(sam), arrival(5), false))
    delete_receipt(sam, 4)
    correct_gift(sam, row(sam, 0), it => { it.arrival.amount = 0.5 })
    expect awaited_amounts(sam) == [4] and gaps(ann) == ["Atta 25.5 on 7"]
  })
}

// Less than the 6 kg that's left of the pledge, just that, more, and more than the whole pledge.
const last_amounts: List<Amount> = [1, 6, 7.5, 11]

test "what's awaited goes by the true records, in whatever order they were put right" {
  set_time_limit(5m)
  play(() => {
    (_, _, sam) = with_a_pledge()
    var last = each(last_amounts)
    sam.send(Server.deliveries.receive(first_awaited(sam), arrival(4), true))
    sam.send(Server.deliveries.receive(first_awaited(sam), arrival(last), false))
    deleted_at = each(0..=2)
    for step in 0..=2 {
      if step == deleted_at {
        delete_receipt(sam, 4)
      } else {
        corrected = each(last_amounts)
        receipt = row_where(sam, lot => lot.arrival.amount == last)
        correct_gift(sam, receipt, it => { it.arrival.amount = corrected })
        last = corrected
      }

      // The deleted 4 kg is awaited again, as far as the pledge still lacks it.
      awaited: Quantity = if step < deleted_at { 0 } else { min(4, max(10 - last, 0)) }
      expect awaited_amounts(sam).sum(it => it.units) == awaited.units
    }
  })
}

test "deleting a receipt awaits nothing that has since come, or been canceled" {
  play(() => {
    (_, _, sam) = with_a_pledge()
    sam.send(Server.deliveries.receive(first_awaited(sam), arrival(4), true))
    if each(true, false) {
      sam.send(Server.deliveries.receive(first_awaited(sam), arrival(11), false))
    } else {
      sam.send(Server.deliveries.drop(first_awaited(sam)))
    }

    delete_receipt(sam, 4)
    expect awaited_amounts(sam).is_empty()
  })
}

test "if two storekeepers record one delivery at once, it's counted once" {
  play(() => {
    (kitchen, ann, sam) = with_a_pledge()
    call = Server.deliveries.receive(first_awaited(sam), arrival(4), each(true, false))
    keepers = [copy sam, copy kitchen.admin]
    simulate(only: [], () => {
      replies = tasks.map_index(2, i => keepers[i].post_call(call))
      expect replies.count(reply => reply.status() == 200) == 1
      expect sam.send(Server.gifts.list(true)).size == 1
    })
  })
}

test "if one receipt is deleted while the last is recorded, the pledge is counted once" {
  play(() => {
    (kitchen, ann, sam) = with_a_pledge()
    sam.send(Server.deliveries.receive(first_awaited(sam), arrival(4), true))
    deleting = Server.gifts.remove(row(sam, 0))
    receiving = Server.deliveries.receive(first_awaited(sam), arrival(6), false)
    simulate(only: [], () => {
      replies = tasks.map_index(2, i => if i == 0 {
        kitchen.admin.post_call(deleting)
      } else {
        sam.post_call(receiving)
      })

      expect replies[0].status() == 200 and gaps(ann) == ["Atta 20 on 7"]
      expect awaited_amounts(sam) == [if replies[1].status() == 200 { 4 } else { 10 }]
    })
  })
}

test "whoever comes second, of a giver who cancels and a storekeeper who receives, is told" {
  play(() => {
    (_, ann, sam) = with_a_pledge()
    seen = first_awaited(sam)
    (receiving, canceling) =
      (Server.deliveries.receive(seen, arrival(10), false), Server.pledges.withdraw(seen))
    if each(true, false) {
      sam.send(receiving)
      expect ann.send(canceling) fails e and e.message == "That pledge has already arrived."
    } else {
      ann.send(canceling)
      expect sam.send(receiving) fails e and e.message == "That pledge has been canceled."
    }
  })
}

test "a member can't list deliveries, or receive or drop even their own pledge" {
  play(() => {
    (_, ann, sam) = with_a_pledge()
    seen = first_awaited(sam)
    expect ann.send(Server.deliveries.awaited()) fails e and e.kind is :forbidden
    expect ann.send(Server.deliveries.receive(seen, arrival(10), false)) fails e
      and e.kind is :forbidden
    expect ann.send(Server.deliveries.drop(seen)) fails e and e.kind is :forbidden
  })
}

// ## Through the page

test "pledges are listed by day and not by size, and can be searched" with test_tabs {
  play(() => {
    (kitchen, ann, sam) = with_a_pledge()
    bo = joined("bo")
    _ = pledge(bo, kitchen.atta, 15, 4)
    _ = pledge(ann, kitchen.milk, 2, 3, agreed_extra: 2)
    _ = pledge(bo, kitchen.atta, 5, 1)
    wait(24h)
    tab = sam.open_tab("/deliveries")
    expect tab.texts(css("main h2, .awaited h3, .awaited p")) == [
      "Due today", "Atta, 10 kg", "ann, due today",
      "Overdue, and no longer counted", "Atta, 5 kg", "bo, due yesterday",
      "Coming later", "Milk, 2 L", "ann, due tomorrow", "Atta, 15 kg", "bo, due in 2 days",
    ]
    tab.type("Search", "BO")
    expect tab.texts(css(".awaited h3")) == ["Atta, 5 kg", "Atta, 15 kg"]
  })
}

test "a storekeeper receives part of a pledge and drops the rest, and its giver sees that"
    with test_tabs {
  play(() => {
    (_, ann, sam) = with_a_pledge()
    tab = sam.open_tab("/deliveries")
    tab.click("Receive Atta, 10 kg from ann")
    expect tab.value("Amount") == "10" and tab.value("Use by") == "2027-05-30"
    tab.type("Amount", "7.5")
    tab.click("The other 2.5 kg is still coming")
    tab.click("Add to the store")
    expect ann.open_tab("/").texts(css(".legend li"))
      == ["7.5 kg in the store", "2.5 kg pledged", "20 kg short in all"]

    tab.click("Not coming: Atta, 2.5 kg from ann")
    tab.click("Cancel the pledge")
    expect tab.is_visible("No pledges are awaited.") and gaps(ann) == ["Atta 22.5 on 7"]
    expect ann.open_tab("/pledges").texts(css(".badge"))
      == ["7.5 kg arrived", "Canceled by the kitchen"]
  })
}

test "a pledge that's received later, as having come before lunch, feeds that lunch"
    with test_tabs {
  play(() => {
    (kitchen, ann) = (open_kitchen(), joined("ann"))
    _ = kitchen.plan_two_lunches()
    _ = pledge(ann, kitchen.atta, 10, 1)
    kitchen.wait_until(14, 57)
    tab = kitchen.admin.open_tab("/deliveries")
    tab.click("Receive Atta, 10 kg from ann")
    tab.click("Cancel")
    kitchen.wait_until(15)
    tab.click("Receive Atta, 10 kg from ann")
    expect tab.value("Arrived at") == "15:00" and gaps(ann).is_empty()
    expect tab.texts(css(".missed li")) == ["Monday's lunch, at 12:00 PM"]
    tab.type("Arrived at", "15:01")
    tab.click("Add to the store")
    expect tab.is_visible("That's still to come. Record a gift once it has arrived.")
    tab.type("Arrived at", "10:00")
    expect tab.count(css(".missed")) == 0
    tab.click("Add to the store")
    expect gaps(ann) == ["Atta 10 on 2"]
  })
}

test "if the time can't be fetched, a pledge can be received once the network is back"
    with test_tabs {
  play(() => {
    tab = with_a_pledge().2.open_tab("/deliveries")
    tab.set_network(:offline)
    tab.click("Receive Atta, 10 kg from ann")
    expect becomes_true(1m, () => tab.count(css(".toast")) == 1)
    tab.set_network(:ok)
    tab.click("Receive Atta, 10 kg from ann")
    expect tab.value("Arrived at") == "09:00"
  })
}

test "the rest can still be coming, however a part delivery's amount is typed" with test_tabs {
  play(() => {
    (_, ann, sam) = with_a_pledge()
    tab = sam.open_tab("/deliveries")
    tab.click("Receive Atta, 10 kg from ann")
    tab.type("Amount", each("੪", "४", "４", "\u{a0}4", "4.00"))
    tab.click("The other 6 kg is still coming")
    tab.click("Add to the store")
    expect awaited_amounts(sam) == [6] and gaps(ann) == ["Atta 20 on 7"]
  })
}

test "nothing is said to be still coming until the amount is one that could be saved"
    with test_tabs {
  play(() => {
    tab = with_a_pledge().2.open_tab("/deliveries")
    tab.click("Receive Atta, 10 kg from ann")
    tab.type("Amount", each("-3", "0", "", "-92233720368547758"))
    expect tab.texts(css("dialog label")) == ["Amount kg", "Arrived on", "Arrived at", "Use by"]
  })
}

test "recording an unpledged gift warns of a pledge that it may be" with test_tabs {
  play(() => {
    tab = with_a_pledge().2.open_tab("/deliveries")
    tab.click("Record an unpledged gift")
    tab.type(css("dialog select"), "Milk")
    expect tab.count(css("dialog .alert")) == 0
    tab.type(css("dialog select"), "Atta")
    expect tab.has_text(css("dialog .alert"), "1 pledge of Atta is awaited")
  })
}
