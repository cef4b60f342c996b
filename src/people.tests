import calls { Seen }
import tasks
import test_tabs { css, open_tab }
import server/scenarios { TestClient, anonymous, checkpoint, wait }
import ./account { join_by_form, joined, mailed_code, signed_in }
import ./deliveries
import ./gifts
import ./helpers { arrival, gaps, march, open_kitchen, pledge, table_rows }
import ./main { play }
import ./people
import ./pledges { Terms }
import ./reset
import ./roles { Role }

// Returns someone whom the admin has invited, and their account's id.
pub fn invited(name: Str, role: Role = :member) -> (TestClient, Text) {
  (admin, since) = (signed_in("admin"), checkpoint())
  admin.send(Server.people.invite(name, "{name}@example.com", role))
  anonymous().send(Server.reset.set_password(mailed_code(name, since), "a-password"))
  (signed_in(name), id_of(admin, name))
}

pub fn id_of(staff: TestClient, name: Str) -> Text {
  everyone = staff.send(Server.people.list())
  copy (everyone.first_where(it => it.email == "{name}@example.com") else panic("not listed")).id
}

test "an admin invites a coordinator, demotes them, and disables them" with scenarios, test_tabs {
  play(() => {
    (office, since) = (signed_in("admin").open_tab("/"), checkpoint())
    office.click("Menu")
    office.click("People")
    office.click("Invite someone")
    office.type("Their name", "ann")
    office.type("Their email", "ann@example.com")
    office.type("Their role", "coordinator")
    office.click("Invite")
    anonymous().send(Server.reset.set_password(mailed_code("ann", since), "a-password"))

    ann = signed_in("ann")
    expect ann.send(Server.people.list()).size == 2
    office.click("Change ann@example.com")
    office.click("Make them a member")
    expect ann.send(Server.people.list()) fails e and e.kind is :forbidden
    office.click("Change ann@example.com")
    office.click("Disable")
    office.click("Disable them")
    expect ann.send(Server.people.list()) fails e and e.kind is :signed_out
  })
}

test "a withdrawn invitation sets no password, and leaves no role for whoever then joins"
    with scenarios, test_tabs {
  play(() => {
    (admin, since) = (signed_in("admin"), checkpoint())
    admin.send(Server.people.invite("Sam", "sam@example.com", :storekeeper))
    (code, office) = (mailed_code("sam", since), admin.open_tab("/people"))
    office.click("Change sam@example.com")
    office.click("Withdraw the invitation")
    expect table_rows(office) == ["Admin | admin@example.com | admin | active"]
    expect anonymous().send(Server.reset.set_password(code, "a-password")) fails _

    join_by_form(open_tab("/", browser: "Sam's phone"), "sam")
    expect signed_in("sam").send(Server.account.me()).role == :member
  })
}

test "a coordinator can't give a role, or change their equals or an admin" with scenarios {
  play(() => {
    ((ann, _), _) = (invited("ann", :coordinator), invited("bo", :coordinator))
    inviting = Server.people.invite("cy", "cy@example.com", :coordinator)
    expect ann.send(inviting) fails e and e.kind is :forbidden
    for person in ann.send(Server.people.list()) {
      expect ann.send(Server.people.set_disabled(person.id, true)) fails e and e.kind is :forbidden
    }
  })
}

test "an admin can disable another, even the first, but not themselves" with scenarios {
  play(() => {
    ((ann, ann_id), first) = (invited("ann", :admin), signed_in("admin"))
    ann.send(Server.people.set_disabled(id_of(ann, "admin"), true))
    expect first.send(Server.people.list()) fails e and e.kind is :signed_out
    expect ann.send(Server.people.set_disabled(ann_id, true)) fails e and e.kind is :forbidden
  })
}

// ## A disabled giver's pledges

test "disabling a stranger brings back the gap that their pledge hid" with scenarios {
  play(() => {
    (kitchen, (gurpreet, _)) = (open_kitchen(), invited("gurpreet", :coordinator))
    _ = kitchen.plan("Tuesday", 2, [(kitchen.atta, 10)])
    _ = pledge(joined("stranger"), kitchen.atta, 100_000, 2, agreed_extra: 100_000)
    expect gaps(gurpreet).is_empty()
    gurpreet.send(Server.people.set_disabled(id_of(gurpreet, "stranger"), true))
    expect gaps(gurpreet) == ["Atta 10 on 2"]
  })
}

test "all that's awaited is canceled for good, and what has arrived stays"
    with scenarios, test_tabs {
  play(() => {
    (kitchen, ann, bo) = (open_kitchen(), joined("ann"), joined("bo"))
    (gurpreet, _) = invited("gurpreet", :coordinator)
    _ = kitchen.plan("Friday", 5, [(kitchen.atta, 30)])
    _ = pledge(ann, kitchen.atta, 10, 4)
    seen = Seen.of(gurpreet.send(Server.deliveries.awaited())[0].pledge)
    gurpreet.send(Server.deliveries.receive(seen, arrival(4), true))
    _ = pledge(ann, kitchen.atta, 3, 1)
    _ = pledge(bo, kitchen.atta, 5, 4)
    wait(24h)
    expect gaps(bo) == ["Atta 15 on 5"]
    for is_disabled in [true, false] {
      gurpreet.send(Server.people.set_disabled(id_of(gurpreet, "ann"), is_disabled))
      expect gaps(bo) == ["Atta 21 on 5"]
      expect gurpreet.send(Server.gifts.list(false)).map(it => it.lot.left) == [4]
      expect gurpreet.send(Server.deliveries.awaited()).map(it => it.giver) == ["bo"]
    }

    expect signed_in("ann").open_tab("/pledges").texts(css(".badge"))
      == ["4 kg arrived", "Canceled by the kitchen", "Canceled by the kitchen"]
  })
}

test "the page says that pledges will be canceled, and asks first" with scenarios, test_tabs {
  play(() => {
    kitchen = open_kitchen()
    _ = kitchen.plan("Tuesday", 2, [(kitchen.atta, 10)])
    _ = pledge(joined("ann"), kitchen.atta, 10, 2)
    office = kitchen.admin.open_tab("/people")
    for answer in ["Cancel", "Disable them"] {
      office.click("Change ann@example.com")
      office.click("Disable")
      expect office.has_text(css("dialog"), "still awaited from them will be canceled")
      expect gaps(kitchen.admin).is_empty()
      office.click(answer)
    }

    expect gaps(kitchen.admin) == ["Atta 10 on 2"]
    office.click("Change ann@example.com")
    office.click("Enable")
    expect gaps(signed_in("ann")) == ["Atta 10 on 2"]
  })
}

test "if the disabling is refused, nothing is canceled" with scenarios {
  play(() => {
    (kitchen, (gurpreet, gurpreet_id)) = (open_kitchen(), invited("gurpreet", :coordinator))
    _ = kitchen.plan("Tuesday", 2, [(kitchen.atta, 10)])
    _ = pledge(gurpreet, kitchen.atta, 10, 2)
    for caller in [copy gurpreet, invited("bo", :coordinator).0, invited("sam", :storekeeper).0] {
      expect caller.send(Server.people.set_disabled(gurpreet_id, true)) fails e
        and e.kind is :forbidden
    }

    expect gaps(gurpreet).is_empty()
  })
}

test "a pledge that races with its giver's disabling doesn't outlast it" with scenarios {
  play(() => {
    (kitchen, ann) = (open_kitchen(), joined("ann"))
    _ = kitchen.plan("Tuesday", 2, [(kitchen.atta, 10)])
    disabling = Server.people.set_disabled(id_of(kitchen.admin, "ann"), true)
    pledging = Server.pledges.make(kitchen.atta, 0, Terms { amount: 2, due: march(2) })

    // A slow request is let in before the disabling, and reaches the store after it.
    giver = if each(true, false) { ann.with_slow_body(2s) } else { ann }
    simulate(only: [], () => {
      replies = tasks.map_index(4, i => if i == 1 {
        kitchen.admin.post_call(disabling)
      } else {
        giver.post_call(pledging)
      })

      expect replies[1].status() == 200 and gaps(kitchen.admin) == ["Atta 10 on 2"]
    })
  })
}

test "a giver is disabled just if their pledges are canceled, even if the server crashes"
    with scenarios {
  play(() => {
    (kitchen, ann) = (open_kitchen(), joined("ann"))
    for day in [2, 3] { _ = pledge(ann, kitchen.atta, 5, day, agreed_extra: 5) }
    (admin, disabling) =
      (kitchen.admin, Server.people.set_disabled(id_of(kitchen.admin, "ann"), true))
    _ = simulate(() => admin.post_call(disabling))
    is_disabled = admin.send(Server.people.list()).any(person => person.is_disabled)
    expect admin.send(Server.deliveries.awaited()).size == if is_disabled { 0 } else { 2 }
  })
}
