// The pledges that storekeepers are waiting for. This is the one place where a name goes with a
// gift.
import calls { Seen }
import server/backend { Tx, User }
import server/private_rows { Private }
import ./access
import ./definitions
import ./gifts { Arrival }
import ./ingredients { Ingredient }
import ./pledges { OpenPledge }
import ./rows
import ./state { Delivery, Gift, Pledge, State }

pub data Awaited { pledge: OpenPledge, giver: Text, ingredient: Ingredient }

// Lists them by date, with the overdue ones too.
export query awaited(user: User, db: State) -> List<Awaited> {
  claim if succeeds {
    every i in 1..result.size { result[i - 1].pledge.terms.due <= result[i].pledge.terms.due }
  }

  access.permit(user.role, :keep_store)
  var found = List<Awaited>()
  for row in db.pledges.all() {
    (id, stored) = (row.key(), row.value())
    saved = access.read_pledge(stored, user.id, user.role) else continue
    found.push(Awaited {
      pledge: pledges.as_open(db, id, saved) else continue,
      giver: access.name_of(db, user.id, user.role, stored.owner) else "",
      ingredient: Ingredient(saved.ingredient_id, ingredients.find(db, saved.ingredient_id)),
    })
  }

  found.sorted_by(it => it.pledge.terms.due)
}

// The pledge stops counting in the same change that makes the gift count. If less has come than was
// pledged, the rest only goes on counting if `more_is_coming`.
export mutation receive(
  edit db: State,
  edit tx: Tx,
  seen: Seen<OpenPledge>,
  arrival: Arrival,
  more_is_coming: Bool,
) {
  claim if succeeds {
    any id: Text {
      (old db).gifts.row(id) is none
        and db.gifts.differs_only_at(old db.gifts, id)
        and db.gifts.row(id) is some(gift)
        and gift.amount == arrival.amount
        and gift.arrived == arrival.arrived
        and gift.arrived_at == arrival.arrived_at
        and gift.use_by == arrival.use_by
        and gift.delivery?.pledge_id == seen.value.id
    }
  }

  pledge_id = seen.value.id
  (_, saved) = access.pledge_to_handle(db, tx.user_id, tx.role, pledge_id)
  open = pledges.expect_open(db, pledge_id, saved)
  seen.check_unchanged(open)
  arrival.check(db.clock(tx.now))
  Arrival { amount, arrived, arrived_at, use_by } = arrival
  delivery = Delivery { pledge_id, is_last: not more_is_coming or amount >= open.terms.amount }
  db.gifts.insert(tx.new_id(), Gift {
    ingredient_id: saved.ingredient_id,
    amount,
    arrived,
    arrived_at,
    use_by,
    delivery,
  })
}

// For a pledge that isn't going to come.
export mutation drop(edit db: State, edit tx: Tx, seen: Seen<OpenPledge>) {
  id = seen.value.id
  (giver_id, saved) = access.pledge_to_handle(db, tx.user_id, tx.role, id)
  seen.check_unchanged(pledges.expect_open(db, id, saved))
  db.pledges.put(id, Private(giver_id, Pledge { ..saved, standing: :dropped }))
}

// ## Givers who are disabled

// Cancels all that's awaited from one giver, overdue or not.
pub fn drop_all_from(edit db: State, tx: Tx, giver_id: Str) {
  claim identical(db, State { ..old db, pledges: db.pledges })
  claim every id: Text { definitions.is_kept_or_dropped(old db, db, id) }
  claim every id: Text {
    (old db).pledges.row(id)?.owner == giver_id
      or identical(db.pledges.row(id), (old db).pledges.row(id))
  }

  claim if succeeds {
    every id: Text {
      db.pledges.row(id)?.owner != giver_id or not definitions.is_outstanding(db, id)
    }
  }

  own = rows.pledges_by(db, giver_id)
  for at, (id, _) in own {
    invariant every done in own[..at] { not definitions.is_outstanding(db, done.0) }

    drop_if_awaited(edit db, tx, id)
  }
}

// A pledge that has all arrived isn't canceled along with its giver, but deleting or lowering the
// record of this gift could reopen it. If so, this returns its id, to drop it afterwards.
pub fn pledge_to_keep_closed(db: State, tx: Tx, gift: Gift) -> Text? {
  id = try gift.delivery?.pledge_id
  (giver_id, saved) = access.pledge_to_handle(db, tx.user_id, tx.role, id)
  if access.is_disabled(tx, giver_id) and pledges.as_open(db, id, saved) is none {
    id
  } else {
    none
  }
}

pub fn drop_if_awaited(edit db: State, tx: Tx, id: Str) {
  claim identical(db, State { ..old db, pledges: db.pledges })
  claim db.pledges.differs_only_at(old db.pledges, id)
  claim definitions.is_kept_or_dropped(old db, db, id)
  claim if succeeds { not definitions.is_outstanding(db, id) }

  (giver_id, saved) = access.pledge_to_handle(db, tx.user_id, tx.role, id)
  if pledges.as_open(db, id, saved) is none { return }
  db.pledges.put(id, Private(giver_id, Pledge { ..saved, standing: :dropped }))
}
