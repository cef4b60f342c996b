// Finds rows by an index. Each claim goes by the whole table, so it's false if the index misses a
// row, repeats one, or has one that doesn't belong.
import server/private_rows { Private }
import ./state { Count, Gift, Meal, Pledge, State }

pub spec fn all_gifts_of(db: State, ingredient_id: Str) -> [(Text, Gift)] {
  db.gifts.entries().filter(row => row.1.ingredient_id == ingredient_id)
}

pub fn gifts_of(db: State, ingredient_id: Str) -> List<(Text, Gift)> {
  claim identical(result, all_gifts_of(db, ingredient_id))

  found = db.gifts.all_with_key(it => it.ingredient, ingredient_id).to_list()
  proof same_rows(found, all_gifts_of(db, ingredient_id))
  found
}

pub spec fn all_deliveries_of(db: State, pledge_id: Str) -> [(Text, Gift)] {
  db.gifts.entries()
    .filter(row => row.1.delivery is some(delivery) and delivery.pledge_id == pledge_id)
}

pub fn deliveries_of(db: State, pledge_id: Str) -> List<(Text, Gift)> {
  claim identical(result, all_deliveries_of(db, pledge_id))

  found = db.gifts.all_with_key(it => it.pledge, pledge_id).to_list()
  prove every (id, gift) in all_deliveries_of(db, pledge_id) {
    db.gifts.row(id) is some(saved) and identical(saved, gift)
  }

  prove every (id, _) in all_deliveries_of(db, pledge_id) {
    any other in found { other.0 == id }
  }

  proof same_rows(found, all_deliveries_of(db, pledge_id))
  found
}

pub spec fn all_meals_with(db: State, ingredient_id: Str) -> [(Text, Meal)] {
  db.meals.entries().filter(row => row.1.needs.any(need => need.ingredient_id == ingredient_id))
}

// Only the ids are returned, since copying every meal would slow each plan down.
pub fn meals_with(db: State, ingredient_id: Str) -> List<Text> {
  claim identical(result, all_meals_with(db, ingredient_id).map(row => row.0))

  found = db.meals.all_with_key(it => it.ingredient, ingredient_id).keys()
  spec ids = all_meals_with(db, ingredient_id).map(row => row.0)
  prove every id in found {
    db.meals.row(id) is some(meal) and meal.needs.any(need => need.ingredient_id == ingredient_id)
  }

  prove every id in found { ids.has(id) }
  proof same_members_sorted(found, ids, (a, b) => a < b)
  found
}

pub spec fn all_counts_of(db: State, ingredient_id: Str) -> [(Text, Count)] {
  db.counts.entries().filter(row => row.1.ingredient_id == ingredient_id)
}

// Only the ids are returned, since a plan needs the lines of just one.
pub fn counts_of(db: State, ingredient_id: Str) -> List<Text> {
  claim identical(result, all_counts_of(db, ingredient_id).map(row => row.0))

  found = db.counts.all_with_key(it => it.ingredient, ingredient_id).keys()
  spec ids = all_counts_of(db, ingredient_id).map(row => row.0)
  prove every id in found { db.counts.row(id)?.ingredient_id == ingredient_id }
  prove every id in found { ids.has(id) }
  proof same_members_sorted(found, ids, (a, b) => a < b)
  found
}

pub spec fn all_pledges_of(db: State, ingredient_id: Str) -> [(Text, Private<Pledge>)] {
  db.pledges.entries().filter(
    row => row.1.read(private_rows.read_as(row.1.owner)) is some(pledge)
      and pledge.ingredient_id == ingredient_id
  )
}

pub fn pledges_of(db: State, ingredient_id: Str) -> List<(Text, Private<Pledge>)> {
  claim identical(result, all_pledges_of(db, ingredient_id))

  found = db.pledges.all_with_key(it => it.ingredient, ingredient_id).to_list()
  prove every (id, row) in found { db.pledges.row(id) is some(saved) and identical(saved, row) }
  prove every (_, row) in found {
    row.read(private_rows.read_as(row.owner)) is some(pledge)
      and pledge.ingredient_id == ingredient_id
  }

  prove every row in found {
    any other in db.pledges.entries() { identical(row, other) }
  }

  prove every (id, row) in all_pledges_of(db, ingredient_id) {
    db.pledges.row(id) is some(saved) and identical(saved, row)
  }

  prove every (id, _) in all_pledges_of(db, ingredient_id) {
    db.pledges.rows_with(it => it.ingredient, ingredient_id).has(id)
  }

  prove every (id, _) in all_pledges_of(db, ingredient_id) {
    any other in found { other.0 == id }
  }

  proof same_rows(found, all_pledges_of(db, ingredient_id))
  found
}

pub spec fn all_pledges_by(db: State, giver_id: Str) -> [(Text, Private<Pledge>)] {
  db.pledges.entries().filter(row => row.1.owner == giver_id)
}

pub fn pledges_by(db: State, giver_id: Str) -> List<(Text, Private<Pledge>)> {
  claim identical(result, all_pledges_by(db, giver_id))

  found = db.pledges.all_with_key(it => it.giver, giver_id).to_list()
  prove every (id, row) in found { db.pledges.row(id) is some(saved) and identical(saved, row) }
  prove every (_, row) in found { row.owner == giver_id }
  prove every row in found {
    any other in db.pledges.entries() { identical(row, other) }
  }

  prove every (id, row) in all_pledges_by(db, giver_id) {
    db.pledges.row(id) is some(saved) and identical(saved, row)
  }

  prove every (id, _) in all_pledges_by(db, giver_id) {
    db.pledges.rows_with(it => it.giver, giver_id).has(id)
  }

  prove every (id, _) in all_pledges_by(db, giver_id) {
    any other in found { other.0 == id }
  }

  proof same_rows(found, all_pledges_by(db, giver_id))
  found
}

pub proof fn same_rows<V: Exact>(a: [(Text, V)], b: [(Text, V)]) {
  require every i in 0..a.size {
    every j in 0..i { a[j].0 < a[i].0 }
  }

  require every i in 0..b.size {
    every j in 0..i { b[j].0 < b[i].0 }
  }

  require every row in a {
    any other in b { identical(row, other) }
  }

  require every row in b {
    any other in a { identical(row, other) }
  }

  claim identical(a, b)
}
