// Finds rows by an index. Each claim goes by the whole table, so it's false if the index misses a
// row, repeats one, or has one that doesn't belong.
import ./state { Gift, State }

pub spec fn all_deliveries_of(db: State, pledge_id: Str) -> [(Text, Gift)] {
  db.gifts.entries()
    .filter(row => row.1.delivery is some(delivery) and delivery.pledge_id == pledge_id)
}

pub fn deliveries_of(db: State, pledge_id: Str) -> List<(Text, Gift)> {
  claim identical(result, all_deliveries_of(db, pledge_id))

  found = db.gifts.all_with_key(it => it.pledge, pledge_id).to_list()
  proof same_rows(found, all_deliveries_of(db, pledge_id))
  found
}

proof fn same_rows(a: [(Text, Gift)], b: [(Text, Gift)]) {
  require every i in 0..a.size {
    every j in 0..i { a[j].0 < a[i].0 }
  }

  require every i in 0..b.size {
    every j in 0..i { b[j].0 < b[i].0 }
  }

  require every row in a {
    any other in b { identical(row, other) }
  }

  require every row in b {
    any other in a { identical(row, other) }
  }

  claim identical(a, b)

  same_members_sorted(a, b, (first, second) => first.0 < second.0)
}
