// The ingredients that the kitchen cooks with. Everyone sees them, and coordinators keep the list.
import calls { Edit, Seen }
import unicode
import server/backend { Tx, User }
import ../share/amounts { Unit }
import ./access
import ./staples { staples }
import ./state { Note, ShelfDays, State, Title }

pub data Details { name: Title, unit: Unit, keeps_days: ShelfDays, note: Note = "" }
pub data Ingredient { key id: Text, details: Details }

pub fn Ingredient.new(id: Str, saved: state.Ingredient) -> Ingredient {
  state.Ingredient { name, unit, keeps_days, note } = saved
  Ingredient { id, details: Details { name, unit, keeps_days, note } }
}

fn Details.to_save(self) -> state.Ingredient {
  state.Ingredient { name: @name, unit: @unit, keeps_days: @keeps_days, note: @note }
}

pub fn find(db: State, id: Str) -> state.Ingredient {
  db.ingredients.get(id) else fail calls.not_found("That ingredient is no longer on the list.")
}

// Returns the ingredients in the order of their names.
pub fn all(db: State) -> List<Ingredient> {
  db.ingredients.all_by(it => it.name).map(row => Ingredient(row.key(), row.value()))
}

export query list(_user: User, db: State) -> List<Ingredient> { all(db) }

export mutation add(edit db: State, edit tx: Tx, details: Details) -> Text {
  access.permit(tx.role, :plan_meals)
  id = tx.new_id()
  check_name_is_free(db, id, details.name)
  db.ingredients.insert(id, details.to_save())
  id
}

// Adds those that aren't on the list yet.
export mutation add_staples(edit db: State, edit tx: Tx) {
  access.permit(tx.role, :plan_meals)
  for staple in staples {
    invariant every id: Text {
      if (old db).ingredients.row(id) is some(listed) { db.ingredients.row(id) == some(listed) }
    }

    if db.ingredients.find(it => it.name, unicode.name_key(staple.name)) is none {
      db.ingredients.insert(tx.new_id(), staple)
    }
  }
}

export mutation update(edit db: State, edit tx: Tx, id: Text, change: Edit<Details>) -> Details {
  access.permit(tx.role, :plan_meals)
  saved = Ingredient(id, find(db, id)).details
  details = change.over(saved)
  check_name_is_free(db, id, details.name)
  if details.unit != saved.unit and db.is_in_use(id) {
    fail calls.invalid(
      "Amounts have been entered in {saved.unit.name}, so that can't change.",
      field: "unit",
    )
  }

  db.ingredients.put(id, details.to_save())
  details
}

export mutation remove(edit db: State, edit tx: Tx, seen: Seen<Ingredient>) {
  access.permit(tx.role, :plan_meals)
  id = seen.value.id
  saved = db.ingredients.get(id) else return
  seen.check_unchanged(Ingredient(id, saved))
  if db.is_in_use(id) {
    fail calls.invalid(
      "{saved.name} is in a meal, a pledge, a gift or a count, so it can't be deleted."
    )
  }

  db.ingredients.remove(id)
}

// Two entries for one food would split its gifts, and each would show a gap that isn't real.
fn check_name_is_free(db: State, id: Str, name: Str) {
  (other_id, other) = db.ingredients.find(it => it.name, unicode.name_key(name)) else return
  if other_id != id {
    fail calls.invalid("{other.name} is already on the list.", field: "name")
  }
}
