// The ingredients that the kitchen cooks with. Everyone sees them, and coordinators keep the list.
import calls
import unicode
import server/backend { Tx, User }
import ../share/amounts { Unit }
import ./access
import ./state { Note, ShelfDays, State, Title }

pub data Details { name: Title, unit: Unit, keeps_days: ShelfDays, note: Note = "" }
pub data Ingredient { key id: Text, details: Details }

pub fn Ingredient.new(id: Str, saved: state.Ingredient) -> Ingredient {
  state.Ingredient { name, unit, keeps_days, note } = saved
  Ingredient { id, details: Details { name, unit, keeps_days, note } }
}

fn Details.to_save(self) -> state.Ingredient {
  state.Ingredient { name: @name, unit: @unit, keeps_days: @keeps_days, note: @note }
}

pub fn find(db: State, id: Str) -> state.Ingredient {
  db.ingredients.get(id) else fail calls.not_found("That ingredient is no longer on the list.")
}

// Returns the ingredients in the order of their names.
pub fn all(db: State) -> List<Ingredient> {
  db.ingredients.all_by(it => it.name).map(row => Ingredient(row.key(), row.value()))
}

export query list(_user: User, db: State) -> List<Ingredient> { all(db) }

export mutation add(edit db: State, edit tx: Tx, details: Details) -> Text {
  access.permit(tx.role, :plan_meals)
  id = tx.new_id()
  check_name_is_free(db, id, details.name)
  db.ingredients.insert(id, details.to_save())
  id
}

// Two entries for one food would split its gifts, and each would show a gap that isn't real.
fn check_name_is_free(db: State, id: Str, name: Str) {
  (other_id, other) = db.ingredients.find(it => it.name, unicode.name_key(name)) else return
  if other_id != id {
    fail calls.invalid("{other.name} is already on the list.", field: "name")
  }
}
