// What most langars cook with, so that a new kitchen needn't type it all.
import ../share/amounts { Unit }
import ./state { Ingredient, ShelfDays, Title }

fn staple(name: Title, unit: Unit, keeps_days: ShelfDays) -> Ingredient {
  Ingredient { name, unit, keeps_days }
}

pub const staples: List<Ingredient> = [
  staple("Atta (flour)", :kilograms, 90),
  staple("Basmati rice", :kilograms, 365),
  staple("Chana dal", :kilograms, 365),
  staple("Cooking oil", :liters, 365),
  staple("Ghee", :kilograms, 180),
  staple("Ginger", :kilograms, 14),
  staple("Milk", :liters, 5),
  staple("Onions", :kilograms, 30),
  staple("Potatoes", :kilograms, 21),
  staple("Salt", :kilograms, 730),
  staple("Sugar", :kilograms, 730),
  staple("Tea leaves", :kilograms, 365),
  staple("Tomatoes", :kilograms, 6),
  staple("Urad dal", :kilograms, 365),
  staple("Yogurt", :kilograms, 7),
]
