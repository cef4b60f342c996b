// Amounts of food, and how they're written.

// Exact to a hundredth of a unit, so that nothing is gained or lost by rounding.
pub type Quantity = Decimal(2)

pub type Portion = Quantity where it >= 0, "Enter 0 or more."

pub const max_amount: Quantity = 100_000

// What someone may enter for one meal, pledge, gift or line of a count.
pub type Amount = Quantity where 0 < it <= max_amount, "Enter an amount above 0, up to 100,000."

// The most lines that one ingredient's count may have.
pub const max_count_lines = 200

pub table Unit | singular: Str | plural: Str {
  kilograms    | "kg"          | "kg"
  pounds       | "lb"          | "lb"
  liters       | "L"           | "L"
  gallons      | "gal"         | "gal"
  cans         | "can"         | "cans"
  bunches      | "bunch"       | "bunches"
  packs        | "pack"        | "packs"
}

// As it would be typed.
pub fn field_text(quantity: Quantity) -> Text { quantity.text().without_trailing_zeros() }

pub fn number_text(quantity: Quantity) -> Text { field_text(quantity).with_commas() }

pub fn amount_text(quantity: Quantity, unit: Unit) -> Text {
  "{number_text(quantity)} {if quantity == 1 { unit.singular } else { unit.plural }}"
}

expect amount_text(1_250.5, :kilograms) == "1,250.5 kg"
expect amount_text(100, :liters) == "100 L"
expect amount_text(1, :cans) == "1 can" and amount_text(0, :cans) == "0 cans"
