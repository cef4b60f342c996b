// The fields that a new count and a correction share.
import editing { Draft }
import icons { Icon }
import time { Date }
import ../../share/amounts { Quantity, field_text, max_count_lines }
import ../../share/clock { Minute }
import ../../src/counts { Line }
import ../../src/ingredients { Ingredient }
import ./layout { Field }
import ./parts { AmountField, trim_portion_zeros }

pub view CountTime(edit date: Draft<Date>, edit time: Draft<Minute>) {
  <div class="pair">
    <Field label="Counted on" type="date" value={edit @date} required/>
    <Field label="Counted at" type="time" value={edit @time} required/>
  </div>
}

// With no `amount`, that's left for the person to enter.
pub fn add_line(edit lines: Draft<List<Line>>, use_by: Date, amount: Quantity? = none) {
  edit line = lines.add()
  line.id.set(Random.below(1 << 50))
  line.use_by.set(use_by)
  trim_portion_zeros(edit line.written_off)
  if amount is some(found) { editing.enter(edit line.amount, field_text(found)) }
}

// `next_use_by` is the date that a new line starts with. `children` is for any other button.
pub view CountLines(
  edit lines: Draft<List<Line>>,
  ingredient: Ingredient,
  next_use_by: Date,
  shows_write_offs: Bool = false,
  on.emptied,
  children: view(),
) {
  live details = ingredient.details

  <div class="count-lines">
    if @lines.is_empty() { <strong>"None left"</strong> }
    for i, line in @lines {
      <div class="count-line" role="group" aria-label="{@details.name}, line {i + 1}">
        <AmountField
          label="Amount"
          unit={@details.unit}
          value={edit @lines[i].amount}
          autofocus={line.amount.text().is_empty()}
        />
        <Field label="Use by" type="date" value={edit @lines[i].use_by} required/>
        if shows_write_offs {
          <AmountField label="Written off" unit={@details.unit} value={edit @lines[i].written_off}/>
        }
        <button
          type="button"
          class="ghost icon"
          aria-label="Remove line {i + 1} of {@details.name}"
          on.click={
            _ = @lines.remove(i)
            if @lines.is_empty() { on.emptied() }
          }
        >
          <Icon name={icons.x}/>
        </button>
      </div>
    }
    <span class="row choices">
      <button
        type="button"
        aria-label="Add a line of {@details.name}"
        disabled={@lines.size >= max_count_lines}
        on.click={add_line(edit @lines, next_use_by)}
      >
        <Icon name={icons.plus}/>"Add a line"
      </button>
      children()
    </span>
  </div>
}
