// Asks before a press drops the dishes that people have picked.
import locale
import widgets/dialog
import ../../src/orders { TodaysOrder }

// Returns the names of those who have a pick in an order that isn't placed yet.
pub fn pickers_in(today: TodaysOrder?) -> List<Text> {
  some(:open(open)) = today else return []
  open.order.lines.filter(line => open.have_picked.has(line.person_id)).map(line => line.person)
}

pub fn agrees_to_drop_picks(question: Str, pickers: [Text]) -> Bool {
  pickers.is_empty()
    or await dialog.confirm(
      question,
      detail: "That drops what {locale.list(pickers)} picked.",
      accept: "Drop the picks",
      is_destructive: true,
    )
}
