// Reads the text that an organizer has pasted, and adds several dishes at once from it.
import calls
import server/backend { Staff, Tx }
import ./menu_line { read_line }
import ./restaurants
import ./rows { Dish, Name, Price }
import ./state { State }

pub type FilledText = Text where not it.is_blank(), "Paste at least one dish."
pub type MenuText = FilledText where it.char_count() <= 20_000, "Paste up to 20,000 characters."

pub data Line { name: Name, price: Price? }

// `left_off` names the pasted dishes that an organizer had taken off the menu.
pub data Pasted { added: Int = 0, already_there: Int = 0, left_off: List<Text> = [] }

// A dish that the restaurant already has is left as it is. If any line is refused, none is saved.
export mutation add(
  _: Staff,
  edit db: State,
  edit tx: Tx,
  restaurant_id: Text,
  text: MenuText,
) -> Pasted {
  claim every id: Text {
    if (old db).dishes.row(id) is some(dish) { db.dishes.row(id) == dish }
  }

  claim if fails { identical(db, old db) }

  _ = restaurants.find(db, restaurant_id)
  var pasted = Pasted {}
  for line in read_lines(text) {
    match db.dishes_named(restaurant_id, line.name).first() {
      some((_, known)) if known.is_served => pasted.already_there += 1
      some((_, known)) => pasted.left_off.push(known.name)
      none => {
        db.dishes.insert(tx.new_id(), Dish { restaurant_id, name: line.name, price: line.price })
        pasted.added += 1
      }
    }
  }

  pasted
}

// Skips blank lines. Refuses the text if any other is unreadable, or has a name that no dish can.
pub fn read_lines(text: Str) -> List<Line> {
  claim if succeeds {
    result.size == text.lines().count(line => not line.is_blank())
  }

  var lines = List<Line>()
  for i, line in text.lines() {
    if line.is_blank() { continue }
    (typed_name, price): (Text, Price?) = match read_line(line) {
      :unpriced(name) => (name, none)
      :priced(name, price) => (name, price)
      :unreadable => fail calls.invalid(
        "Line {i + 1} can't be read. Write the dish's name, a space, and one price such as 6.50 or "
          + "1200.00, with nothing after it.",
        field: "text",
      )
    }

    name = Name.of(typed_name) else fail calls.invalid(
      "Line {i + 1} needs a dish's name, of up to 80 characters.",
      field: "text",
    )

    lines.push(Line { name, price })
  }

  lines
}
