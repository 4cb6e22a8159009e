// Adds a whole menu at once, from text that an organizer has pasted.
import calls
import unicode
import server/backend { Staff, Tx }
import ./restaurants
import ./rows { Dish, Money, Name, Price }
import ./state { State }

pub type MenuText = Text
  where not it.is_blank() and it.char_count() <= 20_000, "Paste up to 20,000 characters."

// `left_off` names the pasted dishes that an organizer had taken off the menu.
pub data Pasted { added: Int = 0, already_there: Int = 0, left_off: List<Text> = [] }

// A dish that the restaurant already has is left as it is. If any line is refused, none is saved.
export mutation add(
  _: Staff,
  edit db: State,
  edit tx: Tx,
  restaurant_id: Text,
  text: MenuText,
) -> Pasted {
  claim every id: Text {
    if (old db).dishes.row(id) is some(dish) { db.dishes.row(id) == dish }
  }

  _ = restaurants.saved_row(db, restaurant_id)
  var pasted = Pasted {}
  for i, line in text.lines() {
    if unicode.trim(line).is_empty() { continue }
    (typed_name, price) = split_price(line)
    name = Name.of(typed_name) else fail calls.invalid(
      "Line {i + 1} needs a dish's name, of up to 80 characters.",
      field: "text",
    )

    match db.dishes_named(restaurant_id, name).first() {
      some((_, known)) if known.is_served => pasted.already_there += 1
      some((_, known)) => pasted.left_off.push(known.name)
      none => {
        db.dishes.insert(tx.new_id(), Dish { restaurant_id, name, price })
        pasted.added += 1
      }
    }
  }

  pasted
}

// Returns a line's name, and the price that it ends with, if it has one.
fn split_price(line: Str) -> (Text, Price?) {
  tidy = unicode.trim(line).replace("\t", " ")
  joined = tidy.strip_suffix(" €").map(start => "{start}€") else tidy
  (name, last_word) = joined.cut_last(' ')
  if last_word is some(word) and read_price(word) is some(price) {
    return (without_leader(name), price)
  }

  (tidy, none)
}

// Drops the dots or the dash that lead from a name to its price.
fn without_leader(name: Str) -> Text {
  var kept: Text = "", leader: Text = ""
  for letter in name.chars {
    leader.push_char(letter)
    if letter is ' ' | '.' | '…' | ':' | '-' | '–' | '—' { continue }
    kept += leader
    leader.clear()
  }

  kept
}

// A price needs a currency sign or two decimals, so that "Chicken 65" stays a name.
fn read_price(word: Str) -> Price? {
  amount = word.replace("$", "").replace("€", "").replace("£", "").replace(",", ".")
  is_price = match amount.cut('.').1 {
    some(decimals) => decimals.size == 2
    none => amount.size < word.size
  }

  if is_price { Price.of(try Money.read(amount)) } else { none }
}
