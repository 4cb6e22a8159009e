// Pastes a restaurant's new menu over its old one.
import calls { Seen }
import extra/text_order
import server/backend { Staff, Tx }
import ./dishes
import ./names
import ./pasted_menu { Line, MenuText }
import ./restaurants
import ./rows { Dish }
import ./state { State }

// A served dish that the new menu leaves out. Unless it may be deleted, it's only taken off.
pub data OldDish { id: Text, name: Text, may_delete: Bool }

// No dish is counted twice. `removed` includes those that were only taken off.
pub data Counts { added: Int = 0, repriced: Int = 0, put_back: Int = 0, removed: Int = 0 }

// Gives the dishes that would go, in the order of their names, for the organizer to confirm.
export query preview(_: Staff, db: State, restaurant_id: Text, text: MenuText) -> List<OldDish> {
  _ = restaurants.saved_row(db, restaurant_id)
  var going = left_out(db, restaurant_id, first_lines(pasted_menu.read_lines(text)))
  text_order.sort_by(edit going, dish => dish.name)
  going
}

// `seen` is the preview that the organizer agreed to.
export mutation save(
  _: Staff,
  edit db: State,
  edit tx: Tx,
  restaurant_id: Text,
  text: MenuText,
  seen: Seen<List<OldDish>>,
) -> Counts {
  _ = restaurants.saved_row(db, restaurant_id)
  menu = first_lines(pasted_menu.read_lines(text))
  going = as_agreed(left_out(db, restaurant_id, menu), seen.value)

  var counts = Counts { removed: going.size }
  for dish in going {
    if dish.may_delete {
      dishes.erase(edit db, dish.id)
    } else {
      dishes.save_served(edit db, dish.id, is_served: false)
    }
  }

  for _, line in menu { serve(edit db, edit tx, restaurant_id, line, edit counts) }
  counts
}

// Returns the first line for each dish, by the key of its name.
fn first_lines(lines: [Line]) -> Map<Text, Line> {
  var menu = Map<Text, Line>()
  for line in lines {
    key = names.key(line.name)
    if not menu.has(key) { menu[key] = line }
  }

  menu
}

fn left_out(db: State, restaurant_id: Str, menu: Map<Text, Line>) -> List<OldDish> {
  db.dishes_at(restaurant_id)
    .filter(((_, dish)) => dish.is_served and not menu.has(names.key(dish.name)))
    .map(((id, dish)) => OldDish { id, name: dish.name, may_delete: dishes.may_delete(db, id) })
}

// Refuses unless the organizer was told of just these dishes, by these names. A rating may have
// come or gone since, so a dish is only deleted if that was allowed then and still is.
fn as_agreed(going: [OldDish], told: [OldDish]) -> List<OldDish> {
  agreed = Map.of(told, dish => (dish.id, dish))
  if agreed.size != going.size or going.any(dish => agreed.get(dish.id)?.name != dish.name) {
    fail calls.invalid("The menu has changed, so nothing was saved. Have a look, and try again.")
  }

  going.map(dish => {
    OldDish { ..dish, may_delete: dish.may_delete and agreed.get(dish.id)?.may_delete == true }
  })
}

// A line can name several dishes, if they were saved before their names counted as one.
fn serve(edit db: State, edit tx: Tx, restaurant_id: Str, line: Line, edit counts: Counts) {
  known = db.dishes_named(restaurant_id, line.name)
  if known.any(((_, dish)) => dish.is_served) {
    for (id, dish) in known {
      if not dish.is_served or line.price is none or line.price == dish.price { continue }
      db.dishes.put(id, Dish { ..dish, price: line.price })
      counts.repriced += 1
    }
  } else if known.first() is some((id, dish)) {
    db.dishes.put(id, Dish { ..dish, price: line.price else dish.price, is_served: true })
    counts.put_back += 1
  } else {
    db.dishes.insert(tx.new_id(), Dish { restaurant_id, name: line.name, price: line.price })
    counts.added += 1
  }
}
