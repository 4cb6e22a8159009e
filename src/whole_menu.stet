// Pastes a restaurant's new menu over its old one.
import extra/text_order
import server/backend { Staff }
import ./dishes
import ./names
import ./pasted_menu { Line, MenuText }
import ./restaurants
import ./state { State }

// A served dish that the new menu leaves out. Unless it may be deleted, it's only taken off.
pub data OldDish { id: Text, name: Text, may_delete: Bool }

// Gives the dishes that would go, in the order of their names, for the organizer to confirm.
export query preview(_: Staff, db: State, restaurant_id: Text, text: MenuText) -> List<OldDish> {
  _ = restaurants.saved_row(db, restaurant_id)
  var going = left_out(db, restaurant_id, first_lines(pasted_menu.read_lines(text)))
  text_order.sort_by(edit going, dish => dish.name)
  going
}

// Returns the first line for each dish, by the key of its name.
fn first_lines(lines: [Line]) -> Map<Text, Line> {
  var menu = Map<Text, Line>()
  for line in lines {
    key = names.key(line.name)
    if not menu.has(key) { menu[key] = line }
  }

  menu
}

fn left_out(db: State, restaurant_id: Str, menu: Map<Text, Line>) -> List<OldDish> {
  db.dishes_at(restaurant_id)
    .filter(((_, dish)) => dish.is_served and not menu.has(names.key(dish.name)))
    .map(((id, dish)) => OldDish { id, name: dish.name, may_delete: dishes.may_delete(db, id) })
}
