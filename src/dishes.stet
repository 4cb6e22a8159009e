// What organizers do to keep a menu current.
import calls { Edit, Seen }
import unicode
import server/backend { Staff, Tx }
import ../share/deleting { ReasonToKeep }
import ./picks
import ./restaurants
import ./rows { Name, Price, Remark }
import ./state { State }

pub data DishDetails { name: Name, description: Remark = "", price: Price? = none }
pub data Dish { key id: Text, details: DishDetails, is_served: Bool }

pub fn Dish.new(id: Str, saved: rows.Dish) -> Dish {
  details = DishDetails { name: saved.name, description: saved.description, price: saved.price }
  Dish { id, details, is_served: saved.is_served }
}

pub fn find(db: State, id: Str) -> rows.Dish {
  db.dishes.get(id) else fail calls.not_found("That dish has been deleted.")
}

pub fn may_delete(db: State, id: Str) -> Bool { reason_to_keep(db, id) is none }

fn reason_to_keep(db: State, id: Str) -> ReasonToKeep? {
  deleting.reason_to_keep(db.ratings.count_under(id), db.is_in_a_placed_order(id))
}

export mutation add(
  _: Staff,
  edit db: State,
  edit tx: Tx,
  restaurant_id: Text,
  details: DishDetails,
) -> Text {
  _ = restaurants.find(db, restaurant_id)
  id = tx.new_id()
  db.dishes.insert(id, checked_row(db, id, restaurant_id, details, is_served: true))
  id
}

export mutation update(
  _: Staff,
  edit db: State,
  id: Text,
  details: Edit<DishDetails>,
) -> DishDetails {
  // Correcting a dish doesn't put it back on the menu, or take it off.
  claim every dish_id: Text {
    db.dishes.row(dish_id)?.is_served == (old db).dishes.row(dish_id)?.is_served
  }

  saved = find(db, id)
  typed = details.over(Dish(id, saved).details)
  row = checked_row(db, id, saved.restaurant_id, typed, is_served: saved.is_served)
  db.dishes.put(id, row)
  Dish(id, row).details
}

// Takes a dish off the menu, or puts it back.
export mutation set_served(_: Staff, edit db: State, id: Text, is_served: Bool) {
  claim if (old db).dishes.row(id) is some(dish) {
    succeeds
      and db.dishes.row(id) == rows.Dish { ..dish, is_served }
      and db.dishes.differs_only_at(old db.dishes, id)
  }

  saved = find(db, id)
  if is_served {
    db.dishes.put(id, rows.Dish { ..saved, is_served })
  } else {
    take_off(edit db, id)
  }
}

pub fn take_off(edit db: State, id: Str) {
  _ = db.dishes.update(id, saved => { saved.is_served = false })
  picks.drop_dish(edit db.picks, id)
}

// This is for a dish that was added by mistake.
export mutation delete(_: Staff, edit db: State, seen: Seen<Dish>) {
  id = seen.value.id
  saved = db.dishes.get(id) else return
  seen.check_unchanged(Dish(id, saved))
  if reason_to_keep(db, id) is some(reason) {
    why = match reason {
      :rated => "Someone has rated {saved.name}"
      :ordered => "{saved.name} has been ordered"
    }

    fail calls.invalid("{why}, so it can only be taken off the menu.")
  }

  erase(edit db, id)
}

// Deletes a dish that nobody has rated or ordered, with all that rests on it.
pub fn erase(edit db: State, id: Str) {
  db.dishes.remove(id)
  db.remove_notes_about(id)
  _ = db.skips.remove_range(:under(id))
  picks.drop_dish(edit db.picks, id)
}

// Tidies what was typed, and refuses a new name that another of the restaurant's dishes has.
fn checked_row(
  db: State,
  id: Str,
  restaurant_id: Str,
  details: DishDetails,
  is_served: Bool,
) -> rows.Dish {
  name = Name.of(unicode.trim(details.name)) else fail calls.invalid("Enter a name.")
  namesakes = db.dishes_named(restaurant_id, name).filter(((other_id, _)) => other_id != id)
  if namesakes.first() is some((_, other)) and db.dishes.get(id)?.name != name {
    if other.is_served { fail calls.invalid("{other.name} is already on the menu.") }
    fail calls.invalid(
      "{other.name} was taken off this menu. Put it back, and it keeps its ratings."
    )
  }

  rows.Dish {
    restaurant_id,
    name,
    description: details.description,
    price: details.price,
    is_served,
  }
}
