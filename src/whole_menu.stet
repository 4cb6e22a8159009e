// Pastes a restaurant's new menu over its old one.
import calls { Seen }
import extra/text_order
import server/backend { Staff, Tx }
import ./dishes
import ./names
import ./pasted_menu { Line, MenuText }
import ./restaurants
import ./rows { Dish, Pick }
import ./state { State }

// A served dish that the new menu leaves out. Unless it may be deleted, it's only taken off.
pub data OldDish { id: Text, name: Text, may_delete: Bool }

// No dish is counted twice. `removed` includes those that were only taken off.
pub data Counts { added: Int = 0, repriced: Int = 0, put_back: Int = 0, removed: Int = 0 }

// Gives the dishes that would go, in the order of their names, for the organizer to confirm.
export query preview(_: Staff, db: State, restaurant_id: Text, text: MenuText) -> List<OldDish> {
  _ = restaurants.find(db, restaurant_id)
  var going = left_out(db, restaurant_id, first_lines(pasted_menu.read_lines(text)))
  text_order.sort_by(edit going, dish => dish.name)
  going
}

// `seen` is the preview that the organizer agreed to.
export mutation save(
  _: Staff,
  edit db: State,
  edit tx: Tx,
  restaurant_id: Text,
  text: MenuText,
  seen: Seen<List<OldDish>>,
) -> Counts {
  spec lines = pasted_menu.read_lines(text)

  // The restaurant serves each dish that's in the text, as its first line has it, and no others.
  claim if succeeds {
    every line in lines { serves_named(db, restaurant_id, names.key(line.name)) }
  }

  claim if succeeds {
    every id: Text {
      if db.dishes.row(id) is some(dish)
          and dish.restaurant_id == restaurant_id
          and dish.is_served {
        line_for(lines, dish) is some(line)
          and dish == as_pasted((old db).dishes.row(id), restaurant_id, line)
      }
    }
  }

  // A served dish that's in the text stays, and one that's off the menu and isn't is left alone.
  claim if succeeds {
    every id: Text {
      if (old db).dishes.row(id) is some(was) and was.restaurant_id == restaurant_id {
        is_named = line_for(lines, was) is not none
        (if was.is_served and is_named { db.dishes.row(id)?.is_served == true })
          and (if not was.is_served and not is_named { db.dishes.row(id) == was })
      }
    }
  }

  // A paste that's refused changes nothing.
  claim if fails { identical(db, old db) }

  // No other restaurant changes.
  claim identical(db.restaurants, old db.restaurants)
  claim every id: Text {
    (was, now) = ((old db).dishes.row(id), db.dishes.row(id))
    was == now or [was, now].all(row => row is none or row?.restaurant_id == restaurant_id)
  }

  // The harm to rule out: a dish goes that the organizer wasn't told about, or is deleted when they
  // were told that it would only be taken off.
  claim every id: Text {
    if (old db).dishes.row(id) is some(was) {
      was_deleted = db.dishes.row(id) is none
      if was_deleted or (was.is_served and db.dishes.row(id)?.is_served == false) {
        any told in seen.value {
          told.id == id and told.name == was.name and (told.may_delete or not was_deleted)
        }
      }
    }
  }

  // Nothing is left resting on a dish that has gone. The rules in state.stet need these two.
  claim every id: Text {
    if (old db).dishes.row(id) is not none and db.dishes.row(id) is none {
      dishes.may_delete(old db, id) and db.has_no_notes_about(id)
    }
  }

  claim every pick in db.picks.all().values() {
    if pick.dish_id is some(id) and (old db).dishes.row(id)?.is_served == true {
      db.dishes.row(id)?.is_served == true
    }
  }

  _ = restaurants.find(db, restaurant_id)
  menu = first_lines(pasted_menu.read_lines(text))
  going = as_agreed(left_out(db, restaurant_id, menu), seen.value)

  prove every line in lines { menu.has(names.key(line.name)) }
  prove every gone in going {
    db.dishes.row(gone.id) is some(dish)
      and is_left_out(dish, restaurant_id, menu)
      and any told in seen.value {
        told.id == gone.id and told.name == dish.name and (told.may_delete or not gone.may_delete)
      }
  }

  counts = serve_all(edit db, edit tx, restaurant_id, menu)

  spec served = db
  remove_all(edit db, going)
  prove every id: Text {
    if going.any(it => it.id == id) {
      db.dishes.row(id)?.is_served != true
    } else {
      db.dishes.row(id) == served.dishes.row(id)
    }
  }

  prove every id: Text {
    if db.dishes.row(id) is some(dish) and dish.restaurant_id == restaurant_id and dish.is_served {
      menu.get(names.key(dish.name)) is some(line)
        and dish == as_pasted((old db).dishes.row(id), restaurant_id, line)
    }
  }

  Counts { ..counts, removed: going.size }
}

// Returns the first line for each dish, by the key of its name.
fn first_lines(lines: [Line]) -> Map<Text, Line> {
  claim every key: Text {
    result.get(key) == lines.first_where(line => names.key(line.name) == key)
  }

  var menu = Map<Text, Line>()
  for line in lines {
    key = names.key(line.name)
    if not menu.has(key) { menu[key] = line }
  }

  menu
}

fn left_out(db: State, restaurant_id: Str, menu: Map<Text, Line>) -> List<OldDish> {
  claim every gone in result {
    db.dishes.row(gone.id) is some(dish)
      and is_left_out(dish, restaurant_id, menu)
      and gone.name == dish.name
      and gone.may_delete == dishes.may_delete(db, gone.id)
  }

  claim every id: Text {
    if db.dishes.row(id) is some(dish) and is_left_out(dish, restaurant_id, menu) {
      any gone in result { gone.id == id }
    }
  }

  db.dishes_at(restaurant_id)
    .filter(((_, dish)) => dish.is_served and not menu.has(names.key(dish.name)))
    .map(((id, dish)) => OldDish { id, name: dish.name, may_delete: dishes.may_delete(db, id) })
}

// Refuses unless the organizer was told of just these dishes, by these names. A rating may have
// come or gone since, so a dish is only deleted if that was allowed then and still is.
fn as_agreed(going: [OldDish], told: [OldDish]) -> List<OldDish> {
  claim if succeeds {
    result.size == going.size and every i, dish in result {
      dish.id == going[i].id and (going[i].may_delete or not dish.may_delete) and any it in told {
        it.id == dish.id and it.name == going[i].name and (it.may_delete or not dish.may_delete)
      }
    }
  }

  agreed = Map.of(told, dish => (dish.id, dish))
  if agreed.size != going.size or going.any(dish => agreed.get(dish.id)?.name != dish.name) {
    fail calls.invalid("The menu has changed, so nothing was saved. Have a look, and try again.")
  }

  going.map(dish => {
    OldDish { ..dish, may_delete: dish.may_delete and agreed.get(dish.id)?.may_delete == true }
  })
}

fn serve_all(edit db: State, edit tx: Tx, restaurant_id: Str, menu: Map<Text, Line>) -> Counts {
  proved require every key, line in menu { key == names.key(line.name) }
  claim every key, line in menu { follows_line(old db, db, restaurant_id, key, line) }
  claim every id: Text {
    db.dishes.row(id) == (old db).dishes.row(id)
      or any key, _ in menu { is_served_as(db.dishes.row(id), restaurant_id, key) }
  }

  var counts = Counts {}
  for _, line in menu {
    invariant every key, done in menu {
      _rest.has(key) or follows_line(old db, db, restaurant_id, key, done)
    }

    invariant every id: Text {
      db.dishes.row(id) == (old db).dishes.row(id) or any key, _ in menu {
        not _rest.has(key) and is_served_as(db.dishes.row(id), restaurant_id, key)
      }
    }

    serve(edit db, edit tx, restaurant_id, line, edit counts)
  }

  counts
}

// A line can name several dishes, if they were saved before their names counted as one.
fn serve(edit db: State, edit tx: Tx, restaurant_id: Str, line: Line, edit counts: Counts) {
  spec key = names.key(line.name)
  claim follows_line(old db, db, restaurant_id, key, line)
  claim every id: Text {
    db.dishes.row(id) == (old db).dishes.row(id)
      or is_served_as(db.dishes.row(id), restaurant_id, key)
  }

  known = db.dishes_named(restaurant_id, line.name)

  prove every id: Text {
    if is_served_as(db.dishes.row(id), restaurant_id, key) { known.any(it => it.0 == id) }
  }

  if known.any(((_, dish)) => dish.is_served) {
    for done, (id, dish) in known {
      invariant every other: Text {
        db.dishes.row(other) == (old db).dishes.row(other).map(was => {
          is_done = was.is_served and known[..done].any(it => it.0 == other)
          if is_done { Dish { ..was, price: line.price else was.price } } else { was }
        })
      }

      if not dish.is_served or line.price is none or line.price == dish.price { continue }
      db.dishes.put(id, Dish { ..dish, price: line.price })
      counts.repriced += 1
    }
  } else if known.first() is some((id, dish)) {
    db.dishes.put(id, Dish { ..dish, price: line.price else dish.price, is_served: true })
    counts.put_back += 1
  } else {
    id = tx.new_id()
    db.dishes.insert(id, Dish { restaurant_id, name: line.name, price: line.price })
    counts.added += 1
  }
}

fn remove_all(edit db: State, going: [OldDish]) {
  claim have_gone(old db, db, going)

  for done, dish in going {
    invariant have_gone(old db, db, going[..done])

    if dish.may_delete { dishes.erase(edit db, dish.id) } else { dishes.take_off(edit db, dish.id) }
  }
}

// ## What the claims mean

// Some dish is served under this line's name, and each such dish is what the line makes of it.
spec fn follows_line(
  before: State,
  after: State,
  restaurant_id: Str,
  key: Str,
  line: Line,
) -> Bool {
  serves_named(after, restaurant_id, key) and every id: Text {
    if is_served_as(after.dishes.row(id), restaurant_id, key) {
      after.dishes.row(id) == as_pasted(before.dishes.row(id), restaurant_id, line)
    }
  }
}

// These dishes are deleted or taken off, and aren't picked. Only a deleted dish loses any notes or
// skips.
spec fn have_gone(before: State, after: State, going: [OldDish]) -> Bool {
  (every id: Text {
    after.dishes.row(id) == after_going(before.dishes.row(id), id, going)
  })
    and (every id: Text {
      after.picks.row(id) == before.picks.row(id).map(pick => {
        if going.any(it => it.id == pick.dish_id) { Pick { ..pick, dish_id: none } } else { pick }
      })
    })
    and (every key: (Text, Text) {
      after.skips.row(key) == if is_deleted(key.0, going) { none } else { before.skips.row(key) }
    })
    and (every dish in going {
      if dish.may_delete { after.has_no_notes_about(dish.id) }
    })
    and after.lost_only_notes_of_deleted_dishes(before)
}

spec fn is_deleted(id: Str, going: [OldDish]) -> Bool {
  going.any(it => it.id == id and it.may_delete)
}

spec fn line_for(lines: [Line], dish: Dish) -> Line? {
  lines.first_where(line => names.key(line.name) == names.key(dish.name))
}

// What a line makes of the dish that it names, or of none if it's new.
spec fn as_pasted(was: Dish?, restaurant_id: Str, line: Line) -> Dish {
  dish = was else return Dish { restaurant_id, name: line.name, price: line.price }
  Dish { ..dish, price: line.price else dish.price, is_served: true }
}

spec fn is_served_as(row: Dish?, restaurant_id: Str, key: Str) -> Bool {
  row is some(dish)
    and dish.restaurant_id == restaurant_id
    and dish.is_served
    and names.key(dish.name) == key
}

spec fn serves_named(db: State, restaurant_id: Str, key: Str) -> Bool {
  any id: Text { is_served_as(db.dishes.row(id), restaurant_id, key) }
}

spec fn is_left_out(dish: Dish, restaurant_id: Str, menu: Map<Text, Line>) -> Bool {
  dish.restaurant_id == restaurant_id and dish.is_served and not menu.has(names.key(dish.name))
}

spec fn after_going(row: Dish?, id: Str, going: [OldDish]) -> Dish? {
  if is_deleted(id, going) { return none }
  if going.any(it => it.id == id) {
    row.map(dish => Dish { ..dish, is_served: false })
  } else {
    row
  }
}
