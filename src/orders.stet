// The order for the place that the group has chosen. It follows the group, the menu and their
// picks until it's placed, and is then saved as it was.
import calls { Seen }
import time
import server/backend { Now, Tx, User }
import ./account
import ./dishes
import ./group { is_going, is_group_on }
import ./ranking
import ./restaurants
import ./rows { Order, OrderedDish, OrderLine, Pick, PlacedOrder, Remark }
import ./state { State }
import ./suggestions { saved_name }

// Who is looking at an order, and their note about the dish that it has for them.
pub data Viewer { id: Text, note: Remark }

// Both lists are of people's ids. Any other dish in the order is its person's favorite.
pub data OpenOrder {
  order: Order,
  viewer: Viewer,
  have_picked: List<Text>,
  lost_their_pick: List<Text>,
}

// What someone has to have seen before they reopen an order.
pub data Placing { day: time.Date, id: Text }

// What the page is sent for a saved PlacedOrder.
pub data ShownPlacedOrder { order: Order, viewer: Viewer, placing: Placing, placed_by: Text }

// `left_out` names those who are ticked, but have no line.
pub type TodaysOrder = open(OpenOrder) | placed(ShownPlacedOrder, left_out: List<Text>)

// Gives none until a place is chosen.
export query today(user: User, db: State, now: Now) -> TodaysOrder? {
  claim if succeeds { is_true_today(db, db.day_at(now), result) }
  claim if db.lunches.row(db.day_at(now)) is some(lunch)
      and db.restaurants.row(lunch.restaurant_id) is not none {
    succeeds
  }

  // The harm to rule out: an order is read out for someone who isn't coming, or for a dish that the
  // place doesn't have.
  claim if succeeds and result is some(:open(open)) {
    every line in open.order.lines {
      is_going(db, line.person_id, db.day_at(now))
        and if line.dish is some(dish) {
          db.dishes.row(dish.id) is some(saved)
            and saved.is_served
            and db.lunches.row(db.day_at(now))?.restaurant_id == saved.restaurant_id
        }
    }
  }

  day = db.day_at(now)
  if placed_on(db, user, day) is some(placed) {
    return :placed(placed, left_out: names_left_out(db, day, placed.order))
  }

  lunch = try db.lunches.get(day)
  :open(describe_open(db, user, current_order(db, day, lunch.restaurant_id)))
}

export mutation place(edit db: State, edit tx: Tx, seen: Seen<Order>) {
  claim if succeeds {
    db.orders.row(seen.value.day) is some(placed)
      and placed.order == seen.value
      and placed.placed_by == saved_name(old db, old tx.user_id)
  }

  claim if succeeds {
    is_true_order(old db, old db.day_at(tx.now), seen.value)
      and (old db).orders.row(seen.value.day) is none
      and not seen.value.lines.is_empty()
      and ranking.is_open(old db, seen.value.restaurant_id, seen.value.day)
  }

  day = seen.value.day
  group.check_is_today(db, tx.now, day)
  check_not_placed(db, day)
  lunch = db.lunches.get(day) else fail calls.invalid("No place is chosen any more.")
  order = current_order(db, day, lunch.restaurant_id)
  seen.check_unchanged(order, message: "The order has changed. Have a look, and try again.")
  if order.lines.is_empty() {
    fail calls.invalid("Nobody is going, so there's nothing to order.")
  }

  if not restaurants.find(db, lunch.restaurant_id).is_open_on(day) {
    fail calls.invalid("{order.restaurant} is closed today.")
  }

  placed_by = account.name_of(db, tx.user_id)
  db.orders.insert(day, PlacedOrder { id: tx.new_id(), placed_by, order })
}

export mutation reopen(edit db: State, edit tx: Tx, seen: Seen<Placing>) {
  spec placed_id = (old db).orders.row(seen.value.day)?.id
  claim succeeds
    == (seen.value.day == old db.day_at(tx.now)
      and (placed_id is none or placed_id == seen.value.id))
  claim if succeeds { db.orders.row(seen.value.day) is none }
  claim identical(db.picks, old db.picks)

  day = seen.value.day
  group.check_is_today(db, tx.now, day)
  placed = db.orders.get(day) else return
  seen.check_unchanged(
    Placing { day, id: placed.id },
    message: "Someone has just placed a new order. Have a look, and try again.",
  )

  db.orders.remove(day)
}

pub fn check_not_placed(db: State, day: time.Date) {
  if db.orders.get(day) is some(placed) {
    fail calls.invalid("{placed.placed_by} has already placed the order. Reopen it to change it.")
  }
}

pub fn placed_on(db: State, user: User, day: time.Date) -> ShownPlacedOrder? {
  saved = try db.orders.get(day)
  ShownPlacedOrder {
    order: saved.order,
    viewer: viewer_of(db, user, saved.order),
    placing: Placing { day, id: saved.id },
    placed_by: saved.placed_by,
  }
}

fn names_left_out(db: State, day: time.Date, order: Order) -> List<Text> {
  ordered_for = Set.of(order.lines.map(line => line.person_id))
  group.coming_on(db, day).filter(id => not ordered_for.has(id)).map(id => account.name_of(db, id))
}

fn describe_open(db: State, user: User, order: Order) -> OpenOrder {
  day = order.day
  ids = order.lines.map(line => line.person_id)
  OpenOrder {
    order,
    viewer: viewer_of(db, user, order),
    have_picked: ids.filter(id => picked_dish(db, day, order.restaurant_id, id) is not none),
    lost_their_pick: ids.filter(id => db.picks.get(id) == Pick { day, dish_id: none }),
  }
}

fn current_order(db: State, day: time.Date, restaurant_id: Str) -> Order {
  proved require db.lunches.row(day)?.restaurant_id == restaurant_id
  claim succeeds == (db.restaurants.row(restaurant_id) is not none)
  claim if succeeds { is_true_order(db, day, result) }

  Order {
    day,
    restaurant_id,
    restaurant: restaurants.find(db, restaurant_id).name,
    lines: group.coming_on(db, day).map(person_id => line_for(db, day, restaurant_id, person_id)),
  }
}

fn line_for(db: State, day: time.Date, restaurant_id: Str, person_id: Str) -> OrderLine {
  claim succeeds and result.person_id == person_id and is_true_line(db, day, restaurant_id, result)

  dish_id = picked_dish(db, day, restaurant_id, person_id)
    else ranking.favorite(db, restaurant_id, person_id)?.dish_id
  OrderLine {
    person_id,
    person: account.name_of(db, person_id),
    dish: dish_id.map(id => describe_dish(db, id)),
  }
}

fn picked_dish(db: State, day: time.Date, restaurant_id: Str, person_id: Str) -> Text? {
  claim result == standing_pick(db, day, restaurant_id, person_id)

  pick = try db.picks.get(person_id)
  dish_id = try pick.dish_id
  if pick.day == day and db.serves(restaurant_id, dish_id) { dish_id } else { none }
}

fn describe_dish(db: State, id: Str) -> OrderedDish {
  dish = dishes.find(db, id)
  OrderedDish { id, name: dish.name, price: dish.price }
}

fn viewer_of(db: State, user: User, order: Order) -> Viewer {
  Viewer {
    id: user.id,
    note: order.dish_for(user.id).map(dish => db.own_note(user, dish.id)) else "",
  }
}

// ## What the claims mean

spec fn is_true_today(db: State, day: time.Date, shown: TodaysOrder?) -> Bool {
  match shown {
    none => db.orders.row(day) is none and db.lunches.row(day) is none
    some(:open(open)) =>
      db.orders.row(day) is none and is_true_order(db, day, open.order) and marks_picks(db, open)
    some(:placed(placed, _)) => db.orders.row(day) is some(saved)
      and placed.order == saved.order
      and placed.placed_by == saved.placed_by
  }
}

// It's for that day's place. Everyone who is going has one line, and nobody else has any.
spec fn is_true_order(db: State, day: time.Date, order: Order) -> Bool {
  order.day == day
    and db.lunches.row(day)?.restaurant_id == order.restaurant_id
    and db.restaurants.row(order.restaurant_id)?.name == order.restaurant
    and is_group_on(db, day, order.lines.map(line => line.person_id))
    and every line in order.lines { is_true_line(db, day, order.restaurant_id, line) }
}

// It has their pick, or else a dish that they like best here, or else nothing.
spec fn is_true_line(db: State, day: time.Date, restaurant_id: Str, line: OrderLine) -> Bool {
  pick = standing_pick(db, day, restaurant_id, line.person_id)
  line.person == saved_name(db, line.person_id) and match line.dish {
    none => pick is none and not ranking.has_a_choice(db, restaurant_id, line.person_id)
    some(dish) => db.dishes.row(dish.id) is some(saved)
      and dish.name == saved.name
      and dish.price == saved.price
      and (pick == dish.id
        or (pick is none and is_favorite(db, restaurant_id, line.person_id, dish.id)))
  }
}

spec fn is_favorite(db: State, restaurant_id: Str, person_id: Str, dish_id: Str) -> Bool {
  ranking.counted_stars(db, restaurant_id, person_id, dish_id) is some(stars)
    and every other_id: Text {
      (ranking.counted_stars(db, restaurant_id, person_id, other_id) else 0) <= stars
    }
}

spec fn standing_pick(db: State, day: time.Date, restaurant_id: Str, person_id: Str) -> Text? {
  pick = try db.picks.row(person_id)
  dish = try db.dishes.row(try pick.dish_id)
  if pick.day == day and dish.restaurant_id == restaurant_id and dish.is_served {
    pick.dish_id
  } else {
    none
  }
}

spec fn marks_picks(db: State, open: OpenOrder) -> Bool {
  every line in open.order.lines {
    open.have_picked.has(line.person_id)
      == (standing_pick(db, open.order.day, open.order.restaurant_id, line.person_id) is not none)
  }
}
