// The order for the place that the group has chosen.
import time
import server/backend { Now, User }
import ./account
import ./dishes
import ./group { is_group_on }
import ./ranking
import ./restaurants
import ./rows { Order, OrderedDish, OrderLine, Pick, Remark }
import ./state { State }

// Who is looking at an order, and their note about the dish that it has for them.
pub data Viewer { id: Text, note: Remark }

// Both lists are of people's ids. Any other dish in the order is its person's favorite.
pub data OpenOrder {
  order: Order,
  viewer: Viewer,
  have_picked: List<Text>,
  lost_their_pick: List<Text>,
}

// Gives none until a place is chosen.
export query today(user: User, db: State, now: Now) -> OpenOrder? {
  day = db.day_at(now)
  order = current_order(db, day, try db.lunches.get(day)?.restaurant_id)
  ids = order.lines.map(line => line.person_id)
  OpenOrder {
    order,
    viewer: viewer_of(db, user, order),
    have_picked: ids.filter(id => picked_dish(db, day, order.restaurant_id, id) is not none),
    lost_their_pick: ids.filter(id => db.picks.get(id) == Pick { day, dish_id: none }),
  }
}

fn current_order(db: State, day: time.Date, restaurant_id: Str) -> Order {
  Order {
    day,
    restaurant_id,
    restaurant: restaurants.saved_row(db, restaurant_id).name,
    lines: group.coming_on(db, day).map(person_id => line_for(db, day, restaurant_id, person_id)),
  }
}

fn line_for(db: State, day: time.Date, restaurant_id: Str, person_id: Str) -> OrderLine {
  dish_id = picked_dish(db, day, restaurant_id, person_id)
    else ranking.favorite(db, restaurant_id, person_id)?.dish_id
  OrderLine {
    person_id,
    person: account.name_of(db, person_id),
    dish: dish_id.map(id => describe_dish(db, id)),
  }
}

fn picked_dish(db: State, day: time.Date, restaurant_id: Str, person_id: Str) -> Text? {
  pick = try db.picks.get(person_id)
  dish_id = try pick.dish_id
  if pick.day == day and db.serves(restaurant_id, dish_id) { dish_id } else { none }
}

fn describe_dish(db: State, id: Str) -> OrderedDish {
  dish = dishes.find(db, id)
  OrderedDish { id, name: dish.name, price: dish.price }
}

fn viewer_of(db: State, user: User, order: Order) -> Viewer {
  Viewer {
    id: user.id,
    note: order.dish_for(user.id).map(dish => db.own_note(user, dish.id)) else "",
  }
}
