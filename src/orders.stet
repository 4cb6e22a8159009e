// The order for the place that the group has chosen.
import time
import server/backend { Now, User }
import ./account
import ./dishes
import ./group { is_group_on }
import ./ranking
import ./restaurants
import ./rows { Order, OrderedDish, OrderLine, Remark }
import ./state { State }

// Who is looking at an order, and their note about the dish that it has for them.
pub data Viewer { id: Text, note: Remark }

pub data OpenOrder { order: Order, viewer: Viewer }

// Gives none until a place is chosen.
export query today(user: User, db: State, now: Now) -> OpenOrder? {
  day = db.day_at(now)
  order = current_order(db, day, try db.lunches.get(day)?.restaurant_id)
  OpenOrder { order, viewer: viewer_of(db, user, order) }
}

fn current_order(db: State, day: time.Date, restaurant_id: Str) -> Order {
  Order {
    day,
    restaurant_id,
    restaurant: restaurants.saved_row(db, restaurant_id).name,
    lines: group.coming_on(db, day).map(person_id => line_for(db, restaurant_id, person_id)),
  }
}

fn line_for(db: State, restaurant_id: Str, person_id: Str) -> OrderLine {
  dish_id = ranking.favorite(db, restaurant_id, person_id)?.dish_id
  OrderLine {
    person_id,
    person: account.name_of(db, person_id),
    dish: dish_id.map(id => describe_dish(db, id)),
  }
}

fn describe_dish(db: State, id: Str) -> OrderedDish {
  dish = dishes.find(db, id)
  OrderedDish { id, name: dish.name, price: dish.price }
}

fn viewer_of(db: State, user: User, order: Order) -> Viewer {
  Viewer {
    id: user.id,
    note: order.dish_for(user.id).map(dish => db.own_note(user, dish.id)) else "",
  }
}
