// Today's ranking, with the names and prices that the page shows.
import server/backend { Now, User }
import ./access
import ./account
import ./dishes
import ./group
import ./ranking { Gap, Meal, Order }
import ./restaurants { Place }
import ./rows { Price, Stars }
import ./state { State }

// Only the viewer's own plate has a note.
pub data Plate {
  key person_id: Text,
  person: Text,
  dish: Text,
  price: Price?,
  stars: Stars,
  note: Text,
}

pub data RankedPlace { place: Place, lowest: Stars, plates: List<Plate> }

// Both lists are of names. Those in `lost_their_dishes` have only rated what's off the menu.
pub data UnrankedPlace {
  place: Place,
  never_tried: List<Text> = [],
  lost_their_dishes: List<Text> = [],
}

pub data Suggestions {
  ranked: List<RankedPlace>,
  unranked: List<UnrankedPlace>,
  closed: List<Place>,
}

export query today(user: User, db: State, now: Now) -> Suggestions {
  day = db.day_at(now)
  coming = group.coming_on(db, day)
  Suggestions {
    ranked: ranking.rank(db, day, coming).map(meal => describe_meal(db, user, meal)),
    unranked: ranking.gaps(db, day, coming).map(gap => describe_gap(db, gap)),
    closed: restaurants.all(db)
      .filter(place => db.restaurants.get(place.id)?.is_open_on(day) == false),
  }
}

fn describe_meal(db: State, user: User, meal: Meal) -> RankedPlace {
  RankedPlace {
    place: restaurants.find(db, meal.restaurant_id),
    lowest: meal.lowest,
    plates: meal.orders.map(order => describe_order(db, user, order)),
  }
}

fn describe_order(db: State, user: User, order: Order) -> Plate {
  dish = dishes.find(db, order.dish_id)
  Plate {
    person_id: order.person_id,
    person: account.name_of(db, order.person_id),
    dish: dish.name,
    price: dish.price,
    stars: order.stars,
    note: if order.person_id == user.id { access.own_note(db, user, order.dish_id) } else { "" },
  }
}

fn describe_gap(db: State, gap: Gap) -> UnrankedPlace {
  var unranked = UnrankedPlace { place: restaurants.find(db, gap.restaurant_id) }
  menu = db.dishes_at(gap.restaurant_id)
  for person_id in gap.missing {
    name = account.name_of(db, person_id)
    if menu.any(((dish_id, _)) => db.ratings.has((dish_id, person_id))) {
      unranked.lost_their_dishes.push(name)
    } else {
      unranked.never_tried.push(name)
    }
  }

  unranked
}
