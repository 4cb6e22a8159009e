// Today's ranking, with the names and prices that the page shows. The claims here carry those of
// ranking.stet and group.stet through to the reply.
import time
import server/backend { Now, User }
import ./account
import ./dishes
import ./group { is_going, is_group_on }
import ./ranking { Favorite, Gap, Meal, counted_stars, has_a_choice, is_open }
import ./restaurants { Place }
import ./rows { Price, Stars }
import ./state { State }

// Only the viewer's own plate has a note.
pub data Plate {
  key person_id: Text,
  person: Text,
  dish: Text,
  price: Price?,
  stars: Stars,
  note: Text,
}

pub data RankedPlace { place: Place, lowest: Stars, plates: List<Plate> }

// Both lists are of names. Those in `lost_their_dishes` have only rated what's off the menu.
pub data UnrankedPlace {
  place: Place,
  never_tried: List<Text> = [],
  lost_their_dishes: List<Text> = [],
}

pub data Suggestions {
  ranked: List<RankedPlace>,
  unranked: List<UnrankedPlace>,
  closed: List<Place>,
}

export query today(user: User, db: State, now: Now) -> Suggestions {
  claim succeeds and is_true_ranking(db, db.day_at(now), result.ranked)
  claim succeeds and is_true_unranked(db, db.day_at(now), result.unranked)
  claim succeeds and is_true_closed(db, db.day_at(now), result.closed)

  // The harm to rule out: someone who was ticked follows the group, and there's nothing for them.
  claim succeeds and every ranked in result.ranked {
    every id: Text {
      if is_going(db, id, db.day_at(now)) { has_a_choice(db, ranked.place.id, id) }
    }
  }

  day = db.day_at(now)
  coming = group.coming_on(db, day)
  Suggestions {
    ranked: ranked_places(db, user, day, coming),
    unranked: unranked_places(db, day, coming),
    closed: closed_places(db, day),
  }
}

fn ranked_places(db: State, user: User, day: time.Date, coming: [Text]) -> List<RankedPlace> {
  proved require is_group_on(db, day, coming)
  claim succeeds and is_true_ranking(db, day, result)

  meals = ranking.rank(db, day, coming)
  ranked = meals.map(meal => describe_meal(db, user, meal))
  prove every i in 0..meals.size { shows_meal(db, ranked[i], meals[i]) }
  prove every i in 0..meals.size { is_true_meal(db, day, ranked[i]) } by {
    shown_meal_is_true(db, day, coming, meals[i], ranked[i])
  }

  prove every id: Text {
    if feeds_everyone(db, day, id) { ranking.can_feed(db, id, coming) }
  }

  ranked
}

fn describe_meal(db: State, user: User, meal: Meal) -> RankedPlace {
  proved require db.restaurants.row(meal.restaurant_id) is not none
  proved require every best in meal.favorites {
    ranking.is_true_favorite(db, meal.restaurant_id, best)
  }

  claim succeeds and shows_meal(db, result, meal)

  RankedPlace {
    place: restaurants.describe(db, meal.restaurant_id),
    lowest: meal.lowest,
    plates: meal.favorites.map(best => describe_favorite(db, user, best)),
  }
}

fn describe_favorite(db: State, user: User, best: Favorite) -> Plate {
  proved require db.dishes.row(best.dish_id) is not none
  claim succeeds
    and result.person_id == best.person_id
    and result.stars == best.stars
    and shows_dish(db, result, best.dish_id)
    and saved_name(db, best.person_id) == result.person

  dish = dishes.find(db, best.dish_id)
  Plate {
    person_id: best.person_id,
    person: account.name_of(db, best.person_id),
    dish: dish.name,
    price: dish.price,
    stars: best.stars,
    note: if best.person_id == user.id { db.own_note(user, best.dish_id) } else { "" },
  }
}

fn unranked_places(db: State, day: time.Date, coming: [Text]) -> List<UnrankedPlace> {
  proved require is_group_on(db, day, coming)
  claim succeeds and is_true_unranked(db, day, result)

  gaps = ranking.gaps(db, day, coming)
  prove every gap in gaps { db.restaurants.row(gap.restaurant_id) is not none }
  unranked = gaps.map(gap => describe_gap(db, gap))
  prove every i in 0..gaps.size { shows_gap(db, unranked[i], gaps[i]) }
  prove every i in 0..gaps.size { is_true_gap(db, day, unranked[i]) } by {
    shown_gap_is_true(db, day, coming, gaps[i], unranked[i])
  }

  unranked
}

fn describe_gap(db: State, gap: Gap) -> UnrankedPlace {
  claim succeeds == (db.restaurants.row(gap.restaurant_id) is not none)
  claim if succeeds { shows_gap(db, result, gap) }

  var unranked = UnrankedPlace { place: restaurants.describe(db, gap.restaurant_id) }
  menu = db.dishes.all_with_key(it => it.restaurant, gap.restaurant_id).keys()
  prove every id: Text {
    menu.has(id) == (db.dishes.row(id)?.restaurant_id == gap.restaurant_id)
  }

  for done, person_id in gap.missing {
    invariant unranked.place.id == gap.restaurant_id and unranked.place.is_as_saved(db)
    invariant names_just(db, unranked, gap.missing[..done])

    name = account.name_of(db, person_id)
    has_rated = menu.any(dish_id => db.ratings.has((dish_id, person_id)))
    prove has_rated == has_tried(db, gap.restaurant_id, person_id)
    if has_rated { unranked.lost_their_dishes.push(name) } else { unranked.never_tried.push(name) }
  }

  unranked
}

fn closed_places(db: State, day: time.Date) -> List<Place> {
  claim is_true_closed(db, day, result)

  restaurants.all(db).filter(place => db.restaurants.get(place.id)?.is_open_on(day) == false)
}

// ## What the claims mean

// It has each open place that can feed the whole group, once, and the best are first.
spec fn is_true_ranking(db: State, day: time.Date, ranked: [RankedPlace]) -> Bool {
  ranked.all_distinct(it => it.place.id)
    and (every it in ranked { is_open(db, it.place.id, day) and is_true_meal(db, day, it) })
    and (every id: Text {
      if is_open(db, id, day) and feeds_everyone(db, day, id) {
        any it in ranked { it.place.id == id }
      }
    })
    and every i in 0..ranked.size {
      every j in i..ranked.size { ranked[i].lowest >= ranked[j].lowest }
    }
}

spec fn feeds_everyone(db: State, day: time.Date, restaurant_id: Str) -> Bool {
  (any id: Text { is_going(db, id, day) }) and every id: Text {
    if is_going(db, id, day) { has_a_choice(db, restaurant_id, id) }
  }
}

// Everyone who is going has one plate, nobody else has any, and `lowest` is the worst of them.
spec fn is_true_meal(db: State, day: time.Date, ranked: RankedPlace) -> Bool {
  ranked.place.is_as_saved(db)
    and is_group_on(db, day, ranked.plates.map(plate => plate.person_id))
    and (every plate in ranked.plates { is_best_plate(db, ranked.place.id, plate) })
    and (every plate in ranked.plates { plate.stars >= ranked.lowest })
    and (any plate in ranked.plates { plate.stars == ranked.lowest })
}

// It shows a dish that's served here with the person's stars for it, and they like none better.
spec fn is_best_plate(db: State, restaurant_id: Str, plate: Plate) -> Bool {
  plate.person == saved_name(db, plate.person_id)
    and (any dish_id: Text {
      shows_dish(db, plate, dish_id)
        and counted_stars(db, restaurant_id, plate.person_id, dish_id) == plate.stars
    })
    and every dish_id: Text {
      (counted_stars(db, restaurant_id, plate.person_id, dish_id) else 0) <= plate.stars
    }
}

spec fn shows_dish(db: State, plate: Plate, dish_id: Str) -> Bool {
  db.dishes.row(dish_id) is some(dish) and plate.dish == dish.name and plate.price == dish.price
}

// It has each open place where someone who is going has nothing to order, once.
spec fn is_true_unranked(db: State, day: time.Date, unranked: [UnrankedPlace]) -> Bool {
  unranked.all_distinct(it => it.place.id)
    and (every it in unranked { is_open(db, it.place.id, day) and is_true_gap(db, day, it) })
    and every id: Text {
      if is_open(db, id, day) and (any person_id: Text { is_left_out(db, day, id, person_id) }) {
        any it in unranked { it.place.id == id }
      }
    }
}

// It names everyone who would be left out here, and nobody else.
spec fn is_true_gap(db: State, day: time.Date, unranked: UnrankedPlace) -> Bool {
  unranked.place.is_as_saved(db) and any ids: List<Text> {
    not ids.is_empty()
      and are_left_out(db, day, unranked.place.id, ids)
      and names_just(db, unranked, ids)
  }
}

spec fn is_left_out(db: State, day: time.Date, restaurant_id: Str, person_id: Str) -> Bool {
  is_going(db, person_id, day) and not has_a_choice(db, restaurant_id, person_id)
}

spec fn are_left_out(db: State, day: time.Date, restaurant_id: Str, ids: [Text]) -> Bool {
  ids.all_distinct(id => id)
    and every id: Text { ids.has(id) == is_left_out(db, day, restaurant_id, id) }
}

// Each of these people is named once, in the list that gives the true reason.
spec fn names_just(db: State, unranked: UnrankedPlace, ids: [Text]) -> Bool {
  opaque

  place_id = unranked.place.id
  unranked.never_tried
      == ids.filter(id => not has_tried(db, place_id, id)).map(id => saved_name(db, id))
    and unranked.lost_their_dishes
      == ids.filter(id => has_tried(db, place_id, id)).map(id => saved_name(db, id))
}

// They've rated one of its dishes, whether or not that's still served.
spec fn has_tried(db: State, restaurant_id: Str, person_id: Str) -> Bool {
  any dish_id: Text {
    db.dishes.row(dish_id)?.restaurant_id == restaurant_id
      and db.ratings.row((dish_id, person_id)) is not none
  }
}

// It has each place that isn't open, once.
spec fn is_true_closed(db: State, day: time.Date, closed: [Place]) -> Bool {
  closed.all_distinct(place => place.id)
    and (every place in closed { place.is_as_saved(db) and not is_open(db, place.id, day) })
    and every id: Text {
      if db.restaurants.row(id) is not none and not is_open(db, id, day) {
        any place in closed { place.id == id }
      }
    }
}

pub spec fn saved_name(db: State, person_id: Str) -> Text { db.people.row(person_id)?.name else "" }

// ## From ranking.stet's claims to these

spec fn shows_meal(db: State, ranked: RankedPlace, meal: Meal) -> Bool {
  ranked.place.id == meal.restaurant_id
    and ranked.place.is_as_saved(db)
    and ranked.lowest == meal.lowest
    and ranked.plates.size == meal.favorites.size
    and every i, plate in ranked.plates {
      plate.person_id == meal.favorites[i].person_id
        and plate.stars == meal.favorites[i].stars
        and is_best_plate(db, meal.restaurant_id, plate)
    }
}

spec fn shows_gap(db: State, unranked: UnrankedPlace, gap: Gap) -> Bool {
  unranked.place.id == gap.restaurant_id
    and unranked.place.is_as_saved(db)
    and names_just(db, unranked, gap.missing)
}

proof fn shown_meal_is_true(
  db: State,
  day: time.Date,
  coming: [Text],
  meal: Meal,
  ranked: RankedPlace,
) {
  require is_group_on(db, day, coming), ranking.is_best_meal(db, coming, meal)
  require shows_meal(db, ranked, meal)
  claim is_true_meal(db, day, ranked)

  prove ranked.plates.map(plate => plate.person_id) == coming
}

proof fn shown_gap_is_true(
  db: State,
  day: time.Date,
  coming: [Text],
  gap: Gap,
  unranked: UnrankedPlace,
) {
  require is_group_on(db, day, coming), not gap.missing.is_empty()
  require gap.missing == coming.filter(id => not has_a_choice(db, gap.restaurant_id, id))
  require shows_gap(db, unranked, gap)
  claim is_true_gap(db, day, unranked)

  prove are_left_out(db, day, gap.restaurant_id, gap.missing)
}
