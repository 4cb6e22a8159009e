// The restaurants near the office, which organizers keep.
import calls { Edit, Seen }
import unicode
import extra/text_order
import server/backend { Staff, Tx, User }
import ./rows { Cuisine, Name, Restaurant, WalkMinutes }
import ./state { State }

pub type Weekday = rows.Weekday

pub data Details {
  name: Name,
  cuisine: Cuisine = "",
  walk_minutes: WalkMinutes,
  closed_on: List<Weekday> = [],
  is_shut: Bool = false,
}

pub data Place { key id: Text, details: Details }

pub fn Place.new(id: Str, saved: Restaurant) -> Place {
  Restaurant { name, cuisine, walk_minutes, closed_on, is_shut } = saved
  Place { id, details: Details { name, cuisine, walk_minutes, closed_on, is_shut } }
}

pub spec fn Place.is_as_saved(self, db: State) -> Bool {
  db.restaurants.row(@id) is some(saved)
    and @details.name == saved.name
    and @details.cuisine == saved.cuisine
    and @details.walk_minutes == saved.walk_minutes
    and @details.closed_on == saved.closed_on
    and @details.is_shut == saved.is_shut
}

// Returns every place, in the order of their names.
pub fn all(db: State) -> List<Place> {
  claim result.all_distinct(place => place.id)
  claim every place in result { place.is_as_saved(db) }
  claim every id: Text {
    if db.restaurants.row(id) is not none {
      any place in result { place.id == id }
    }
  }

  places = db.restaurants.all().to_list().map(((id, saved)) => Place(id, saved))
  places.sorted_by(place => text_order.sort_key(place.details.name))
}

pub fn find(db: State, id: Str) -> Restaurant {
  db.restaurants.get(id) else fail calls.not_found("That restaurant isn't in the guide.")
}

// Returns what the page is sent about a restaurant.
pub fn describe(db: State, id: Str) -> Place { Place(id, find(db, id)) }

export query one(_: User, db: State, id: Text) -> Place { describe(db, id) }

export mutation add(_: Staff, edit db: State, edit tx: Tx, details: Details) -> Text {
  id = tx.new_id()
  db.restaurants.insert(id, checked_row(db, id, details))
  id
}

export mutation update(_: Staff, edit db: State, id: Text, details: Edit<Details>) -> Details {
  row = checked_row(db, id, details.over(describe(db, id).details))
  db.restaurants.put(id, row)
  Place(id, row).details
}

// This is for a restaurant that was added by mistake.
export mutation delete(_: Staff, edit db: State, seen: Seen<Place>) {
  id = seen.value.id
  saved = db.restaurants.get(id) else return
  seen.check_unchanged(Place(id, saved))
  if db.dishes.count_by(it => it.restaurant, id) > 0 {
    fail calls.invalid(
      "{saved.name} has dishes, so it can't be deleted. Mark it as closed instead."
    )
  }

  if db.lunches.count_by(it => it.restaurant, id) > 0 {
    fail calls.invalid("{saved.name} has been chosen for a lunch. Mark it as closed instead.")
  }

  db.restaurants.remove(id)
}

// Tidies what was typed, and refuses a new name that another restaurant has.
fn checked_row(db: State, id: Str, details: Details) -> Restaurant {
  name = Name.of(unicode.trim(details.name)) else fail calls.invalid("Enter a name.")
  namesakes = db.restaurants_named(name).filter(((other_id, _)) => other_id != id)
  if namesakes.first() is some((_, other)) and db.restaurants.get(id)?.name != name {
    fail calls.invalid("{other.name} is already in the guide.")
  }

  Restaurant {
    name,
    cuisine: details.cuisine,
    walk_minutes: details.walk_minutes,
    closed_on: Weekday.all.filter(day => details.closed_on.has(day)),
    is_shut: details.is_shut,
  }
}
