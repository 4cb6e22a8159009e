// What the server saves, and the rules that it follows. Rows are held in memory, and each change is
// synced to a log on disk before the reply is sent.
part access

import time
import tzdata
import server/backend { User }
import server/members
import server/private_rows { Private }
import server/saved_state
import server/store { InMemory, Table }
import ./names
import ./roles { Role }
import ./rows {
  Dish, Invitation, Lunch, Note, Person, Pick, PlacedOrder, Rating, Remark, Restaurant,
}

pub type State {
  pub time_zone: Text = "UTC",

  pub people: Table<Text, Person, InMemory, PersonIndexes> = Table(),               // by user id
  pub restaurants: Table<Text, Restaurant, InMemory, RestaurantIndexes> = Table(),  // by id
  pub dishes: Table<Text, Dish, InMemory, DishIndexes> = Table(),                   // by id

  // By the invited person's id. One from before senders were saved has no row, until it ends.
  pub invitations: Table<Text, Invitation> = Table(),

  // By dish id and user id, so a person has at most one of each for a dish.
  pub ratings: Table<(Text, Text), Rating> = Table(),
  notes: Table<(Text, Text), Private<Note>> = Table(),  // private: see access.stet

  // By user id, the day that each person was last ticked for. So a tick lapses by itself.
  pub ticks: Table<Text, time.Date> = Table(),
  pub lunches: Table<time.Date, Lunch, InMemory, LunchIndexes> = Table(),
  pub picks: Table<Text, Pick> = Table(),  // by user id
  pub orders: Table<time.Date, PlacedOrder, InMemory, OrderIndexes> = Table(),

  // By dish id and user id, the day of the latest lunch whose question they've skipped.
  pub skips: Table<(Text, Text), time.Date> = Table(),
}

pub State is store.Tables

pub data PersonIndexes { name: store.Index<Text> }

pub PersonIndexes is store.Indexes<Text, Person> {
  fn add_keys(edit self, _id: Text, person: Person) { @name.add(names.key(person.name)) }
}

pub data RestaurantIndexes { name: store.Index<Text> }

pub RestaurantIndexes is store.Indexes<Text, Restaurant> {
  fn add_keys(edit self, _id: Text, restaurant: Restaurant) {
    @name.add(names.key(restaurant.name))
  }
}

pub data DishIndexes { restaurant: store.Index<Text>, name: store.Index<(Text, Text)> }

pub DishIndexes is store.Indexes<Text, Dish> {
  fn add_keys(edit self, _id: Text, dish: Dish) {
    @restaurant.add(dish.restaurant_id)
    @name.add((dish.restaurant_id, names.key(dish.name)))
  }
}

pub data LunchIndexes { restaurant: store.Index<Text> }

pub LunchIndexes is store.Indexes<time.Date, Lunch> {
  fn add_keys(edit self, _day: time.Date, lunch: Lunch) { @restaurant.add(lunch.restaurant_id) }
}

pub data OrderIndexes { dish: store.Index<Text> }

pub OrderIndexes is store.Indexes<time.Date, PlacedOrder> {
  fn add_keys(edit self, _day: time.Date, placed: PlacedOrder) {
    claim every id: Text {
      @dish.has(id) == ((old @dish).has(id) or placed.order.lines.any(line => line.dish?.id == id))
    }

    for line in placed.order.lines {
      if line.dish is some(dish) { @dish.add(dish.id) }
    }
  }
}

// Returns the date in the office.
pub fn State.day_at(self, now: Moment) -> time.Date { day_in(@time_zone, now) }

// If a later release doesn't know the zone that was saved, this goes by UTC.
fn day_in(time_zone: Str, now: Moment) -> time.Date {
  tzdata.load(time_zone)?.to_local(now).date else time.date(now)
}

pub fn State.works_here(self, person_id: Str) -> Bool { @people.get(person_id)?.has_left == false }

// Someone's pick goes with their tick.
pub fn State.untick(edit self, person_id: Str) {
  @ticks.remove(person_id)
  @picks.remove(person_id)
}

pub fn State.serves(self, restaurant_id: Str, dish_id: Str) -> Bool {
  @dishes.get(dish_id) is some(dish) and dish.restaurant_id == restaurant_id and dish.is_served
}

pub fn State.is_in_a_placed_order(self, dish_id: Str) -> Bool {
  claim every day: time.Date {
    if @orders.row(day) is some(placed)
        and placed.order.lines.any(line => line.dish?.id == dish_id) {
      result
    }
  }

  @orders.count_by(it => it.dish, dish_id) > 0
}

pub fn State.has_person_named(self, name: Str) -> Bool {
  @people.count_by(it => it.name, names.key(name)) > 0
}

pub fn State.has_link_ended(self, person_id: Str) -> Bool {
  @invitations.get(person_id)?.has_ended == true
}

// Returns a restaurant's dishes and their ids, oldest first, whether or not they're still served.
pub fn State.dishes_at(self, restaurant_id: Str) -> List<(Text, Dish)> {
  @dishes.all_with_key(it => it.restaurant, restaurant_id).to_list()
}

pub fn State.restaurants_named(self, name: Str) -> List<(Text, Restaurant)> {
  @restaurants.all_with_key(it => it.name, names.key(name)).to_list()
}

pub fn State.dishes_named(self, restaurant_id: Str, name: Str) -> List<(Text, Dish)> {
  @dishes.all_with_key(it => it.name, (restaurant_id, names.key(name))).to_list()
}

pub const database = saved_state.Database<State>.new()

// Users sign in with an email address that they've shown is theirs. Their session is in a cookie.
pub const store_options: saved_state.Options = saved_state.Options {
  members: members.Options {
    token_transport: :cookie,
    names: :confirmed_emails,
    // So that an admin who leaves can be removed by another.
    top_role: Role.admin.rank(),
  },
}

pub State is saved_state.Stored {
  keeps_members = true
  keeps_jobs = true
  staff_role = Role.organizer.rank()  // The lowest rank for an export that takes `Staff`.

  // This runs after every change, whichever mutation, job or sign-up made it. If a rule is broken,
  // nothing is saved. `stet prove` also shows that no mutation tries to break a `keeps_rule`. It
  // can only do that for a `proved require` that's right here, so the subjects are headings and not
  // functions.
  fn rules(before: State, after: State, edit tx: saved_state.Tx) {
    State {
      time_zone,
      people,
      restaurants,
      dishes,
      invitations,
      ratings,
      notes,
      ticks,
      lunches,
      picks,
      orders,
      skips,
    } = after

    is_organizer = tx.role >= Role.organizer.rank()

    // ## People

    only_own_name = people.all_changes(before.people, (id, _, _) => id == tx.user_id)
    kept_only_own_name =
      tx.keeps_rule("only an organizer can set someone else's name", only_own_name or is_organizer)
    proved require kept_only_own_name

    // Only new names are tested, so that saved namesakes stay. A respelling isn't a new name.
    no_new_namesakes = people.all_new_values(
      before.people,
      person => names.key(person.name),
      key => people.count_by(it => it.name, key) == 1,
    )

    kept_no_new_namesakes = tx.keeps_rule("nobody is given a name that's taken", no_new_namesakes)
    proved require kept_no_new_namesakes

    same_leavers = people.all_changes(before.people, (_, was, now) => {
      was is none or was?.has_left == now?.has_left
    })

    kept_who_marks_leavers =
      tx.keeps_rule("only an organizer can say who has left", same_leavers or is_organizer)
    proved require kept_who_marks_leavers

    // ## Invitations

    leavers_links_end = people.all_changes(before.people, (id, was, now) => {
      is_leaving = was?.has_left == false and now?.has_left == true
      not is_leaving or invitations.all().values().all(it => it.sender_id != id or it.has_ended)
    })

    kept_leavers_links_end =
      tx.keeps_rule("when someone leaves, the links that they sent end", leavers_links_end)
    proved require kept_leavers_links_end

    // Choosing a password and signing in count as that person's own changes.
    tx.guard_rule(
      "someone whose link has ended can't get in",
      not before.has_link_ended(tx.user_id),
    )

    // ## Restaurants and dishes

    same_menus = restaurants.all_changes(before.restaurants, (_, _, _) => false)
      and dishes.all_changes(before.dishes, (_, _, _) => false)
    kept_who_changes_menus =
      tx.keeps_rule("only an organizer can change the menus", same_menus or is_organizer)
    proved require kept_who_changes_menus

    // A unique index would keep the server from starting if an earlier release had saved two rows
    // whose names now count as one. So only new names are tested.
    are_places_distinct = restaurants.all_new_values(
      before.restaurants,
      restaurant => restaurant.name,
      name => after.restaurants_named(name).size == 1,
    )

    tx.guard_rule("a restaurant isn't given a name that's taken", are_places_distinct)

    are_dishes_distinct = dishes.all_new_values(
      before.dishes,
      dish => (dish.restaurant_id, dish.name),
      ((restaurant_id, name)) => after.dishes_named(restaurant_id, name).size == 1,
    )

    tx.guard_rule("a dish isn't given a name that's taken on its menu", are_dishes_distinct)

    // Its ratings would go with it, and recommend a place where nobody had eaten it.
    dishes_stay_put = dishes.all_changes(before.dishes, (_, was, now) => {
      was is none or now is none or was?.restaurant_id == now?.restaurant_id
    })

    kept_dishes_stay_put =
      tx.keeps_rule("a dish never moves to another restaurant", dishes_stay_put)
    proved require kept_dishes_stay_put

    // Without this, an organizer's own rating could go, and then the dish that they had rated.
    same_ratings = ratings.all_changes(before.ratings, (_, _, _) => false)
    kept_menus_spare_ratings =
      tx.keeps_rule("a change to the menus changes no rating", same_menus or same_ratings)
    proved require kept_menus_spare_ratings

    // ## Ratings and notes

    only_own_ratings = ratings.all_changes(before.ratings, (key, _, _) => key.1 == tx.user_id)
    kept_only_own_ratings =
      tx.keeps_rule("people can change only their own ratings", only_own_ratings)
    proved require kept_only_own_ratings

    only_own_notes = notes.all_changes(before.notes, (key, _, note) => match note {
      some(saved) => key.1 == tx.user_id and saved.owner == tx.user_id
      none => key.1 == tx.user_id or not dishes.has(key.0)
    })

    kept_only_own_notes =
      tx.keeps_rule("only its writer can change a note while its dish exists", only_own_notes)
    proved require kept_only_own_notes

    // ## Days, ticks and the plan

    kept_who_sets_the_zone = tx.keeps_rule(
      "only an organizer can set the time zone",
      time_zone == before.time_zone or is_organizer,
    )
    proved require kept_who_sets_the_zone

    today = day_in(time_zone, tx.now)
    ticks_are_for_today = ticks.all_new_values(before.ticks, day => day, day => day == today)
    kept_ticks_are_for_today =
      tx.keeps_rule("a tick can only be made for today", ticks_are_for_today)
    proved require kept_ticks_are_for_today

    // A person has just one tick, so the ticks for any other date are only a part of its group.
    new_date_unticks = day_in(before.time_zone, tx.now) == today or ticks.size() == 0
    kept_new_date_unticks =
      tx.keeps_rule("nobody is ticked after a new zone changes the date", new_date_unticks)
    proved require kept_new_date_unticks

    only_todays_lunch = lunches.all_changes(before.lunches, (day, _, _) => day == today)
    kept_only_todays_lunch = tx.keeps_rule("only today's lunch can be changed", only_todays_lunch)
    proved require kept_only_todays_lunch

    // ## Picks

    // Other people can only cause a pick to be dropped.
    only_own_picks = picks.all_changes(before.picks, (id, _, pick) => {
      pick?.dish_id is none or id == tx.user_id
    })

    kept_only_own_picks = tx.keeps_rule("only you can pick your dish", only_own_picks)
    proved require kept_only_own_picks

    picks_are_possible = picks.all_changes(before.picks, (id, _, pick) => {
      dish_id = pick?.dish_id else return true
      lunch = lunches.get(today) else return false
      pick?.day == today and ticks.get(id) == today and after.serves(lunch.restaurant_id, dish_id)
    })

    kept_picks_are_possible =
      tx.keeps_rule("a pick is for today's group, from today's menu", picks_are_possible)
    proved require kept_picks_are_possible

    goes_with_tick =
      ticks.all_changes(before.ticks, (id, _, day) => day is not none or not picks.has(id))
    goes_with_plan = lunches.all_changes(before.lunches, (_, _, _) => picks.size() == 0)
    goes_with_dish = dishes.all_changes(before.dishes, (id, was, now) => {
      is_going = was?.is_served == true and now?.is_served != true
      not is_going or picks.all().values().all(pick => pick.dish_id != id)
    })

    kept_picks_are_dropped = tx.keeps_rule(
      "a pick is dropped with its person's tick, the plan or its dish",
      goes_with_tick and goes_with_plan and goes_with_dish,
    )
    proved require kept_picks_are_dropped

    // ## Placed orders, and the questions afterwards

    orders_stay_as_placed = orders.all_changes(before.orders, (day, was, now) => {
      day == today and (was is none or now is none)
    })

    kept_orders_stay_as_placed =
      tx.keeps_rule("an order is only placed or reopened, on its own day", orders_stay_as_placed)
    proved require kept_orders_stay_as_placed

    same_plan = lunches.all_changes(before.lunches, (_, _, _) => false)
    no_new_pick = picks.all_changes(before.picks, (_, _, pick) => pick?.dish_id is none)
    kept_order_locks_the_plan = tx.keeps_rule(
      "nobody picks or changes the plan while the order is placed",
      not orders.has(today) or (same_plan and no_new_pick),
    )
    proved require kept_order_locks_the_plan

    only_own_skips = skips.all_changes(before.skips, (key, _, day) => {
      key.1 == tx.user_id or (day is none and not dishes.has(key.0))
    })

    kept_only_own_skips = tx.keeps_rule("only you can skip your question", only_own_skips)
    proved require kept_only_own_skips
  }

  // These say how rows agree with one another. A release also tests them on the rows it starts
  // with.
  fn invariants(before: State, after: State, edit checks: saved_state.Checks) {
    State { people, restaurants, dishes, ratings, notes, ticks, lunches, orders, .. } = after

    has_restaurant =
      dishes.all_new_values(before.dishes, dish => dish.restaurant_id, id => restaurants.has(id))
    leaves_no_dishes = restaurants.all_changes(before.restaurants, (id, _, _) => {
      restaurants.has(id) or dishes.count_by(it => it.restaurant, id) == 0
    })

    kept_dishes_have_restaurants =
      checks.keeps_rule("every dish has a restaurant", has_restaurant and leaves_no_dishes)
    proved require kept_dishes_have_restaurants

    has_place = lunches.all_new_values(
      before.lunches,
      lunch => lunch.restaurant_id,
      id => restaurants.has(id),
    )
    leaves_no_lunches = restaurants.all_changes(before.restaurants, (id, _, _) => {
      restaurants.has(id) or lunches.count_by(it => it.restaurant, id) == 0
    })

    kept_lunches_have_restaurants =
      checks.keeps_rule("every lunch has a restaurant", has_place and leaves_no_lunches)
    proved require kept_lunches_have_restaurants

    has_dish =
      ratings.all_changes(before.ratings, (key, _, rating) => rating is none or dishes.has(key.0))
    leaves_no_ratings = dishes.all_changes(before.dishes, (id, _, _) => {
      dishes.has(id) or ratings.count_under(id) == 0
    })

    kept_ratings_have_dishes =
      checks.keeps_rule("every rating has a dish", has_dish and leaves_no_ratings)
    proved require kept_ratings_have_dishes

    is_about_a_dish =
      notes.all_changes(before.notes, (key, _, note) => note is none or dishes.has(key.0))
    leaves_no_notes = dishes.all_changes(before.dishes, (id, _, _) => {
      dishes.has(id) or notes.count_under(id) == 0
    })

    kept_notes_have_dishes =
      checks.keeps_rule("every note has a dish", is_about_a_dish and leaves_no_notes)
    proved require kept_notes_have_dishes

    has_dishes = orders.all_new_values(
      before.orders,
      placed => placed.order.lines,
      lines => lines.all(line => line.dish is not some(dish) or dishes.has(dish.id)),
    )
    leaves_no_orders = dishes.all_changes(before.dishes, (id, _, _) => {
      dishes.has(id) or not after.is_in_a_placed_order(id)
    })

    kept_orders_have_dishes =
      checks.keeps_rule("a placed order's dishes exist", has_dishes and leaves_no_orders)
    proved require kept_orders_have_dishes

    is_coworker =
      ticks.all_changes(before.ticks, (id, _, day) => day is none or after.works_here(id))
    leaves_no_tick = people.all_changes(before.people, (id, _, _) => {
      is_leaving = before.works_here(id) and not after.works_here(id)
      not is_leaving or not ticks.has(id)
    })

    kept_ticks_have_coworkers =
      checks.keeps_rule("only a coworker has a tick", is_coworker and leaves_no_tick)
    proved require kept_ticks_have_coworkers

    // So looking at the rows that changed is enough for that to hold of every tick.
    proved require if before.only_coworkers_are_ticked() and checks.have_passed() {
      after.only_coworkers_are_ticked()
    }
  }
}

// ## What the claims mean

spec fn State.only_coworkers_are_ticked(self) -> Bool {
  every id: Text {
    if @ticks.row(id) is not none { @people.row(id) is some(person) and not person.has_left }
  }
}

pub proof fn a_new_office_has_no_stray_tick() { claim State {}.only_coworkers_are_ticked() }
