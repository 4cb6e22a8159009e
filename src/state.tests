// These tests break each rule in state.stet on purpose. The mutations never do, so nothing else
// would notice if a rule were weakened or removed.

const zuni = Restaurant { name: "Zuni", walk_minutes: 5 }
const soup = Dish { restaurant_id: "zuni", name: "Soup" }
const five_stars = Rating { stars: 5, rated_at: Moment.epoch() }
const one_star = Rating { stars: 1, rated_at: Moment.epoch() }

fn note_by(owner: Str, text: Str) -> Private<Note> { Private(owner, Note { text }) }

// Other modules' tests can't build one, since its notes are private.
pub fn empty_state() -> State { State {} }

// Zuni serves soup, which Ann loves, and a tart that nobody has rated. Cy is ticked, Di has left,
// and lunch is at the cafe. The link that Di sent to Eve has ended.
fn sample_state() -> State {
  var sample = State {}
  sample.restaurants.insert("zuni", zuni)
  sample.restaurants.insert("cafe", Restaurant { name: "Cafe", walk_minutes: 2 })
  sample.lunches.insert(time.date(Moment.epoch()), Lunch { restaurant_id: "cafe", chosen_by: "cy" })
  sample.dishes.insert("soup", soup)
  sample.ratings.insert(("soup", "ann"), five_stars)
  sample.notes.insert(("soup", "ann"), note_by("ann", "No salt"))
  sample.dishes.insert("tart", Dish { restaurant_id: "zuni", name: "Tart" })
  sample.notes.insert(("tart", "ann"), note_by("ann", "Try this next"))
  sample.people.insert("ann", Person { name: "Ann" })
  sample.people.insert("cy", Person { name: "Cy" })
  sample.ticks.insert("cy", time.date(Moment.epoch()))
  sample.people.insert("di", Person { name: "Di", has_left: true })
  sample.people.insert("eve", Person { name: "Eve" })
  sample.invitations.insert("eve", Invitation { sender_id: "di", has_ended: true })
  sample
}

// Returns whether the rules let `user_id` make this edit to the sample.
fn is_allowed(user_id: Str, role: Role, make_edit: fn(edit State)) -> Bool {
  is_allowed_from(sample_state(), user_id, role, make_edit)
}

fn is_allowed_from(before: State, user_id: Str, role: Role, make_edit: fn(edit State)) -> Bool {
  var after = copy before, tx = saved_state.fake_tx(user_id, Moment.epoch(), role.rank())
  make_edit(edit after)
  saved_state.run_rules(before, after, edit tx)
  tx.broken_rule is none
}

test "only an organizer can set someone else's name" {
  expect is_allowed("ann", :coworker, db => db.people.put("ann", Person { name: "Annie" }))
  expect not is_allowed("bo", :coworker, db => db.people.put("ann", Person { name: "Annie" }))
  expect is_allowed("bo", :organizer, db => db.people.put("ann", Person { name: "Annie" }))
}

test "nobody is given a name that's taken, even by someone who has left" {
  twin = Person { name: each("CY", "di.") }
  expect not is_allowed("bo", :admin, db => db.people.put(each("ann", "new"), twin))
  expect is_allowed("cy", :coworker, db => db.people.put("cy", Person { name: "CY" }))
}

test "only an organizer can say who has left" {
  role = each(Role.coworker, Role.organizer)
  (gone, back) = (Person { name: "Ann", has_left: true }, Person { name: "Di" })
  expect is_allowed("ann", role, db => db.people.put("ann", gone)) == (role is :organizer)
  expect is_allowed("ann", role, db => db.people.remove("ann")) == (role is :organizer)
  expect is_allowed("di", role, db => db.people.put("di", back)) == (role is :organizer)
}

test "when someone leaves, the links that they sent end" {
  has_ended = each(false, true)
  is_saved = is_allowed("bo", :admin, db => {
    db.people.put("ann", Person { name: "Ann", has_left: true })
    db.invitations.put("eve", Invitation { sender_id: "ann", has_ended })
  })

  expect is_saved == has_ended
}

test "someone whose link has ended can't get in" {
  expect not is_allowed("eve", :coworker, _ => {})
  expect not is_allowed("eve", :admin, db => db.invitations.remove("eve"))
}

test "only an organizer can change the menus" {
  role = each(Role.coworker, Role.organizer)
  (id, other) = (each("zuni", "new"), Restaurant { name: "Bao", walk_minutes: 1 })
  expect is_allowed("bo", role, db => db.restaurants.put(id, other)) == (role is :organizer)
  taken_off = Dish { ..soup, is_served: false }
  expect is_allowed("bo", role, db => db.dishes.put("soup", taken_off)) == (role is :organizer)
}

test "a restaurant or a dish isn't given a name that's taken" {
  (twin_place, twin_dish) = (Restaurant { ..zuni, name: "ZUNI" }, Dish { ..soup, name: "soup." })
  expect not is_allowed("bo", :admin, db => db.restaurants.put(each("cafe", "new"), twin_place))
  expect not is_allowed("bo", :admin, db => db.dishes.put("new", twin_dish))
  expect is_allowed("bo", :admin, db => db.restaurants.put("zuni", twin_place))
  expect is_allowed("bo", :admin, db => db.dishes.put("soup", twin_dish))
}

test "every dish has a restaurant" {
  stray = Dish { restaurant_id: "nowhere", name: "Pie" }
  expect not is_allowed("bo", :admin, db => db.dishes.put("pie", stray))
  expect not is_allowed("bo", :admin, db => db.restaurants.remove("zuni"))
}

test "a dish never moves to another restaurant" {
  moved = Dish { ..soup, restaurant_id: "cafe" }
  expect not is_allowed("bo", :admin, db => db.dishes.put("soup", moved))
  expect is_allowed("bo", :admin, db => db.dishes.put("another soup", moved))
}

test "people can change only their own ratings" {
  role = each(Role.coworker, Role.organizer, Role.admin)
  expect is_allowed("ann", role, db => db.ratings.put(("soup", "ann"), one_star))
  expect is_allowed("ann", role, db => db.ratings.remove(("soup", "ann")))
  expect not is_allowed("bo", role, db => db.ratings.put(("soup", "ann"), one_star))
  expect not is_allowed("bo", role, db => db.ratings.put(("soup", "cy"), one_star))
  expect not is_allowed("bo", role, db => db.ratings.remove(("soup", "ann")))
}

test "a change to the menus loses no rating, not even the organizer's own" {
  is_deleted = each(false, true)
  expect not is_allowed("ann", :organizer, db => {
    db.ratings.remove(("soup", "ann"))
    db.notes.remove(("soup", "ann"))
    db.dishes.put("soup", Dish { ..soup, is_served: false })
    if is_deleted { db.dishes.remove("soup") }
  })
}

test "every rating has a dish" {
  expect not is_allowed("bo", :admin, db => db.ratings.put(("pie", "bo"), one_star))
  expect not is_allowed("bo", :admin, db => {
    db.notes.remove(("soup", "ann"))  // so that only the rating is in the way
    db.dishes.remove("soup")
  })
}

test "only an organizer can set the time zone" {
  role = each(Role.coworker, Role.organizer)
  expect is_allowed("bo", role, db => { db.time_zone = "Asia/Tokyo" }) == (role is :organizer)
}

test "nobody is ticked after a new zone changes the date" {
  is_cleared = each(false, true)
  is_saved = is_allowed("bo", :admin, db => {
    db.time_zone = "America/New_York"
    if is_cleared { db.ticks.remove("cy") }
  })

  expect is_saved == is_cleared
}

test "the day is the office's, and not UTC's" {
  now = time.parse("2027-03-01T23:30:00Z") else never
  expect "{State {}.day_at(now)}" == "2027-03-01"
  expect "{State { time_zone: "Pacific/Auckland" }.day_at(now)}" == "2027-03-02"
}

// The claims take the office's date as given, so these try both sides of its midnight.
test date_in {
  "UTC", "2027-12-31T23:59:59.999Z"          => "2027-12-31"
  "UTC", "2028-01-01T00:00:00Z"              => "2028-01-01"
  "Asia/Kathmandu", "2028-02-28T18:14:59Z"   => "2028-02-28"
  "Asia/Kathmandu", "2028-02-28T18:15:00Z"   => "2028-02-29"

  // The clocks go forward on March 14, which has 23 hours.
  "America/New_York", "2027-03-14T04:59:59Z" => "2027-03-13"
  "America/New_York", "2027-03-14T05:00:00Z" => "2027-03-14"
  "America/New_York", "2027-03-15T03:59:59Z" => "2027-03-14"
  "America/New_York", "2027-03-15T04:00:00Z" => "2027-03-15"
  "America/New_York", "2100-07-01T04:00:00Z" => "2100-07-01"

  // A zone that's no longer known goes by UTC.
  "Mars/Olympus", "2027-03-01T23:59:59Z"     => "2027-03-01"
  "Mars/Olympus", "2027-03-02T00:00:00Z"     => "2027-03-02"
}

fn date_in(time_zone: Str, moment: Str) -> Text {
  "{State { time_zone }.day_at(time.parse(moment) else panic("that isn't a moment"))}"
}

test "only a coworker can be ticked" {
  today = time.date(Moment.epoch())
  expect is_allowed("bo", :coworker, db => db.ticks.put("ann", today))
  expect not is_allowed("bo", :admin, db => db.ticks.put(each("di", "nobody"), today))
}

test "someone who leaves can't keep their tick" {
  (is_withdrawn, is_unticked) = (each(false, true), each(false, true))
  is_saved = is_allowed("bo", :admin, db => {
    db.people.put("cy", Person { name: "Cy", has_left: true })
    if is_withdrawn { db.people.remove("cy") }
    if is_unticked { db.ticks.remove("cy") }
  })

  expect is_saved == is_unticked
}

test "a tick can only be made for today" {
  other_day = time.date(Moment.epoch()).plus_days(each(-1, 1)) else never
  expect not is_allowed("bo", :admin, db => db.ticks.put("ann", other_day))
}

test "only today's lunch can be changed" {
  days = each(-1, 0, 1)
  day = time.date(Moment.epoch()).plus_days(days) else never
  lunch = Lunch { restaurant_id: "zuni", chosen_by: "bo" }
  expect is_allowed("bo", :admin, db => db.lunches.put(day, lunch)) == (days == 0)
}

test "every lunch has a restaurant" {
  stray = Lunch { restaurant_id: "nowhere", chosen_by: "bo" }
  expect not is_allowed("bo", :admin, db => db.lunches.put(time.date(Moment.epoch()), stray))
  expect not is_allowed("bo", :admin, db => db.restaurants.remove("cafe"))
}

test "only its writer can change a note while its dish exists" {
  expect is_allowed("ann", :coworker, db => db.notes.put(("soup", "ann"), note_by("ann", "Hot")))
  forged = note_by(each("ann", "bo"), "Cold")
  expect not is_allowed("bo", :admin, db => db.notes.put(("soup", "ann"), forged))
  expect not is_allowed("bo", :admin, db => db.notes.remove(("soup", "ann")))
}

test "every note has a dish" {
  expect not is_allowed("ann", :admin, db => db.notes.put(("pie", "ann"), note_by("ann", "Hot")))
  is_note_removed = each(false, true)
  is_saved = is_allowed("ann", :admin, db => {
    db.dishes.remove("tart")
    if is_note_removed { db.notes.remove(("tart", "ann")) }
  })

  expect is_saved == is_note_removed
}

const first_day = time.date(Moment.epoch())

fn pick_of(dish_id: Text?) -> Pick { Pick { day: first_day, dish_id } }

// The sample, with lunch at Zuni, where Cy has picked the tart.
fn picking_state() -> State {
  var sample = sample_state()
  sample.lunches.put(first_day, Lunch { restaurant_id: "zuni", chosen_by: "cy" })
  sample.picks.insert("cy", pick_of("tart"))
  sample
}

test "only you can pick your dish" {
  (user_id, role) = (each("cy", "ann"), each(Role.all))
  is_saved =
    is_allowed_from(picking_state(), user_id, role, db => db.picks.put("cy", pick_of("soup")))
  expect is_saved == (user_id == "cy")
}

test "a pick is for today's group, from today's menu" {
  sample = picking_state()
  tomorrows = Pick { day: first_day.plus_days(1) else never, dish_id: "soup" }
  expect not is_allowed_from(sample, "cy", :admin, db => db.picks.put("cy", tomorrows))
  expect not is_allowed_from(sample, "ann", :admin, db => db.picks.put("ann", pick_of("soup")))
  expect not is_allowed("cy", :admin, db => db.picks.put("cy", pick_of("soup")))

  var without_soup = copy sample
  without_soup.dishes.put("soup", Dish { ..soup, is_served: false })
  expect not is_allowed_from(without_soup, "cy", :admin, db => db.picks.put("cy", pick_of("soup")))
}

test "a pick is dropped with its person's tick, the plan or its dish" {
  is_dropped = each(false, true)
  is_saved = is_allowed_from(picking_state(), "ann", :admin, db => {
    match each("untick", "change", "undo", "take off", "delete") {
      "untick" => db.ticks.remove("cy")
      "change" => db.lunches.put(first_day, Lunch { restaurant_id: "cafe", chosen_by: "ann" })
      "undo" => db.lunches.remove(first_day)
      "take off" => _ = db.dishes.update("tart", dish => { dish.is_served = false })
      else => {
        db.notes.remove(("tart", "ann"))
        db.dishes.remove("tart")
      }
    }

    if is_dropped { db.picks.remove("cy") }
  })

  expect is_saved == is_dropped
}

fn order_of(dish_id: Str) -> PlacedOrder {
  dish = rows.OrderedDish { id: dish_id, name: "Tart", price: none }
  line = rows.OrderLine { person_id: "cy", person: "Cy", dish }
  order = rows.Order { day: first_day, restaurant_id: "zuni", restaurant: "Zuni", lines: [line] }
  PlacedOrder { id: "first", placed_by: "Cy", order }
}

// Cy has gone on to place an order for the tart.
fn placed_state() -> State {
  var sample = picking_state()
  sample.orders.insert(first_day, order_of("tart"))
  sample
}

test "an order is only placed or reopened, on its own day" {
  days = each(-1, 0, 1)
  day = first_day.plus_days(days) else never
  var placed = picking_state()
  expect is_allowed_from(placed, "ann", :admin, db => db.orders.put(day, order_of("tart")))
    == (days == 0)
  placed.orders.insert(day, order_of("tart"))
  expect is_allowed_from(placed, "ann", :admin, db => db.orders.remove(day)) == (days == 0)
  expect not is_allowed_from(placed, "ann", :admin, db => db.orders.put(day, order_of("soup")))
}

test "nobody picks or changes the plan while the order is placed" {
  is_placed = each(false, true)
  sample = if is_placed { placed_state() } else { picking_state() }
  expect is_allowed_from(sample, "cy", :admin, db => db.picks.put("cy", pick_of("soup")))
    != is_placed
  is_undone = is_allowed_from(sample, "cy", :admin, db => {
    db.lunches.remove(first_day)
    db.picks.remove("cy")
  })

  expect is_undone != is_placed
}

test "a placed order's dishes exist" {
  expect not is_allowed_from(
    picking_state(),
    "cy",
    :admin,
    db => db.orders.put(first_day, order_of("pie")),
  )
  expect not is_allowed_from(placed_state(), "cy", :admin, db => {
    db.notes.remove(("tart", "ann"))
    db.picks.remove("cy")
    db.dishes.remove("tart")
  })
}

test "only you can skip your question" {
  user_id = each("cy", "ann")
  var skipped = sample_state()
  skipped.skips.insert(("tart", "cy"), first_day)
  expect is_allowed(user_id, :admin, db => db.skips.put(("tart", "cy"), first_day))
    == (user_id == "cy")
  expect is_allowed_from(skipped, user_id, :admin, db => db.skips.remove(("tart", "cy")))
    == (user_id == "cy")
}
