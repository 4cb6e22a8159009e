import calls { Edit, Seen }
import server/access_test { Customer }
import server/scenarios { TestClient, anonymous, wait }
import server/two_worlds
import ./account { joined, signed_in }
import ./dishes { add_dish }
import ./group { tick }
import ./invitations { invited }
import ./lunches { go_to }
import ./main { play }
import ./office { move_office }
import ./orders { open_order, place_order, reopen_order }
import ./people
import ./picks { pick }
import ./ratings { give_stars }
import ./restaurants { add_place }
import ./sample { sample_office }

// This fails if a user can see or change what's another's, or use what's only for staff. It finds
// each export by itself. What the whole office is meant to share is listed here.
test "each route keeps users apart" with scenarios {
  set_time_limit(5m)
  access_test.run(play, set_up_users, [
    :shared("/_calls/account/join"),
    :shared("/_calls/reset/*"),
    :shared("/_calls/group/*"),
    :shared("/_calls/guide/*"),
    :shared("/_calls/lunches/*"),
    :shared("/_calls/orders/*"),
    :shared_input("/_calls/picks/set", "dish_id"),
    :shared_input("/_calls/questions/skip", "dish_id"),
    :shared_input("/_calls/questions/skip", "day"),
    :shared_input("/_calls/ratings/*", "dish_id"),
    :shared("/_calls/restaurants/one"),
    :shared("/_calls/suggestions/today"),
  ])
}

// The test above lets a `:shared` route send anything. This one plays a scene twice, changing only
// a secret, and fails if any route then sends an outsider something different.
test "only organizers can tell what someone's email address is" with scenarios {
  set_time_limit(5m)
  two_worlds.run(play, worlds => {
    (admin, (bo, _)) = (signed_in("admin"), invited("bo"))
    _ = worlds.secretly_either(
      owner: admin,
      outsiders: [bo, anonymous()],
      () => admin.post_call(Server.people.invite("Ann", "ann@example.com", :coworker)),
      () => admin.post_call(Server.people.invite("Ann", "amy@example.com", :coworker)),
    )

    // The test can't make up these calls' arguments by itself.
    for outsider in [bo, anonymous()] { expect move_office(outsider, "Asia/Tokyo") fails _ }
    tick(admin, ["Ann", "bo"])
    zuni = add_place(admin, "Zuni")
    go_to(admin, zuni)
    try_ordering([anonymous(), bo], bo, add_dish(admin, zuni, "Soup"))
  })
}

test "nobody, not even an admin, can tell that someone has written a note" with scenarios {
  set_time_limit(5m)
  two_worlds.run(play, worlds => {
    office = sample_office()
    tick(office.ann, ["ann", "bo"])
    go_to(office.ann, office.id("Grill"))
    noting = Server.ratings.set_note(office.id("Steak"), Edit.of("", "Medium rare"))
    _ = worlds.secretly(
      owner: office.ann,
      outsiders: [office.bo, office.admin, anonymous()],
      () => office.ann.post_call(noting),
    )

    move_office(office.admin, "Europe/London")
    for outsider in [office.bo, anonymous()] { expect move_office(outsider, "Asia/Tokyo") fails _ }
    try_ordering([anonymous(), office.bo, office.admin], office.bo, office.id("Steak"))
  })
}

// Each outsider tries to pick the dish, and then to place the order that `viewer` sees.
fn try_ordering(outsiders: [TestClient], viewer: TestClient, dish_id: Str) {
  day = open_order(viewer).order.day
  for outsider in outsiders { _ = outsider.post_call(Server.picks.set(day, dish_id)) }
  order = open_order(viewer).order
  replies = outsiders.map(outsider => outsider.post_call(Server.orders.place(Seen.of(order))))
  expect replies.count(reply => reply.status() == 200) == 1
}

test "a visitor can't see or change anything that the office shares" with scenarios {
  play(() => {
    for call in [
      "group/roster", "group/set_coming", "guide/menu", "guide/overviews", "lunches/choose",
      "lunches/plans", "orders/place", "orders/reopen", "orders/today", "picks/set",
      "questions/mine", "questions/skip", "ratings/mine", "restaurants/one", "suggestions/today",
    ] {
      expect anonymous().post("/_calls/{call}", "\{\}").status() == 401
    }
  })
}

// List what a lower role may use after `except`, so that a route that's added later is refused too.
const only_for_organizers: List<Text> = [
  "/_calls/dishes/*",
  "/_calls/office/*",
  "/_calls/pasted_menu/*",
  "/_calls/people/*",
  "/_calls/restaurants/* except /_calls/restaurants/one",
  "/_calls/whole_menu/*",
]

const only_for_admins = """
  /_calls/people/* except /_calls/people/list /_calls/people/invite /_calls/people/withdraw
  /_calls/people/set_disabled /_calls/people/invite_again
  """

// This is called for each of two users, on one server. If the test can't make an export work, it
// prints a line to add here, and a release waits for that.
fn set_up_users(name: Str) -> Customer {
  (user, signed_out, admin) = (joined(name), joined("old-{name}"), signed_in("admin"))
  expect signed_out.post("/_calls/sign_out", "").status() == 204
  ((clerk, _), (leaver, leaver_id)) =
    (invited("clerk-{name}", :organizer), invited("left-{name}", :organizer))
  move_office(admin, "Europe/London")
  place_id = add_place(admin, "{name}'s")
  give_stars(user, add_dish(admin, place_id, "Soup"), 3)
  pie = add_dish(admin, place_id, "Pie")

  // Each order has a day to itself. The first one stays, so there's a question about the pie.
  for _ in 0..2 {
    wait(24h)
    tick(user, [name])
    go_to(user, place_id)
    pick(user, pie)
    place_order(user)
  }

  reopen_order(user)
  go_to(user, none)  // Each user has to find the day undecided.
  Customer {
    people: [user],
    staff: [copy admin, copy clerk],  // They may see every user's data.
    staff_only: only_for_organizers,
    refused: [(signed_out, "/_calls/account/my_name"), (clerk, only_for_admins)],
    leavers: [(leaver, admin.new_call(Server.people.set_disabled(leaver_id, true)))],
  }
}
