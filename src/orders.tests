// These read the order back from the first screen. The answers are worked out by hand from
// sample.tests.
import calls { Edit }
import test_tabs { BrowserTab, css }
import server/scenarios { TestClient, kill, start, wait }
import ./account { rename_to }
import ./dishes { add_dish, change_dish, dish_named }
import ./group { tick }
import ./lunches { go_to }
import ./main { play, race }
import ./office { move_office }
import ./people { id_of }
import ./picks { pick }
import ./ratings
import ./restaurants { change_place }
import ./sample { going_to, ordered_sushi }
import ./screens { order_on }

with scenarios

pub fn open_order(client: TestClient) -> OpenOrder {
  some(:open(open)) = client.send(Server.orders.today()) else panic("no order is open")
  open
}

pub fn placed_order(client: TestClient) -> ShownPlacedOrder {
  some(:placed(placed, _)) = client.send(Server.orders.today()) else panic("no order is placed")
  placed
}

pub fn place_order(client: TestClient) {
  client.send(Server.orders.place(Seen.of(open_order(client).order)))
}

pub fn reopen_order(client: TestClient) {
  client.send(Server.orders.reopen(Seen.of(placed_order(client).placing)))
}

pub fn dishes_in_order(client: TestClient) -> Text {
  open_order(client).order.lines.map(line => Text(line.dish?.name else "-")).join(", ")
}

test "the order has everyone's favorite, and follows the group and the plan" with test_tabs {
  play(() => {
    office = going_to("Deli")
    tab = office.ann.open_tab("/")
    expect order_on(tab)
      == ["ann Soup Favorite 6.50", "bo Wrap Favorite 9.00", "cy Wrap Favorite 9.00", "Total 24.50"]
    tab.click("cy is coming")
    tab.click("Admin is coming")
    expect order_on(tab) == [
      "Admin Still to choose",
      "ann Soup Favorite 6.50",
      "bo Wrap Favorite 9.00",
      "At least 15.50",
    ]
    office.take_off("Wrap")
    tab.click("Admin is coming")
    expect order_on(tab) == ["ann Soup Favorite 6.50", "bo Pie Favorite", "At least 6.50"]
    tab.click("Nobody")
    expect order_on(tab) == [] and tab.is_visible("Nobody is going yet.")
    tab.click("Undo")
    expect tab.count(css(".the-order")) == 0
  })
}

test "a place that isn't ranked has an order, whose copy names those still to choose"
    with test_tabs {
  play(() => {
    tab = going_to("Sushi").bo.open_tab("/")
    expect order_on(tab)
      == ["ann Roll Favorite", "bo Still to choose", "cy Still to choose", "At least 0.00"]
    tab.click("Copy the order for Sushi")
    expect tab.copied() == "Sushi\n1 × Roll (ann)\nStill to choose: bo, cy"
  })
}

test "with no price at all, the ranking's card has no total, but the order has" with test_tabs {
  play(() => {
    office = going_to("Sushi")
    tick(office.ann, ["bo", "cy"], is_coming: false)
    tab = office.ann.open_tab("/")
    expect tab.texts(css(".place-name")) == ["Grill", "Sushi", "Deli"]
    tab.click(css(".runner-up:nth-of-type(1) summary"))
    expect tab.texts(css(".runner-up[open] :is(.dish, .total)")) == ["Roll"]
    expect order_on(tab) == ["ann Roll Favorite", "At least 0.00"]
  })
}

test "while a place is chosen, only its order can be copied" with test_tabs {
  play(() => {
    tab = going_to("Deli").ann.open_tab("/")
    tab.click(css(".runner-up summary"))
    copying = css("button", text: "Copy the order")
    expect tab.count(copying) == 1
    tab.click(css(".the-order button", text: "Copy the order"))
    expect tab.copied() == "Deli\n1 × Soup (ann)\n2 × Wrap (bo, cy)"
    tab.click("Undo")
    expect tab.count(copying) == 2
  })
}

test "only your own line has a note, which is about the dish on it" with test_tabs {
  play(() => {
    office = going_to("Deli")
    for (dish, note) in [("Wrap", "No onion"), ("Soup", "Too salty")] {
      _ = office.bo.send(Server.ratings.set_note(office.id(dish), Edit.of("", note)))
    }

    (bo, cy) = (office.bo.open_tab("/"), office.cy.open_tab("/"))
    expect bo.texts(css(".the-order .note")) == ["No onion"]
    expect bo.texts(css(".the-order li:nth-child(2) .note")) == ["No onion"]
    expect not cy.received_text().contains("No onion")
  })
}

// ## Placing it

test "someone whose order changes on its way is told, and their next press places it once"
    with test_tabs {
  play(() => {
    office = going_to("Deli")
    tab = office.bo.open_tab("/")
    expect order_on(tab)[3] == "Total 24.50"
    tab.set_network(:late_request(5s))
    tab.click("We've ordered")
    pick(office.ann, office.id("Wrap"))
    tab.set_network(:ok)
    expect scenarios.becomes_true(
      10s,
      () => tab.is_visible("The order has changed. Have a look, and try again."),
    )
    wait(5s)
    expect scenarios.stored_rows("orders").is_empty() and order_on(tab)[3] == "Total 27.00"

    tab.set_network(:lost_reply(1))
    tab.click("We've ordered")
    wait(45s)
    expect order_on(tab) == ["ann Wrap 9.00", "bo Wrap 9.00", "cy Wrap 9.00", "Total 27.00"]
    expect tab.is_visible("Placed by bo") and not tab.screen().contains("already placed")
  })
}

test "a placed order stays as it was, until someone reopens it" with test_tabs {
  play(() => {
    office = going_to("Deli")
    place_order(office.cy)
    ratings.give_stars(office.ann, office.id("Soup"), 1)
    change_dish(office.admin, office.id("Deli"), "Wrap", it => {
      it.name = "Club wrap"
      it.price = 10.00
    })

    rename_to(office.cy, "Cyril")
    office.admin.send(Server.people.set_disabled(id_of(office.admin, "cy"), true))
    tick(office.admin, ["Admin"])
    kill()
    start([])

    tab = office.bo.open_tab("/")
    expect order_on(tab) == ["ann Soup 6.50", "bo Wrap 9.00", "cy Wrap 9.00", "Total 24.50"]
    expect tab.is_visible("Placed by cy")
      and tab.is_visible("Admin is coming, but isn't in this order.")
    buttons: [Str] = ["Pick your dish", "Undo", "Go here instead: Grill", "We've ordered"]
    expect buttons.all(label => not tab.is_visible(label))
    tab.click("Copy the order for Deli")
    expect tab.copied() == "Deli\n1 × Soup (ann)\n2 × Wrap (bo, cy)"

    tab.click("Reopen")
    tab.click("Cancel")
    expect tab.is_visible("Placed by cy")
    tab.click("Reopen")
    tab.click("Discard and reopen")
    expect order_on(tab) == [
      "Admin Still to choose",
      "ann Club wrap Favorite 10.00",
      "bo Club wrap Favorite 10.00",
      "At least 20.00",
    ]
    expect buttons.all(label => tab.is_visible(label))
  })
}

test "anyone still to choose is saved with no dish" with test_tabs {
  play(() => {
    office = going_to("Sushi")
    tab = office.admin.open_tab("/")
    pick(office.bo, office.id("Miso"))
    wait(5s)
    tab.click("We've ordered")
    expect order_on(tab) == ["ann Roll", "bo Miso 4.00", "cy No dish", "At least 4.00"]
    expect tab.count(css(".left-out")) == 0
  })
}

test "those who are ticked after the order is placed are named as not in it" with test_tabs {
  play(() => {
    office = going_to("Deli")
    tick(office.ann, ["bo", "cy"], is_coming: false)
    place_order(office.ann)
    tick(office.ann, ["bo", "cy"])
    tab = office.ann.open_tab("/")
    expect order_on(tab) == ["ann Soup 6.50", "Total 6.50"]
    expect tab.is_visible("bo and cy are coming, but aren't in this order.")
  })
}

test "a placed order stays with its date, if the time zone changes and changes back"
    with test_tabs {
  play(() => {
    office = going_to("Deli")
    place_order(office.bo)
    move_office(office.admin, "Pacific/Honolulu")  // It's still Sunday there.
    tab = office.ann.open_tab("/")
    expect tab.count(css(".chosen, .the-order")) == 0

    move_office(office.admin, "UTC")
    wait(5s)
    expect tab.is_visible("0 of 4") and tab.is_visible("We're going to Deli")
    expect order_on(tab)[3] == "Total 24.50" and tab.is_visible("Reopen")
  })
}

test "confirming Reopen doesn't discard an order that was placed while it asked" with test_tabs {
  play(() => {
    office = going_to("Deli")
    place_order(office.bo)
    tab = office.ann.open_tab("/")
    tab.click("Reopen")
    reopen_order(office.cy)
    wait(each(0s, 5s))
    place_order(office.cy)
    wait(5s)
    if tab.is_visible("Discard and reopen") { tab.click("Discard and reopen") }
    wait(5s)
    expect placed_order(office.ann).placed_by == "cy"
  })
}

type Difference = pick | price | dish_name | tick | untick | person_name | place_name | plan

test "an order isn't placed if it differs from what was seen" {
  play(() => {
    office = going_to("Deli")
    (seen, deli) = (Seen.of(open_order(office.bo).order), office.id("Deli"))
    match each(Difference.all) {
      :pick => pick(office.ann, office.id("Wrap"))
      :price => change_dish(office.admin, deli, "Wrap", it => { it.price = 9.01 })
      :dish_name => change_dish(office.admin, deli, "Wrap", it => { it.name = "Club wrap" })
      :tick => tick(office.ann, ["Admin"])
      :untick => tick(office.ann, ["cy"], is_coming: false)
      :person_name => rename_to(office.cy, "Cyril")
      :place_name => change_place(office.admin, deli, it => { it.name = "Diner" })
      :plan => go_to(office.ann, office.id("Grill"))
    }

    expect office.bo.send(Server.orders.place(seen)) fails e
      and e.message.starts_with("The order has changed.")
    expect scenarios.stored_rows("orders").is_empty()
  })
}

test "anyone can place an order, even after changes that leave it as they saw it" {
  play(() => {
    office = going_to("Deli")
    seen = open_order(office.admin).order
    pick(office.ann, office.id("Soup"))
    ratings.give_stars(office.bo, office.id("Wrap"), 5)
    _ = office.ann.send(Server.ratings.set_note(office.id("Soup"), Edit.of("", "No salt")))
    office.admin.send(Server.orders.place(Seen.of(seen)))
    placed = placed_order(office.ann)
    expect placed.order == seen and placed.placed_by == "Admin" and placed.viewer.note == "No salt"
  })
}

test "an order isn't placed with nobody going, at a closed place, with no plan or on another day" {
  play(() => {
    office = going_to("Deli")
    refusal = each("Nobody is going", "Deli is closed today", "No place is chosen", "another day's")
    if refusal == "Nobody is going" { tick(office.bo, ["ann", "bo", "cy"], is_coming: false) }
    seen = Seen.of(open_order(office.bo).order)
    match refusal {
      "Deli is closed today" =>
        change_place(office.admin, office.id("Deli"), it => it.closed_on.push(:monday))
      "No place is chosen" => go_to(office.ann, none)
      "another day's" => wait(24h)
      else => {}
    }

    expect office.bo.send(Server.orders.place(seen)) fails e and e.message.contains(refusal)
  })
}

test "while it's placed nobody can pick or change the plan, and reopening keeps the picks that stand" {
  play(() => {
    office = going_to("Deli")
    for person in [office.ann, office.bo, office.cy] { pick(person, office.id("Pie")) }
    pick(office.bo, office.id("Soup"))
    place_order(office.bo)
    refusal = "bo has already placed the order. Reopen it to change it."
    expect pick(office.ann, office.id("Wrap")) fails e and e.message == refusal
    expect pick(office.ann, none) fails e and e.message == refusal
    expect go_to(office.admin, office.id("Grill")) fails e and e.message == refusal
    expect go_to(office.admin, none) fails e and e.message == refusal

    for is_back in [false, true] {
      tick(office.ann, ["cy"], is_coming: is_back)
      office.admin.send(Server.dishes.set_served(office.id("Soup"), is_back))
    }

    reopen_order(office.cy)
    expect dishes_in_order(office.ann) == "Pie, Wrap, Wrap"
  })
}

test "a late Reopen doesn't discard a newer order, or yesterday's" {
  play(() => {
    office = going_to("Deli")
    place_order(office.bo)
    first = Seen.of(placed_order(office.ann).placing)
    for _ in 0..2 { office.cy.send(Server.orders.reopen(first)) }
    place_order(office.bo)
    expect office.ann.send(Server.orders.reopen(first)) fails e and e.code == "changed_elsewhere"

    second = Seen.of(placed_order(office.ann).placing)
    wait(24h)
    expect office.ann.send(Server.orders.reopen(second)) fails e
      and e.message.contains("another day's")
    expect scenarios.stored_rows("orders").size == 1
  })
}

test "a dish in a placed order can be taken off but not deleted, until that's reopened"
    with test_tabs {
  play(() => {
    office = going_to("Sushi")
    for person in [office.bo, office.cy] { pick(person, office.id("Bento")) }
    place_order(office.bo)
    office.take_off("Bento")
    deleting = Server.dishes.delete(Seen.of(dish_named(office.admin, office.id("Sushi"), "Bento")))
    expect office.admin.send(deleting) fails e and e.message.starts_with("Bento has been ordered")

    tab = office.admin.open_tab("/restaurants/{office.id("Sushi")}")
    for name in ["Bento", "Miso"] {
      tab.click("Manage {name}")
      expect tab.is_visible("Delete…") == (name == "Miso")
      tab.press("escape")
    }

    reopen_order(office.bo)
    office.admin.send(deleting)
  })
}

test "of two who place the order just as someone picks, only one of the three gets through" {
  set_time_limit(120s)
  play(() => {
    office = going_to("Deli")
    seen = open_order(office.bo).order
    replies = race(3, i => match i {
      0 => office.ann.post_call(Server.picks.set(seen.day, office.id("Wrap")))
      1 => office.bo.post_call(Server.orders.place(Seen.of(seen)))
      else => office.cy.post_call(Server.orders.place(Seen.of(seen)))
    })

    expect replies.count(reply => reply.status() == 200) == 1
      and replies.all(reply => reply.status() < 500)
    if replies[0].status() == 200 {
      expect dishes_in_order(office.ann) == "Wrap, Wrap, Wrap"
    } else {
      placed = placed_order(office.ann)
      expect placed.order == seen and (placed.placed_by == "bo") == (replies[1].status() == 200)
    }
  })
}

// ## Afterwards

test "an earlier lunch shows its order as it was placed, which can't be reopened" with test_tabs {
  play(() => {
    office = ordered_sushi()
    wait(24h)
    change_dish(office.admin, office.id("Sushi"), "Miso", it => { it.price = 5.00 })
    tab = office.admin.open_tab("/")
    tab.click("See the order for Mon, Mar 1")
    expect order_on(tab, within: ".past-order")
      == ["ann Roll", "bo Bento 12.00", "cy Miso 4.00", "At least 16.00"]
    expect tab.is_visible("Placed by ann") and not tab.is_visible("Reopen")
    tab.click("Close")
    expect tab.count(css(".past-order, .the-order")) == 0
  })
}

test "a lunch whose order wasn't placed, or was left reopened, shows only its place"
    with test_tabs {
  play(() => {
    office = going_to("Sushi")
    if each(false, true) {
      place_order(office.ann)
      reopen_order(office.bo)
    }

    wait(24h)
    tab = office.ann.open_tab("/")
    expect tab.texts(css(".recent strong")) == ["Sushi"] and tab.count(css(".recent button")) == 0
  })
}
