import calls { Seen }
import test_tabs { css }
import server/scenarios { TestClient, anonymous, wait }
import ./account { joined, signed_in }
import ./dishes { add_dish, first_dish }
import ./group { tick }
import ./guide
import ./main { play, race }
import ./restaurants { add_place }
import ./sample { sample_office }

with scenarios

pub fn give_stars(person: TestClient, dish_id: Str, stars: Stars?) {
  person.send(Server.ratings.rate(dish_id, stars))
}

fn own_stars(person: TestClient, place_id: Str) -> Stars? {
  person.send(Server.guide.menu(place_id))[0].my_stars
}

// Returns the ids of a new restaurant and of its one dish.
fn add_soup() -> (Text, Text) {
  admin = signed_in("admin")
  zuni = add_place(admin, "Zuni")
  (zuni, add_dish(admin, zuni, "Soup"))
}

test "rating, changing and clearing leave everyone else's ratings alone" with test_tabs {
  play(() => {
    ((zuni, soup), ann, bo) = (add_soup(), joined("ann"), joined("bo"))
    give_stars(bo, soup, 1)
    tab = ann.open_tab("/restaurants/{zuni}")
    expect tab.count(css(".picker .lit")) == 0

    tab.click("4 stars for Soup")
    tab.click("3 stars for Soup")
    expect tab.count(css(".picker .lit")) == 3
    expect own_stars(ann, zuni) == 3 and own_stars(bo, zuni) == 1

    tab.click("Clear your rating of Soup")
    expect own_stars(ann, zuni) is none and own_stars(bo, zuni) == 1
  })
}

test "a dish shows the office's average, and who gave what" with test_tabs {
  play(() => {
    ((zuni, soup), ann) = (add_soup(), joined("ann"))
    tab = ann.open_tab("/restaurants/{zuni}")
    expect tab.is_visible("No ratings yet")
    give_stars(ann, soup, 2)
    give_stars(joined("bo"), soup, 5)
    give_stars(joined("cy"), soup, 4)
    wait(5s)

    tab.click("3.7 from 3 people")
    expect tab.texts(css(".opinion .name")) == ["bo", "cy", "ann"]
    expect tab.count(css(".opinion .lit")) == 11
  })
}

test "a rating shows at once, and goes back if it can't be saved" with test_tabs {
  play(() => {
    (zuni, _) = add_soup()
    tab = joined("ann").open_tab("/restaurants/{zuni}")
    tab.set_network(:offline)
    tab.click("5 stars for Soup")
    expect tab.count(css(".picker .lit")) == 5
    wait(1m)
    expect tab.count(css(".picker .lit")) == 0 and not tab.is_checked("5 stars for Soup")
    expect tab.has_text(css("body"), "The server can't be reached")
  })
}

test "a rating outlasts whatever an organizer does to its dish" {
  play(() => {
    ((zuni, soup), admin, ann) = (add_soup(), signed_in("admin"), joined("ann"))
    seen_unrated = Seen.of(first_dish(admin, zuni))
    give_stars(ann, soup, 4)
    expect admin.send(Server.dishes.delete(seen_unrated)) fails e
      and e.message == "Someone has rated Soup, so it can only be taken off the menu."

    admin.send(Server.dishes.set_served(soup, false))
    admin.send(Server.dishes.set_served(soup, true))
    expect own_stars(ann, zuni) == 4
  })
}

test "a dish that has just been deleted can't be rated" {
  play(() => {
    ((zuni, soup), admin) = (add_soup(), signed_in("admin"))
    admin.send(Server.dishes.delete(Seen.of(first_dish(admin, zuni))))
    expect give_stars(joined("ann"), soup, 4) fails e and e.message == "That dish has been deleted."
  })
}

test "if a dish is rated and deleted at once, exactly one of the two happens" {
  play(() => {
    ((zuni, soup), admin, ann) = (add_soup(), signed_in("admin"), joined("ann"))
    deleting = Server.dishes.delete(Seen.of(first_dish(admin, zuni)))
    replies = race(2, i => {
      if i == 0 { ann.post_call(Server.ratings.rate(soup, 4)) } else { admin.post_call(deleting) }
    })

    is_rated = replies[0].status() == 200
    expect is_rated != (replies[1].status() == 200)
    expect is_rated != ann.send(Server.ratings.mine()).is_empty()
  })
}

test "a rating that was confirmed is kept, even if the server crashes or its disk fails" {
  play(() => {
    ((zuni, soup), ann) = (add_soup(), joined("ann"))
    give_stars(ann, soup, 2)
    is_unconfirmed = simulate(() => give_stars(ann, soup, 5) fails _)
    saved = own_stars(ann, zuni)
    expect saved == 5 or (saved == 2 and is_unconfirmed)
  })
}

test "a slow rating doesn't overwrite the one that was given after it" with test_tabs {
  play(() => {
    ((zuni, _), ann) = (add_soup(), joined("ann"))
    tab = ann.open_tab("/restaurants/{zuni}")
    tab.set_network(each(:late_request(5s), :lost_reply(1), :repeat(5s)))
    tab.click("2 stars for Soup")
    tab.set_network(:ok)
    tab.click("5 stars for Soup")
    wait(1m)
    expect own_stars(ann, zuni) == 5 and tab.count(css(".picker .lit")) == 5
  })
}

test "a direct call can't rate as a visitor, or give stars that aren't on the scale" {
  play(() => {
    ((zuni, soup), ann) = (add_soup(), joined("ann"))
    expect give_stars(anonymous(), soup, 1) fails e and e.kind is :signed_out
    for stars in [0, 6] {
      reply = ann.post("/_calls/ratings/rate", "\{\"dish_id\":\"{soup}\",\"stars\":{stars}\}")
      expect reply.contains("Give from one to five stars.")
    }

    expect own_stars(ann, zuni) is none
  })
}

test "a note shows on its writer's menu and plate, and on nobody else's" with test_tabs {
  play(() => {
    office = sample_office()
    tick(office.ann, ["ann", "bo"])  // They'd both have the steak.
    tab = office.ann.open_tab("/restaurants/{office.id("Grill")}")
    tab.click("Your note about Steak")
    tab.type("A note that only you can see", "Medium rare")
    tab.click("Save")
    expect tab.texts(css(".note")) == ["Medium rare"]
    expect office.ann.open_tab("/").texts(css(".note")) == ["Medium rare"]
    expect office.bo.open_tab("/").count(css(".note")) == 0

    tab.click("Your note about Steak")
    tab.type("A note that only you can see", " ")
    tab.click("Save")
    expect tab.count(css(".note")) == 0
  })
}

test "deleting a dish takes its notes with it, and no others" {
  play(() => {
    ((zuni, soup), admin, ann) = (add_soup(), signed_in("admin"), joined("ann"))
    for dish_id in [add_dish(admin, zuni, "Pie"), copy soup] {
      _ = ann.send(Server.ratings.set_note(dish_id, Edit.of("", "Ask for it hot")))
    }

    admin.send(Server.dishes.delete(Seen.of(first_dish(admin, zuni))))
    expect ann.send(Server.guide.menu(zuni)).map(it => "{it.dish.details.name}: {it.my_note}")
      == ["Soup: Ask for it hot"]
    expect scenarios.stored_rows("notes").size == 1
  })
}

test "My ratings lists only your own, and marks what you'd order" with test_tabs {
  play(() => {
    office = sample_office()
    office.take_off("Steak")
    tab = office.cy.open_tab("/my-ratings")
    expect tab.texts(css(".dish")) == ["Soup", "Wrap", "Salad", "Steak"]
    expect tab.texts(css("td a")) == ["Deli", "Deli", "Grill", "Grill"]
    expect tab.texts(css("td .badge")) == ["Your order", "Your order", "Off the menu"]
    expect tab.is_checked("3 stars for Soup")
    expect tab.texts(css(".dish.favorite")) == ["Wrap", "Salad"]

    tab.click("2 stars for Wrap")
    expect tab.texts(css(".dish.favorite")) == ["Soup", "Salad"]
    expect office.admin.open_tab("/my-ratings")
      .has_text(css("main"), "You haven't rated a dish yet.")
  })
}

test "each star gives its meaning to the keyboard, as it does to the mouse" with test_tabs {
  play(() => {
    (tab, is_by_keys) = (sample_office().ann.open_tab("/my-ratings"), each(false, true))
    tab.press("tab")
    for (star, meaning) in [("2 stars for Soup", "If I must"), ("5 stars for Roll", "Love it")] {
      if is_by_keys { tab.focus(star) } else { tab.hover(star) }
      wait(1s)
      expect tab.is_visible(meaning)
    }
  })
}
