import test_tabs { css }
import server/scenarios { TestClient, wait }
import ./account { joined, signed_in }
import ./guide
import ./main { play }
import ./orders { place_order }
import ./picks { pick }
import ./ratings { give_stars }
import ./restaurants { add_place }
import ./sample { going_to }
import ./screens { menu_tab }
import ./state { empty_state }

with scenarios

pub fn add_dish(organizer: TestClient, place_id: Str, name: Str, price: Price? = none) -> Text {
  organizer.send(Server.dishes.add(place_id, DishDetails { name, price }))
}

pub fn first_dish(client: TestClient, place_id: Str) -> Dish {
  copy client.send(Server.guide.menu(place_id))[0].dish
}

pub fn dish_named(client: TestClient, place_id: Str, name: Str) -> Dish {
  menu = client.send(Server.guide.menu(place_id))
  menu.first_where(it => it.dish.details.name == name)?.dish else panic("that isn't on the menu")
}

pub fn change_dish(organizer: TestClient, place_id: Str, name: Str, change: fn(edit DishDetails)) {
  seen = dish_named(organizer, place_id, name)
  var changed = copy seen.details
  change(edit changed)
  _ = organizer.send(Server.dishes.update(seen.id, Edit.of(seen.details, changed)))
}

test "an organizer adds a dish once, whatever the network does" with test_tabs {
  play(() => {
    admin = signed_in("admin")
    tab = admin.open_tab("/restaurants/{add_place(admin, "Zuni")}")
    tab.click("Add dish")
    tab.type("Name", "Soup")
    tab.type("Price", "7.5")
    tab.set_network(each(:ok, :lost_reply(1), :repeat(5s)))
    tab.click("Add")
    wait(45s)
    expect tab.texts(css(".served h3")) == ["Soup"] and tab.texts(css(".price")) == ["7.50"]
    expect not tab.is_visible("Add a dish")
  })
}

test "an organizer edits a dish, takes it off, puts it back and deletes it" with test_tabs {
  play(() => {
    admin = signed_in("admin")
    zuni = add_place(admin, "Zuni")
    for name in ["Suop", "Pie"] { _ = add_dish(admin, zuni, name) }
    tab = admin.open_tab("/restaurants/{zuni}")

    tab.click("Manage Suop")
    tab.click("Take off the menu")
    tab.click("Manage Suop")
    tab.click("Edit…")
    tab.type("Name", "Soup")
    tab.click("Save")
    expect tab.texts(css(".served h3")) == ["Pie"] and tab.texts(css(".taken-off h3")) == ["Soup"]

    tab.click("Manage Soup")
    tab.click("Put back on the menu")
    expect tab.texts(css(".served h3")) == ["Pie", "Soup"] and not tab.is_visible("Off the menu")

    tab.click("Manage Soup")
    tab.click("Delete…")
    tab.click("Delete")
    expect tab.texts(css(".dish h3")) == ["Pie"]
  })
}

test "deleting a dish warns of its notes, in the same words if it has none" with test_tabs {
  play(() => {
    (admin, cy) = (signed_in("admin"), joined("cy"))
    zuni = add_place(admin, "Zuni")
    (satay, _) = (add_dish(admin, zuni, "Satay"), add_dish(admin, zuni, "Soup"))
    _ = cy.send(Server.ratings.set_note(satay, Edit.of("", "Ask for more sauce")))
    tab = admin.open_tab("/restaurants/{zuni}")

    var wordings = List<Text>()
    for name in ["Satay", "Soup"] {
      tab.click("Manage {name}")
      tab.click("Delete…")
      wordings.push(tab.texts(css("dialog")).join("").replace(name, "it"))
      tab.click("Cancel")
    }

    expect wordings[0] == wordings[1]
    expect wordings[0].contains("Any notes that people have about it will be deleted too.")
    expect wordings[0].contains("Taking it off the menu would keep them.")

    tab.click("Manage Satay")
    tab.click("Take off the menu")
    expect tab.texts(css(".taken-off h3")) == ["Satay"]
    expect cy.send(Server.guide.menu(zuni))[0].my_note == "Ask for more sauce"
  })
}

test "a dish that's rated and ordered can't be deleted, and the refusal gives one reason"
    with test_tabs {
  play(() => {
    office = going_to("Deli")
    pick(office.ann, office.id("Pie"))
    place_order(office.bo)
    is_rated = each(true, false)
    if not is_rated { give_stars(office.bo, office.id("Pie"), none) }

    pie = dish_named(office.admin, office.id("Deli"), "Pie")
    reason = if is_rated { "Someone has rated Pie" } else { "Pie has been ordered" }
    expect office.admin.send(Server.dishes.delete(Seen.of(pie))) fails e
      and e.message == "{reason}, so it can only be taken off the menu."

    tab = menu_tab(office, "Deli")
    tab.click("Manage Pie")
    expect tab.is_visible("Take off the menu") and not tab.is_visible("Delete…")
  })
}

test "a menu can't have a name twice, though two menus can share one" {
  play(() => {
    admin = signed_in("admin")
    (zuni, bao) = (add_place(admin, "Zuni"), add_place(admin, "Bao"))
    (soup, _) = (add_dish(admin, zuni, "Soup"), add_dish(admin, bao, "Soup"))
    expect add_dish(admin, zuni, "soup ") fails e and e.message == "Soup is already on the menu."
    admin.send(Server.dishes.set_served(soup, false))
    expect add_dish(admin, zuni, "Soup") fails e and e.message.contains("Put it back")
  })
}

test "of two namesakes that were saved earlier, each keeps its name but can't take the other's" {
  var db = empty_state()
  db.dishes.insert("1", rows.Dish { restaurant_id: "zuni", name: "Pad Thai" })
  db.dishes.insert("2", rows.Dish { restaurant_id: "zuni", name: "Pad  Thai" })
  (kept, taken) = (DishDetails { name: "Pad  Thai", price: 9.00 }, DishDetails { name: "Pad Thai" })
  expect checked_row(db, "2", "zuni", kept, is_served: true).price == 9.00
  expect checked_row(db, "2", "zuni", taken, is_served: true) fails _
}

test "only a restaurant with no dishes can be deleted" with test_tabs {
  play(() => {
    admin = signed_in("admin")
    (zuni, typo) = (add_place(admin, "Zuni"), add_place(admin, "Zuin"))
    _ = add_dish(admin, zuni, "Soup")
    deleting = Server.restaurants.delete(Seen.of(admin.send(Server.restaurants.one(zuni))))
    expect admin.send(deleting) fails e and e.message.contains("Zuni has dishes")

    tab = admin.open_tab("/restaurants/{typo}")
    tab.click("Delete restaurant")
    tab.click("Delete")
    expect tab.texts(css(".place h2")) == ["Zuni"]
    expect add_dish(admin, typo, "Pie") fails e
      and e.message == "That restaurant isn't in the guide."
  })
}

test "a coworker can't change a menu" with test_tabs {
  play(() => {
    (admin, ann) = (signed_in("admin"), joined("ann"))
    zuni = add_place(admin, "Zuni")
    _ = add_dish(admin, zuni, "Soup")
    (soup, tab) = (first_dish(ann, zuni), ann.open_tab("/restaurants/{zuni}"))
    expect tab.is_visible("Soup")
      and not tab.is_visible("Add dish")
      and not tab.is_visible("Manage Soup")

    renaming = Edit.of(soup.details, DishDetails { name: "Gruel" })
    expect add_dish(ann, zuni, "Pie") fails e and e.kind is :forbidden
    expect ann.send(Server.dishes.update(soup.id, renaming)) fails e and e.kind is :forbidden
    expect ann.send(Server.dishes.set_served(soup.id, false)) fails e and e.kind is :forbidden
    expect ann.send(Server.dishes.delete(Seen.of(soup))) fails e and e.kind is :forbidden
  })
}

test "a dish that has changed since it was seen isn't deleted" {
  play(() => {
    admin = signed_in("admin")
    zuni = add_place(admin, "Zuni")
    _ = add_dish(admin, zuni, "Suop")
    seen = first_dish(admin, zuni)
    _ = admin.send(Server.dishes.update(seen.id, Edit.of(seen.details, DishDetails {
      name: "Soup",
    })))

    expect admin.send(Server.dishes.delete(Seen.of(seen))) fails e and e.code == "changed_elsewhere"
  })
}
