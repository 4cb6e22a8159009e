import test_tabs { css }
import server/scenarios { TestClient }
import ./account { joined, signed_in }
import ./main { play }
import ./state { empty_state }

with scenarios

pub fn add_place(organizer: TestClient, name: Str, walk_minutes: Int = 5) -> Text {
  organizer.send(Server.restaurants.add(Details { name, walk_minutes }))
}

pub fn change_place(organizer: TestClient, id: Str, change: fn(edit Details)) {
  seen = organizer.send(Server.restaurants.one(id)).details
  var changed = copy seen
  change(edit changed)
  _ = organizer.send(Server.restaurants.update(id, Edit.of(seen, changed)))
}

test "restaurants are listed by name, whatever their case or accents" with test_tabs {
  play(() => {
    (admin, tab) = (signed_in("admin"), joined("ann").open_tab("/restaurants"))
    expect tab.is_visible("There are no restaurants yet. An organizer can add them.")
    for name in ["Zuni", "Éclair", "bao bar"] { _ = add_place(admin, name) }
    tab.reload()
    expect tab.texts(css(".place h2")) == ["bao bar", "Éclair", "Zuni"]
  })
}

test "two restaurants can't have the same name" {
  play(() => {
    admin = signed_in("admin")
    (_, bao) = (add_place(admin, "Zuni"), add_place(admin, "Bao"))
    expect add_place(admin, " ZUNI ") fails e and e.message == "Zuni is already in the guide."
    expect change_place(admin, bao, it => { it.name = "zuni" }) fails e
      and e.message == "Zuni is already in the guide."
  })
}

test "a restaurant that was saved with a namesake can still be closed" {
  var db = empty_state()
  db.restaurants.insert("1", Restaurant { name: "Bao Bar", walk_minutes: 5 })
  db.restaurants.insert("2", Restaurant { name: "Bao  Bar", walk_minutes: 5 })
  expect checked_row(db, "2", Details { name: "Bao  Bar", walk_minutes: 5, is_shut: true }).is_shut
}

test "a coworker can't add or edit a restaurant" with test_tabs {
  play(() => {
    (ann, zuni) = (joined("ann"), add_place(signed_in("admin"), "Zuni"))
    expect not ann.open_tab("/restaurants").is_visible("Add restaurant")
    expect not ann.open_tab("/restaurants/{zuni}").is_visible("Edit details")
    expect add_place(ann, "Bao") fails e and e.kind is :forbidden
    expect change_place(ann, zuni, it => { it.is_shut = true }) fails e and e.kind is :forbidden
  })
}

test "an organizer adds a restaurant, corrects a mistake, and later closes it" with test_tabs {
  play(() => {
    tab = signed_in("admin").open_tab("/restaurants")
    tab.click("Add restaurant")
    tab.type("Name", "Baan Thai")
    tab.type("Kind of food", "Thai")
    tab.type("Minutes' walk", "400")
    tab.click("Tuesday")
    tab.click("Add")
    expect tab.is_visible("Enter a number of minutes from 0 to 120.")
    tab.type("Minutes' walk", "4")
    tab.click("Add")
    expect tab.texts(css("h1")) == ["Baan Thai"]
    expect tab.texts(css(".facts > span")) == ["Thai", "4 min walk", "Closed Tuesdays"]

    tab.click("Edit details")
    tab.click("Closed until further notice")
    tab.click("Save")
    expect tab.texts(css(".facts > span")) == ["Thai", "4 min walk", "Closed until further notice"]
  })
}

test "an edit from a screen that's out of date doesn't undo another organizer's" {
  play(() => {
    admin = signed_in("admin")
    zuni = add_place(admin, "Zuni")
    seen = admin.send(Server.restaurants.one(zuni)).details
    change_place(admin, zuni, it => { it.is_shut = true })
    late_edit = Edit.of(seen, Details { ..seen, walk_minutes: 9 })
    expect admin.send(Server.restaurants.update(zuni, late_edit)) fails e
      and e.code == "changed_elsewhere"
  })
}
