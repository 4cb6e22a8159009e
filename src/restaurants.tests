import test_tabs { css }
import server/scenarios { TestClient }
import ./account { joined, signed_in }
import ./main { play }

with scenarios

pub fn add_place(organizer: TestClient, name: Str, walk_minutes: Int = 5) -> Text {
  organizer.send(Server.restaurants.add(Details { name, walk_minutes }))
}

test "restaurants are listed by name, whatever their case or accents" with test_tabs {
  play(() => {
    (admin, tab) = (signed_in("admin"), joined("ann").open_tab("/"))
    expect tab.is_visible("There are no restaurants yet.")
    for name in ["Zuni", "Éclair", "bao bar"] { _ = add_place(admin, name) }
    tab.reload()
    expect tab.texts(css(".place h2")) == ["bao bar", "Éclair", "Zuni"]
  })
}

test "a restaurant can't be added twice" {
  play(() => {
    admin = signed_in("admin")
    _ = add_place(admin, "Zuni")
    expect add_place(admin, " ZUNI ") fails e and e.message == "Zuni is already in the guide."
  })
}

test "a coworker can't add a restaurant" {
  play(() => {
    expect add_place(joined("ann"), "Zuni") fails e and e.kind is :forbidden
  })
}
