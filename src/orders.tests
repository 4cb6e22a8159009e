// These read the order back from the first screen. The answers are worked out by hand from
// sample.tests.
import calls { Edit }
import test_tabs { BrowserTab, css }
import server/scenarios { TestClient, wait }
import ./dishes { add_dish }
import ./group { tick }
import ./lunches { go_to }
import ./main { play }
import ./sample { Sample, sample_office }
import ./ratings

with scenarios

// Ann, Bo and Cy are going to this place. Sushi also has Miso at 4.00 and Bento at 12.00.
pub fn going_to(place: Str) -> Sample {
  var office = sample_office()
  office.ids["Miso"] = add_dish(office.admin, office.id("Sushi"), "Miso", price: 4.00)
  office.ids["Bento"] = add_dish(office.admin, office.id("Sushi"), "Bento", price: 12.00)
  tick(office.ann, ["ann", "bo", "cy"])
  go_to(office.ann, office.id(place))
  office
}

pub fn open_order(client: TestClient) -> OpenOrder {
  client.send(Server.orders.today()) else panic("no place is chosen")
}

pub fn dishes_in_order(client: TestClient) -> Text {
  open_order(client).order.lines.map(line => Text(line.dish?.name else "-")).join(", ")
}

// Returns each line of the order that's on the screen, and then its total.
pub fn order_on(tab: BrowserTab, within: Str = ".the-order") -> List<Text> {
  lines = List.filled_by(tab.count(css("{within} li")), i => {
    parts = ":is(.person, .dish, .badge, .price)"
    tab.texts(css("{within} li:nth-child({i + 1}) {parts}")).join(" ")
  })

  lines + tab.texts(css("{within} .total"))
}

test "the order has everyone's favorite, and follows the group and the plan" with test_tabs {
  play(() => {
    office = going_to("Deli")
    tab = office.ann.open_tab("/")
    expect order_on(tab)
      == ["ann Soup Favorite 6.50", "bo Wrap Favorite 9.00", "cy Wrap Favorite 9.00", "Total 24.50"]
    tab.click("cy is coming")
    tab.click("Admin is coming")
    expect order_on(tab) == [
      "Admin Still to choose",
      "ann Soup Favorite 6.50",
      "bo Wrap Favorite 9.00",
      "At least 15.50",
    ]
    office.take_off("Wrap")
    tab.click("Admin is coming")
    expect order_on(tab) == ["ann Soup Favorite 6.50", "bo Pie Favorite", "At least 6.50"]
    tab.click("Nobody")
    expect order_on(tab) == [] and tab.is_visible("Nobody is going yet.")
    tab.click("Undo")
    expect tab.count(css(".the-order")) == 0
  })
}

test "a place that isn't ranked has an order, whose copy names those still to choose"
    with test_tabs {
  play(() => {
    tab = going_to("Sushi").bo.open_tab("/")
    expect order_on(tab)
      == ["ann Roll Favorite", "bo Still to choose", "cy Still to choose", "At least 0.00"]
    tab.click("Copy the order for Sushi")
    expect tab.copied() == "Sushi\n1 × Roll (ann)\nStill to choose: bo, cy"
  })
}

test "while a place is chosen, only its order can be copied" with test_tabs {
  play(() => {
    tab = going_to("Deli").ann.open_tab("/")
    tab.click(css(".runner-up summary"))
    copying = css("button", text: "Copy the order")
    expect tab.count(copying) == 1
    tab.click(css(".the-order button", text: "Copy the order"))
    expect tab.copied() == "Deli\n1 × Soup (ann)\n2 × Wrap (bo, cy)"
    tab.click("Undo")
    expect tab.count(copying) == 2
  })
}

test "only your own line has a note, which is about the dish on it" with test_tabs {
  play(() => {
    office = going_to("Deli")
    for (dish, note) in [("Wrap", "No onion"), ("Soup", "Too salty")] {
      _ = office.bo.send(Server.ratings.set_note(office.id(dish), Edit.of("", note)))
    }

    (bo, cy) = (office.bo.open_tab("/"), office.cy.open_tab("/"))
    expect bo.texts(css(".the-order .note")) == ["No onion"]
    expect bo.texts(css(".the-order li:nth-child(2) .note")) == ["No onion"]
    expect not cy.received_text().contains("No onion")
  })
}
