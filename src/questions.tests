import calls { Seen }
import test_tabs { css }
import server/scenarios { TestClient, kill, start, wait }
import ./dishes { change_dish, dish_named }
import ./group { tick }
import ./lunches { go_to }
import ./main { play }
import ./orders { place_order, placed_order, reopen_order }
import ./picks { pick }
import ./ratings
import ./restaurants { change_place }
import ./sample { Sample, going_to, ordered_sushi }
import ./screens { order_on }

with scenarios

pub fn asked(client: TestClient) -> List<Text> {
  client.send(Server.questions.mine()).map(it => it.dish)
}

fn cy_orders_alone(office: Sample, dish: Str) {
  tick(office.cy, ["cy"])
  go_to(office.cy, office.id("Sushi"))
  pick(office.cy, office.id(dish))
  place_order(office.cy)
}

test "each person is asked about their own unrated dish, and the answers rank the place"
    with test_tabs {
  play(() => {
    office = ordered_sushi()
    wait(24h)
    (ann, bo, cy) = (office.ann.open_tab("/"), office.bo.open_tab("/"), office.cy.open_tab("/"))
    expect ann.count(css(".questions")) == 0 and asked(office.admin) == []
    expect bo.texts(css(".questions h3")) == ["How was the Bento at Sushi?"]
    expect cy.texts(css(".questions h3")) == ["How was the Miso at Sushi?"]

    bo.click("4 stars for Bento")
    cy.click("5 stars for Miso")
    expect bo.count(css(".questions")) == 0 and cy.count(css(".questions")) == 0
    expect cy.is_visible("You gave the Miso 5 stars.")
    tick(office.ann, ["ann", "bo", "cy"])
    wait(5s)
    expect ann.texts(css(".place-name")) == ["Sushi", "Deli", "Grill"]
    expect [1, 2, 3].map(n => ann.count(css(".best li:nth-child({n}) .lit"))) == [5, 4, 5]
  })
}

test "a question has the names as they are now, though the placed order keeps its own"
    with test_tabs {
  play(() => {
    office = going_to("Deli")
    pick(office.ann, office.id("Pie"))
    place_order(office.bo)
    change_place(office.admin, office.id("Deli"), it => { it.name = "Diner" })
    change_dish(office.admin, office.id("Deli"), "Pie", it => { it.name = "Quiche" })

    tab = office.ann.open_tab("/")
    expect placed_order(office.ann).order.restaurant == "Deli" and order_on(tab)[0] == "ann Pie"
    expect tab.texts(css(".questions h3")) == ["How was the Quiche at Diner?"]
  })
}

test "a question lasts for seven days, even if its dish is off the menu" {
  play(() => {
    office = ordered_sushi()
    office.take_off("Bento")
    for _ in 0..7 {
      expect asked(office.bo) == ["Bento"]
      wait(24h)
    }

    expect asked(office.bo) == []
  })
}

test "Skip rates nothing, and lasts until they have the dish on a later day" with test_tabs {
  play(() => {
    office = ordered_sushi()
    ratings_before = office.cy.send(Server.ratings.mine())
    wait(each(0h, 24h))
    tab = office.cy.open_tab("/")
    tab.click("Skip the Miso")
    expect tab.count(css(".questions")) == 0
    tab.close()
    kill()
    start([])
    expect asked(office.cy) == [] and asked(office.bo) == ["Bento"]
    expect office.cy.send(Server.ratings.mine()) == ratings_before

    if office.cy.send(Server.group.roster()).day.weekday() == 1 { wait(24h) }
    cy_orders_alone(office, "Miso")
    expect asked(office.cy) == ["Miso"]
  })
}

test "each dish is asked about once, latest first" {
  play(() => {
    office = ordered_sushi()
    for (dish, expected) in [
      ("Bento", "Bento, Miso"), ("Roll", "Roll, Bento, Miso"), ("Miso", "Miso, Roll, Bento"),
    ] {
      wait(24h)
      cy_orders_alone(office, dish)
      expect asked(office.cy).join(", ") == expected
    }
  })
}

test "a late Skip neither skips a later lunch nor brings one back, and an early one is refused" {
  play(() => {
    office = ordered_sushi()
    (miso, monday) = (office.id("Miso"), office.cy.send(Server.group.roster()).day)
    tuesday = monday.plus_days(1) else never
    expect office.cy.send(Server.questions.skip(miso, tuesday)) fails e and e.kind is :invalid
    wait(24h)
    cy_orders_alone(office, "Miso")
    office.cy.send(Server.questions.skip(miso, monday))
    expect asked(office.cy) == ["Miso"]
    for day in [tuesday, monday] { office.cy.send(Server.questions.skip(miso, day)) }
    expect asked(office.cy) == []
  })
}

test "only a placed order brings questions, and placing it again doesn't undo a Skip" {
  play(() => {
    office = going_to("Sushi")
    for person in [office.bo, office.cy] { pick(person, office.id("Bento")) }
    expect asked(office.bo) == []
    place_order(office.ann)
    office.cy.send(
      Server.questions.skip(office.id("Bento"), office.cy.send(Server.group.roster()).day)
    )
    reopen_order(office.ann)
    expect asked(office.bo) == []
    place_order(office.ann)
    expect asked(office.bo) == ["Bento"] and asked(office.cy) == []

    reopen_order(office.ann)
    office.admin.send(
      Server.dishes.delete(Seen.of(dish_named(office.admin, office.id("Sushi"), "Bento")))
    )
    expect scenarios.stored_rows("skips").is_empty()
  })
}
