// These read the first screen back. The answers are worked out by hand from sample.tests.
import test_tabs { BrowserTab, css }
import server/scenarios { kill, start, wait }
import ./account { signed_in }
import ./group { tick }
import ./invitations { accept, invite }
import ./main { play }
import ./office { move_office }
import ./ratings { give_stars }
import ./restaurants { change_place }
import ./sample { sample_office }
import ./screens { paste_on }
import ./people
import ./guide

with scenarios, test_tabs

fn ranked_names(tab: BrowserTab) -> List<Text> { tab.texts(css(".place-name")) }

fn stars_in(tab: BrowserTab, selector: Str) -> Int { tab.count(css("{selector} .lit")) }

test "the first screen shows the ranking, everyone's order and what's untried" {
  play(() => {
    office = sample_office()
    tick(office.ann, ["ann", "bo", "cy"])
    tab = office.ann.open_tab("/")
    expect ranked_names(tab) == ["Deli", "Grill"] and tab.texts(css(".position")) == ["2"]
    expect stars_in(tab, ".best .lowest") == 4 and stars_in(tab, ".runner-up .lowest") == 2
    expect tab.texts(css(".score small")) == ["Worst served: ann and bo", "Worst served: cy"]

    expect tab.texts(css(".best .person")) == ["ann", "bo", "cy"]
    expect tab.texts(css(".best .dish")) == ["Soup", "Wrap", "Wrap"]
    expect tab.texts(css(".best .price")) == ["6.50", "9.00", "9.00"]
    expect [1, 2, 3].map(n => stars_in(tab, ".best li:nth-child({n})")) == [4, 4, 5]
    expect tab.texts(css(".best .total")) == ["Total 24.50"] and tab.count(css(".best .alert")) == 0

    expect tab.texts(css(".unranked h3")) == ["Sushi"]
    expect tab.texts(css(".reason")) == ["bo and cy haven't tried anything here."]

    tab.click(css(".runner-up summary"))
    expect tab.texts(css(".runner-up .dish")) == ["Steak", "Steak", "Salad"]
    tab.click("Copy the order for Grill")
    expect tab.copied() == "Grill\n2 × Steak (ann, bo)\n1 × Salad (cy)"
  })
}

test "README.md's first lunch comes out as it says" {
  play(() => {
    admin = signed_in("admin").open_tab("/")
    expect accept(invite(signed_in("admin"), "Bo"))
    bo = signed_in("bo").open_tab("/")
    for (place, menu, admin_stars, bo_stars) in [
      (
        "Grill",
        "Steak 20.00\nSalad 8.25",
        "5 stars for Steak",
        "1 star for Steak, 2 stars for Salad",
      ),
      ("Deli", "Soup 6.50\nWrap 9.00", "3 stars for Soup, 2 stars for Wrap", "3 stars for Wrap"),
    ] {
      admin.click("Restaurants")
      admin.click("Add restaurant")
      admin.type("Name", place)
      admin.type("Minutes' walk", "5")
      admin.click("Add")
      paste_on(admin, menu, is_whole_menu: false)
      bo.visit(admin.address())
      for label in admin_stars.split_text(", ") { admin.click(label) }
      for label in bo_stars.split_text(", ") { bo.click(label) }
    }

    admin.click("Today")
    admin.click("Everyone")
    expect ranked_names(admin) == ["Deli", "Grill"]
    expect admin.texts(css(".best :is(.person, .dish, .total)"))
      == ["Admin", "Soup", "Bo", "Wrap", "Total 15.50"]
    expect stars_in(admin, ".best .lowest") == 3 and stars_in(admin, ".runner-up .lowest") == 2
    admin.click(css(".runner-up summary"))
    expect admin.texts(css(".runner-up .dish")) == ["Steak", "Salad"]
  })
}

test "the ranking follows the group" {
  play(() => {
    tab = sample_office().cy.open_tab("/")
    expect ranked_names(tab).is_empty() and tab.is_visible("Tick who's coming")
    tab.click("ann is coming")
    expect ranked_names(tab) == ["Grill", "Sushi", "Deli"] and not tab.is_visible("New to someone")
    tab.click("bo is coming")
    expect ranked_names(tab) == ["Grill", "Deli"]
    expect tab.texts(css(".best .score small")) == ["Everyone eats this well"]
    tab.click("Admin is coming")
    expect ranked_names(tab).is_empty()
      and tab.is_visible("No open place has something for everyone")
    expect tab.texts(css(".unranked h3")) == ["Grill", "Deli", "Sushi"]
  })
}

test "a dish that's taken off the menu leaves the orders on an open screen" {
  play(() => {
    office = sample_office()
    tick(office.ann, ["ann", "bo", "cy"])
    tab = office.ann.open_tab("/")

    office.take_off("Wrap")
    wait(2s)
    expect tab.texts(css(".best .dish")) == ["Soup", "Pie", "Soup"]
    expect stars_in(tab, ".best .lowest") == 3
      and tab.texts(css(".best .total")) == ["At least 13.00"]
    expect tab.count(css(".best .alert")) == 0

    office.take_off("Pie")
    wait(2s)
    expect ranked_names(tab) == ["Grill"] and tab.has_text(css(".best .alert"), "only “If I must”")
    expect tab.texts(css(".reason"))
      == ["All that bo rated here is off the menu.", "bo and cy haven't tried anything here."]
  })
}

test "a place that's closed today is only named as closed" {
  play(() => {
    office = sample_office()
    tick(office.ann, ["ann", "bo", "cy"])
    change_place(office.admin, office.id("Deli"), it => it.closed_on.push(:monday))
    change_place(office.admin, office.id("Grill"), it => it.closed_on.push(:tuesday))
    change_place(office.admin, office.id("Sushi"), it => { it.is_shut = true })
    tab = office.ann.open_tab("/")
    expect ranked_names(tab) == ["Grill"] and not tab.is_visible("New to someone")
    expect tab.is_visible("Closed today: Deli and Sushi.")
  })
}

test "the menus, ratings and ticks are all there after a crash" {
  play(() => {
    office = sample_office()
    tick(office.ann, ["ann", "bo", "cy"])
    earlier = office.ann.send(Server.suggestions.today())
    kill()
    start([])
    expect earlier.ranked.size == 2 and office.ann.send(Server.suggestions.today()) == earlier
  })
}

test "yesterday's group plays no part in today's ranking" {
  play(() => {
    office = sample_office()
    tick(office.ann, ["bo", "cy"])
    wait(24h)
    tick(office.ann, ["ann"])
    tab = office.ann.open_tab("/")
    expect ranked_names(tab) == ["Grill", "Sushi", "Deli"]
      and tab.texts(css(".best .person")) == ["ann"]
  })
}

test "a time zone that changes the date changes the group and the closing day with it" {
  play(() => {
    sample = sample_office()
    change_place(sample.admin, sample.id("Grill"), it => it.closed_on.push(:sunday))
    tick(sample.ann, ["bo", "cy"])
    move_office(sample.admin, "Pacific/Honolulu")  // It's still Sunday there.
    tick(sample.ann, ["ann"])
    tab = sample.ann.open_tab("/")
    expect ranked_names(tab) == ["Sushi", "Deli"] and tab.is_visible("Closed today: Grill.")
    expect tab.texts(css(".best .person")) == ["ann"]
  })
}

test "rating a dish again makes it your order among equals" {
  play(() => {
    office = sample_office()
    tick(office.ann, ["cy"])
    for dish in ["Soup", "Wrap", "Soup"] {
      wait(1s)
      give_stars(office.cy, office.id(dish), 5)
      expect office.ann.send(Server.suggestions.today()).ranked[0].plates[0].dish == dish
    }
  })
}

test "someone who is disabled leaves the ranking on an open screen, but their stars stay" {
  play(() => {
    office = sample_office()
    tick(office.ann, ["ann", "bo", "cy"])
    tab = office.ann.open_tab("/")
    cy_id = copy office.ann.send(Server.group.roster()).coworkers[3].id
    office.admin.send(Server.people.set_disabled(cy_id, true))
    wait(2s)
    expect ranked_names(tab) == ["Grill", "Deli"]
    expect tab.texts(css(".best .person")) == ["ann", "bo"]
    salad = copy office.ann.send(Server.guide.menu(office.id("Grill")))[0]
    expect salad.opinions.map(it => "{it.name} {it.stars}") == ["cy 2", "bo 1"]
  })
}

test "if three or more are served worst, they're counted and not named" {
  play(() => {
    office = sample_office()
    give_stars(office.admin, office.id("Pie"), 4)
    tick(office.ann, ["Admin", "ann", "bo", "cy"])
    expect office.ann.open_tab("/").texts(css(".score small")) == ["Worst served: 3 people"]
  })
}
