import calls { Edit, Seen }
import test_tabs { BrowserTab, css }
import server/scenarios { TestClient, move_clock, wait }
import ./dishes { add_dish }
import ./group { names_coming, tick }
import ./lunches { go_to }
import ./main { play, race }
import ./office { move_office }
import ./orders { dishes_in_order, open_order, place_order, reopen_order }
import ./people { id_of }
import ./ratings { give_stars }
import ./sample { Sample, going_to }
import ./screens { answer_question, order_on, question_on }
import ./suggestions

with scenarios

pub fn pick(client: TestClient, dish_id: Text?) {
  client.send(Server.picks.set(client.send(Server.group.roster()).day, dish_id))
}

fn pick_on(tab: BrowserTab, dish: Str) {
  tab.click("Pick your dish")
  tab.click(css(".choice .name", text: dish))
}

test "people pick at a place that's new to them, and every screen follows" with test_tabs {
  play(() => {
    office = going_to("Sushi")
    (ann, bo, cy) = (office.ann.open_tab("/"), office.bo.open_tab("/"), office.cy.open_tab("/"))
    bo.click("Pick your dish")
    expect bo.texts(css(".choice .name")) == ["Roll", "Bento", "Miso"]
    bo.click(css(".choice .name", text: "Bento"))
    pick_on(ann, "Bento")
    expect order_on(ann)
      == ["ann Bento 12.00", "bo Bento 12.00", "cy Still to choose", "At least 24.00"]
    ann.click("Copy the order for Sushi")
    expect ann.copied() == "Sushi\n2 × Bento (ann, bo)\nStill to choose: cy"

    pick_on(cy, "Miso")
    wait(5s)
    expect order_on(ann) == ["ann Bento 12.00", "bo Bento 12.00", "cy Miso 4.00", "Total 28.00"]
    expect ann.texts(css(".unranked h3")) == ["Sushi"]
  })
}

test "a pick changes the order but not the ranking's card, and can be changed or cleared"
    with test_tabs {
  play(() => {
    office = going_to("Deli")
    tab = office.ann.open_tab("/")
    pick_on(tab, "Wrap")
    expect order_on(tab)
      == ["ann Wrap 9.00", "bo Wrap Favorite 9.00", "cy Wrap Favorite 9.00", "Total 27.00"]
    expect tab.texts(css(".best .dish")) == ["Soup", "Wrap", "Wrap"]
      and tab.count(css(".best .lowest .lit")) == 4

    tab.click("Change your pick")
    expect tab.texts(css(".choice[aria-pressed=true] .name")) == ["Wrap"]
    tab.click(css(".choice .name", text: "Pie"))
    expect order_on(tab)[0] == "ann Pie"
    tab.click("Clear your pick")
    expect order_on(tab)[0] == "ann Soup Favorite 6.50"
    expect not office.admin.open_tab("/").is_visible("Pick your dish")
  })
}

test "the list has what's served, by its average and then its name, with your stars and note"
    with test_tabs {
  play(() => {
    office = going_to("Deli")
    for name in ["Zest", "apple", "Tart", "Gone"] {
      id = add_dish(office.admin, office.id("Deli"), name)
      if name is "Tart" | "Gone" { give_stars(office.admin, id, 4) }
      if name == "Gone" { office.admin.send(Server.dishes.set_served(id, false)) }
    }

    _ = office.ann.send(Server.ratings.set_note(office.id("Soup"), Edit.of("", "No salt")))
    tab = office.ann.open_tab("/")
    tab.click("Pick your dish")
    expect tab.texts(css(".choice .name")) == ["Tart", "Wrap", "Soup", "Pie", "apple", "Zest"]
    expect tab.texts(css(".choice .average"))[..5] == [
      "4.0 from 1 person", "4.0 from 3 people", "3.5 from 2 people", "3.0 from 1 person",
      "No ratings yet",
    ]
    expect tab.texts(css(".choice .price")) == ["9.00", "6.50"]
    expect [1, 2, 3, 4].map(n => tab.count(css(".choice:nth-child({n}) .lit"))) == [0, 3, 4, 0]
    expect tab.texts(css(".choice:nth-child(3) .note")) == ["No salt"]
  })
}

test "the list compares averages before they're rounded" with test_tabs {
  play(() => {
    office = going_to("Deli")
    give_stars(office.admin, office.id("Soup"), 3)
    give_stars(office.admin, office.id("Pie"), 4)
    for person in [office.ann, office.cy] { give_stars(person, office.id("Pie"), 3) }
    tab = office.ann.open_tab("/")
    tab.click("Pick your dish")
    expect tab.texts(css(".choice .name")) == ["Wrap", "Soup", "Pie"]
    expect tab.texts(css(".choice .average"))[1..] == ["3.3 from 3 people", "3.3 from 4 people"]
  })
}

test "a pick that goes off the menu doesn't come back, and its line says so" with test_tabs {
  play(() => {
    office = going_to("Deli")
    (ann, cy) = (office.ann.open_tab("/"), office.cy.open_tab("/"))
    pick_on(cy, "Soup")
    expect order_on(cy)[3] == "Total 22.00"
    office.take_off("Soup")
    wait(5s)
    expect order_on(ann)
      == ["ann Wrap Favorite 9.00", "bo Wrap Favorite 9.00", "cy Wrap Favorite 9.00", "Total 27.00"]
    expect ann.texts(css(".the-order li:nth-child(3) .lost")) == ["Their pick went off the menu."]

    office.admin.send(Server.dishes.set_served(office.id("Soup"), true))
    wait(5s)
    expect order_on(cy)
      == ["ann Soup Favorite 6.50", "bo Wrap Favorite 9.00", "cy Wrap Favorite 9.00", "Total 24.50"]
    expect cy.texts(css(".lost")) == ["Your pick went off the menu."]
    pick_on(cy, "Wrap")
    expect cy.count(css(".lost")) == 0
  })
}

test "a pick takes the place of a favorite, until it's changed or cleared" {
  play(() => {
    office = going_to("Deli")
    (ranking, ratings) =
      (office.ann.send(Server.suggestions.today()), office.ann.send(Server.ratings.mine()))
    for (dish, expected) in [("Wrap", "Wrap, Wrap, Wrap"), ("Pie", "Pie, Wrap, Wrap")] {
      pick(office.ann, office.id(dish))
      expect dishes_in_order(office.bo) == expected
      expect office.ann.send(Server.suggestions.today()) == ranking
      expect office.ann.send(Server.ratings.mine()) == ratings
    }

    pick(office.ann, none)
    expect dishes_in_order(office.bo) == "Soup, Wrap, Wrap"
  })
}

test "only someone who is going can pick, and only what the chosen place serves today" {
  play(() => {
    office = going_to("Deli")
    (monday, wrap) = (office.ann.send(Server.group.roster()).day, office.id("Wrap"))
    office.take_off("Pie")
    expect pick(office.ann, office.id("Steak")) fails e
      and e.message.starts_with("Steak isn't from")
    expect pick(office.ann, office.id("Pie")) fails e and e.message == "Pie is off the menu."
    expect pick(office.admin, wrap) fails e and e.message == "Tick yourself as coming first."
    expect dishes_in_order(office.bo) == "Soup, Wrap, Wrap"

    wait(24h)
    tick(office.ann, ["ann"])
    expect pick(office.ann, wrap) fails e and e.message.starts_with("Wrap isn't from")
    go_to(office.ann, office.id("Deli"))
    expect pick(office.bo, wrap) fails e and e.message == "Tick yourself as coming first."
    expect office.ann.send(Server.picks.set(monday, wrap)) fails e
      and e.message.starts_with("That was another day's lunch.")
  })
}

type Reason = unticked | disabled | changed_plan | undone_plan | new_date | next_day

test "a pick is dropped for good when its person, its plan or its day goes" {
  play(() => {
    office = going_to("Deli")
    (admin, ann_id) = (copy office.admin, id_of(office.admin, "ann"))
    pick(office.ann, office.id("Wrap"))
    match each(Reason.all) {
      :unticked => tick(office.bo, ["ann"], is_coming: false)
      :disabled => for is_disabled in [true, false] {
        admin.send(Server.people.set_disabled(ann_id, is_disabled))
      }
      :changed_plan => go_to(office.bo, office.id("Grill"))
      :undone_plan => go_to(office.bo, none)
      :new_date => for zone in ["Pacific/Honolulu", "UTC"] { move_office(admin, zone) }
      :next_day => wait(24h)
    }

    tick(office.bo, ["ann", "bo", "cy"])
    go_to(office.bo, office.id("Deli"))
    expect dishes_in_order(office.bo) == "Soup, Wrap, Wrap"
    expect open_order(office.bo).lost_their_pick == []
  })
}

test "a pick outlasts changes that leave its person, its plan and its dish as they were" {
  play(() => {
    office = going_to("Deli")
    pick(office.ann, office.id("Wrap"))
    tick(office.bo, ["ann"])
    tick(office.bo, ["cy"], is_coming: false)
    go_to(office.bo, office.id("Deli"))
    move_office(office.admin, "Europe/London")
    office.take_off("Pie")
    office.admin.send(Server.dishes.set_served(office.id("Wrap"), true))
    expect dishes_in_order(office.bo) == "Wrap, Wrap"
  })
}

test "a pick is dropped when its dish is deleted" {
  play(() => {
    office = going_to("Sushi")
    pick(office.bo, office.id("Bento"))
    office.admin.send(
      Server.dishes.delete(Seen.of(dishes.first_dish(office.admin, office.id("Sushi"))))
    )
    expect dishes_in_order(office.bo) == "Roll, -, -"
    expect open_order(office.ann).lost_their_pick == [id_of(office.admin, "bo")]
  })
}

test "a pick that's made just as its dish, its person or its plan goes never comes back" {
  set_time_limit(120s)
  play(() => {
    office = going_to("Deli")
    (pie, going) = (office.id("Pie"), each("dish", "person", "plan"))
    picking = Server.picks.set(office.ann.send(Server.group.roster()).day, pie)
    _ = race(2, i => match (i, going) {
      (0, _) => expect office.ann.post_call(picking).status() is 200 | 400
      (_, "dish") => office.take_off("Pie")
      (_, "person") => tick(office.bo, ["ann"], is_coming: false)
      else => go_to(office.bo, office.id("Grill"))
    })

    office.admin.send(Server.dishes.set_served(pie, true))
    tick(office.bo, ["ann"])
    go_to(office.bo, office.id("Deli"))
    expect dishes_in_order(office.bo) == "Soup, Wrap, Wrap"
  })
}

const presses: List<Text> = ["Nobody", "Undo", "Go here instead: Sushi"]

// Says who is ticked, and where they're going.
fn plan_of(office: Sample) -> Text {
  place = office.ann.send(Server.lunches.plans()).today?.place.details.name
  "{names_coming(office.ann).join(", ")} to {place else "nowhere"}"
}

const plans_after: List<Text> = [" to Deli", "ann, bo, cy to nowhere", "ann, bo, cy to Sushi"]

test "a press that would drop picks asks first, and names whose they are" with test_tabs {
  play(() => {
    office = going_to("Deli")
    pick(office.bo, office.id("Pie"))
    pick(office.cy, office.id("Soup"))
    (tab, i) = (office.ann.open_tab("/"), each(0..presses.size))
    tab.click(presses[i])
    title = ["Untick everyone?", "Undo the choice of Deli?", "Go to Sushi instead?"][i]
    expect question_on(tab) == "{title} That drops what bo and cy picked."

    if each(true, false) { answer_question(tab, "Cancel") } else { tab.press("escape") }
    expect question_on(tab) == "" and tab.is_visible("3 of 4")
    expect plan_of(office) == "ann, bo, cy to Deli"
      and dishes_in_order(office.bo) == "Soup, Pie, Soup"

    tab.click(presses[i])
    answer_question(tab, "Drop the picks")
    expect plan_of(office) == plans_after[i]
    tick(office.ann, ["ann", "bo", "cy"])
    go_to(office.ann, office.id("Deli"))
    expect dishes_in_order(office.bo) == "Soup, Wrap, Wrap"
  })
}

test "with no picks, a press asks nothing" with test_tabs {
  play(() => {
    office = going_to("Deli")
    (tab, i) = (office.ann.open_tab("/"), each(0..presses.size))
    tab.click(presses[i])
    expect question_on(tab) == "" and plan_of(office) == plans_after[i]
  })
}

test "unticking one person asks nothing, and drops their pick" with test_tabs {
  play(() => {
    office = going_to("Deli")
    pick(office.bo, office.id("Pie"))
    tab = office.ann.open_tab("/")
    tab.click("bo is coming")
    expect question_on(tab) == "" and plan_of(office) == "ann, cy to Deli"
    tab.click("bo is coming")
    expect dishes_in_order(office.bo) == "Soup, Wrap, Wrap"
  })
}

test "your own pick is asked about, but not one that's lost or in a placed order" with test_tabs {
  play(() => {
    office = going_to("Deli")
    pick(office.ann, office.id("Pie"))
    tab = office.ann.open_tab("/")
    tab.click("Nobody")
    expect question_on(tab) == "Untick everyone? That drops what ann picked."
    answer_question(tab, "Cancel")

    if each(true, false) { office.take_off("Pie") } else { place_order(office.bo) }
    wait(5s)
    tab.click("Nobody")
    expect question_on(tab) == "" and plan_of(office) == " to Deli"
  })
}

test "confirming also drops a pick that was made during the question" with test_tabs {
  play(() => {
    office = going_to("Deli")
    pick(office.bo, office.id("Pie"))
    tab = office.ann.open_tab("/")
    tab.click("Undo")
    pick(office.cy, office.id("Soup"))
    wait(5s)
    expect question_on(tab) == "Undo the choice of Deli? That drops what bo picked."

    answer_question(tab, "Drop the picks")
    tab.click("Let's go here: Deli")
    expect pickers(office) == [] and dishes_in_order(office.bo) == "Soup, Wrap, Wrap"
  })
}

test "a plan that changes during the question stands, with its picks" with test_tabs {
  play(() => {
    office = going_to("Deli")
    pick(office.bo, office.id("Pie"))
    tab = office.ann.open_tab("/")
    tab.click(presses[each(1, 2)])
    go_to(office.bo, office.id("Grill"))
    pick(office.bo, office.id("Salad"))
    wait(5s)
    answer_question(tab, "Drop the picks")
    expect tab.screen().contains("Someone has just changed the plan.")
    expect plan_of(office) == "ann, bo, cy to Grill" and pickers(office).size == 1
  })
}

test "a question goes with its button, and then nothing changes" with test_tabs {
  play(() => {
    office = going_to("Deli")
    pick(office.bo, office.id("Pie"))
    tab = office.ann.open_tab("/")
    tab.click("Go here instead: Sushi")
    if each(true, false) {
      place_order(office.bo)
    } else {
      for client in [copy office.bo, copy office.cy] { give_stars(client, office.id("Roll"), 5) }
    }

    wait(5s)
    expect question_on(tab) == "" and plan_of(office) == "ann, bo, cy to Deli"
    expect tab.texts(css(".the-order .dish")) == ["Soup", "Pie", "Wrap"]
  })
}

test "a question that's left open overnight changes nothing on the next day" with test_tabs {
  play(() => {
    office = going_to("Deli")
    pick(office.bo, office.id("Pie"))
    tab = office.ann.open_tab("/")
    tab.click(presses[each(0..presses.size)])
    move_clock(24h)
    tick(office.bo, ["ann", "bo", "cy"])
    go_to(office.bo, office.id("Deli"))
    wait(5s)
    answer_question(tab, "Drop the picks")
    expect tab.screen().contains("That was another day's lunch.")
    expect plan_of(office) == "ann, bo, cy to Deli"
  })
}

// Returns the ids of those whose picks stand.
fn pickers(office: Sample) -> List<Text> {
  some(:open(open)) = office.ann.send(Server.orders.today()) else return []
  open.have_picked
}

// Moves the focus on through the screen's buttons, passing over this many.
fn focus_button(tab: BrowserTab, number: Int) {
  for _ in 0..=number {
    tab.press("tab")
    while tab.count(css("main button:focus")) == 0 { tab.press("tab") }
  }
}

test "no button drops a pick unasked, and a question names just whose would go" with test_tabs {
  set_time_limit(120s)
  play(() => {
    (place, dish) = each(("Deli", "Pie"), ("Sushi", "Miso"))
    (office, picking) = (going_to(place), each(0..3))
    everyone = [("cy", copy office.cy), ("ann", copy office.ann)]
    people = everyone[..picking]
    tab = office.admin.open_tab("/")
    tab.click(css(".runner-up summary"))
    for number in 0..tab.count(css("main button:enabled")) {
      tick(office.ann, ["ann", "bo", "cy"])
      tick(office.ann, ["Admin"], is_coming: false)
      go_to(office.ann, office.id(place))
      for (_, client) in people { pick(client, office.id(dish)) }
      tab.reload()
      tab.click(css(".runner-up summary"))
      focus_button(tab, number)
      tab.press("enter")

      if office.ann.send(Server.lunches.plans()).decision.is_ordered { reopen_order(office.ann) }
      expect pickers(office).size == picking
      if question_on(tab) != "" {
        named = ["ann", "bo", "cy", "Admin"].filter(name => question_on(tab).contains(" {name} "))
        expect picking > 0 and named == people.map(it => it.0).sorted()
        answer_question(tab, "Drop the picks")
        expect pickers(office) == []
      }
    }
  })
}
