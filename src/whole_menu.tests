// The answers are worked out by hand from sample.tests.
import calls { Edit }
import test_tabs { BrowserTab, becomes_true, css }
import server/saved_state
import server/scenarios { kill, start, wait }
import ./dishes { add_dish, change_dish, dish_named }
import ./invitations { invited }
import ./main { play, race }
import ./orders { place_order, placed_order }
import ./picks { pick }
import ./questions { asked }
import ./ratings { give_stars }
import ./sample { Sample, going_to, menu_of, rated_menu }
import ./screens {
  answer_question, deli_card, menu_tab, order_on, paste_field, paste_on, question_on,
  whole_menu_box,
}
import ./state { empty_state }

with scenarios

const new_sushi = "Roll 7.00\nMISO 4.50\nRamen 11.00"

pub fn would_go(office: Sample, place: Str, text: MenuText) -> List<OldDish> {
  office.admin.send(Server.whole_menu.preview(office.id(place), text))
}

pub fn confirm(office: Sample, place: Str, text: MenuText, told: List<OldDish>) -> Counts {
  office.admin.send(Server.whole_menu.save(office.id(place), text, Seen.of(told)))
}

fn paste(office: Sample, place: Str, text: MenuText) -> Counts {
  confirm(office, place, text, would_go(office, place, text))
}

test "the dishes that would go are those that are served there and that no line names" {
  play(() => {
    office = going_to("Sushi")
    expect would_go(office, "Sushi", new_sushi)
      == [OldDish { id: office.id("Bento"), name: "Bento", may_delete: true }]
    expect would_go(office, "Sushi", "Soup").map(it => it.name) == ["Bento", "Miso", "Roll"]
    office.take_off("Bento")
    expect would_go(office, "Sushi", new_sushi) == []
  })
}

test "a dish that has been rated or ordered wouldn't be deleted" {
  play(() => {
    office = going_to("Sushi")
    pick(office.cy, office.id("Miso"))
    expect would_go(office, "Sushi", "Ramen").map(it => it.may_delete) == [true, true, false]
    place_order(office.cy)
    expect would_go(office, "Sushi", "Ramen").map(it => it.may_delete) == [true, false, false]
  })
}

test "a dish that's already there keeps its spelling, its description and any price not given" {
  play(() => {
    office = going_to("Deli")
    change_dish(office.admin, office.id("Deli"), "Soup", it => { it.description = "Leek" })
    office.take_off("Wrap")
    expect paste(office, "Deli", "SOUP. 7.00\n\nwrap\nWrap 1.00\npie\nTart\ntart 2.00")
      == Counts { added: 1, repriced: 1, put_back: 1 }
    expect menu_of(office, "Deli") == ["Pie", "Soup 7.00", "Tart", "Wrap 9.00"]
    expect dish_named(office.ann, office.id("Deli"), "Soup").details.description == "Leek"
  })
}

test "an old dish that was rated or ordered is only taken off, and loses nothing" {
  play(() => {
    office = going_to("Sushi")
    for dish in ["Bento", "Roll"] {
      _ = office.ann.send(Server.ratings.set_note(office.id(dish), Edit.of("", "Big")))
    }

    pick(office.cy, office.id("Miso"))
    place_order(office.cy)
    placed = placed_order(office.cy)

    expect paste(office, "Sushi", "Ramen") == Counts { added: 1, removed: 3 }
    expect menu_of(office, "Sushi") == ["Miso 4.00 (off)", "Ramen", "Roll (off)"]
    roll = rated_menu(office, "Sushi")[2]
    expect roll.my_stars == 5 and roll.my_note == "Big"
    expect placed_order(office.cy) == placed and asked(office.cy) == ["Miso"]
  })
}

test "a rating that comes or goes after the question never gets a dish deleted" {
  play(() => {
    office = going_to("Sushi")
    told = would_go(office, "Sushi", "Miso")
    give_stars(office.bo, office.id("Bento"), 2)
    give_stars(office.ann, office.id("Roll"), none)
    expect confirm(office, "Sushi", "Miso", told) == Counts { removed: 2 }
    expect menu_of(office, "Sushi") == ["Bento 12.00 (off)", "Miso 4.00", "Roll (off)"]
  })
}

type Meanwhile = one_more | one_fewer | another | renamed | same_name

test "a paste is refused if other dishes would go than were named" {
  play(() => {
    office = going_to("Sushi")
    (admin, sushi) = (copy office.admin, office.id("Sushi"))
    told = would_go(office, "Sushi", new_sushi)
    match each(Meanwhile.all) {
      :one_more => _ = add_dish(admin, sushi, "Gyoza")
      :one_fewer => office.take_off("Bento")
      :another => {
        office.take_off("Bento")
        _ = add_dish(admin, sushi, "Gyoza")
      }
      :renamed => change_dish(admin, sushi, "Bento", it => { it.name = "Gyoza" })
      :same_name => {
        admin.send(Server.dishes.delete(Seen.of(dish_named(admin, sushi, "Bento"))))
        _ = add_dish(admin, sushi, "Bento")
      }
    }

    before = rated_menu(office, "Sushi")
    expect confirm(office, "Sushi", new_sushi, told) fails e
      and e.message.starts_with("The menu has changed")
    expect rated_menu(office, "Sushi") == before
  })
}

test "a paste is accepted after changes that leave the same dishes to go" {
  play(() => {
    office = going_to("Sushi")
    told = would_go(office, "Sushi", new_sushi)
    change_dish(office.admin, office.id("Sushi"), "Bento", it => { it.price = 13.00 })
    _ = add_dish(office.admin, office.id("Sushi"), "ramen", price: 11.00)
    office.take_off("Miso")
    expect confirm(office, "Sushi", new_sushi, told)
      == Counts { repriced: 1, put_back: 1, removed: 1 }
    expect menu_of(office, "Sushi") == ["Miso 4.50", "ramen 11.00", "Roll 7.00"]
  })
}

test "a bad line, blank text, a coworker or another place's dishes change nothing" {
  play(() => {
    office = going_to("Sushi")
    (sushi, told) = (office.id("Sushi"), would_go(office, "Sushi", new_sushi))
    before = (rated_menu(office, "Sushi"), rated_menu(office, "Deli"))

    expect confirm(office, "Sushi", "{new_sushi}\n{"x".repeat(81)}", told) fails e
      and e.message.starts_with("Line 4 needs")
    expect office.ann.send(Server.whole_menu.save(sushi, new_sushi, Seen.of(told))) fails e
      and e.kind is :forbidden
    expect confirm(office, "Sushi", new_sushi, told + would_go(office, "Deli", "Tart")) fails e
      and e.message.starts_with("The menu has changed")

    // Blank text doesn't fit the call's type, so this is sent by hand.
    blank = `{"restaurant_id": "ID", "text": " ", "seen": []}`.replace("ID", sushi)
    refusal = office.admin.post("/_calls/whole_menu/save", blank)
    expect refusal.status() == 400 and refusal.contains("Paste at least one dish.")
    expect (rated_menu(office, "Sushi"), rated_menu(office, "Deli")) == before
  })
}

test "of two menus pasted at once, one is saved whole and the other is refused" {
  set_time_limit(120s)
  play(() => {
    office = going_to("Sushi")
    (di, _) = invited("di", :organizer)
    (organizers, texts) = ([copy office.admin, di], [new_sushi, "Roll 8.00\nGyoza"])
    saves = texts.map(text => {
      Server.whole_menu.save(office.id("Sushi"), text, Seen.of(would_go(office, "Sushi", text)))
    })

    statuses = race(2, i => organizers[i].post_call(saves[i]).status())
    expect statuses.sorted() == [200, 400]
    expect menu_of(office, "Sushi").join(", ")
      == if statuses[0] == 200 { "Miso 4.50, Ramen 11.00, Roll 7.00" } else { "Gyoza, Roll 8.00" }
  })
}

test "a rating that's given just as its dish goes is kept or refused, and never lost" {
  set_time_limit(120s)
  play(() => {
    office = going_to("Sushi")
    told = Seen.of(would_go(office, "Sushi", new_sushi))
    statuses = race(2, i => match i {
      0 => office.admin.post_call(Server.whole_menu.save(office.id("Sushi"), new_sushi, told))
      else => office.bo.post_call(Server.ratings.rate(office.id("Bento"), 4))
    }).map(reply => reply.status())

    expect statuses is [200, 200 | 404]
    kept: List<Text> = if statuses[1] == 200 { ["Bento 12.00 (off)"] } else { [] }
    expect menu_of(office, "Sushi") == kept + ["Miso 4.50", "Ramen 11.00", "Roll 7.00"]
    expect office.bo.send(Server.ratings.mine()).count(it => it.dish == "Bento") == kept.size
  })
}

test "saved namesakes that are served stay, and if none is, only the oldest is put back" {
  var db = empty_state(), tx = saved_state.fake_tx("admin", Moment.epoch(), 0), counts = Counts {}
  was_served = each(true, false)
  for (id, name) in [("1", "Pad Thai"), ("2", "Pad  Thai"), ("3", "Pad Thai.")] {
    db.dishes.insert(id, Dish { restaurant_id: "zuni", name, is_served: was_served and id != "1" })
  }

  line = Line { name: "pad thai", price: 9.00 }
  expect left_out(db, "zuni", first_lines([line])) == []
  serve(edit db, edit tx, "zuni", line, edit counts)
  expect counts == if was_served { Counts { repriced: 2 } } else { Counts { put_back: 1 } }
  for (id, dish) in db.dishes_at("zuni") {
    expect dish.is_served == (was_served == (id != "1")) and (dish.price == 9.00) == dish.is_served
  }
}

const deleting = "Each dish below will be deleted. Any notes that people have about it will be "
  + "deleted too. Taking it off the menu would keep them."

test "an organizer is asked about what goes, and can cancel or confirm" with test_tabs {
  play(() => {
    office = going_to("Sushi")
    (sushi, deli) = (rated_menu(office, "Sushi"), rated_menu(office, "Deli"))
    tab = menu_tab(office, "Sushi")
    paste_on(tab, new_sushi)
    expect question_on(tab) == "Remove 1 dish? {deleting} • Bento"
    if each(true, false) { answer_question(tab, "Cancel") } else { tab.press("escape") }
    expect question_on(tab) == "" and rated_menu(office, "Sushi") == sushi
    expect tab.value(paste_field) == new_sushi and tab.is_checked(whole_menu_box)

    tab.click("Add these")
    tab.click("Remove")
    expect tab.texts(css(".served :is(h3, .price)"))
      == ["Miso", "4.50", "Ramen", "11.00", "Roll", "7.00"]
    expect not tab.screen().contains("Bento")
    expect tab.is_visible("1 added, 2 repriced, 0 put back and 1 removed.")
    expect rated_menu(office, "Sushi")[2].my_stars == 5 and rated_menu(office, "Deli") == deli

    tab.click("Paste a menu")
    expect not tab.is_checked(whole_menu_box)
  })
}

test "closing the form while it finds out what would go changes nothing" with test_tabs {
  play(() => {
    office = going_to("Sushi")
    (before, tab) = (rated_menu(office, "Sushi"), office.admin.open_tab("/restaurants"))
    tab.click(css("a[href$='{office.id("Sushi")}']"))
    tab.set_network(:late_request(5s), only: "/_calls/whole_menu/preview")
    paste_on(tab, each(Text(new_sushi), "{new_sushi}\nBento"))
    if each(true, false) { tab.press("escape") } else { tab.back() }  // Cancel is disabled by now.
    expect not tab.is_visible("Add several dishes")
    wait(45s)
    expect question_on(tab) == "" and rated_menu(office, "Sushi") == before
  })
}

test "the box is unticked again however the form was left" with test_tabs {
  play(() => {
    tab = menu_tab(going_to("Sushi"), "Sushi")
    tab.click("Paste a menu")
    tab.type(paste_field, new_sushi)
    tab.click(whole_menu_box)
    if each(true, false) { tab.click("Cancel") } else { tab.reload() }
    tab.click("Paste a menu")
    expect not tab.is_checked(whole_menu_box)
  })
}

test "with the box unticked, nothing is asked, repriced or removed" with test_tabs {
  play(() => {
    office = going_to("Sushi")
    paste_on(menu_tab(office, "Sushi"), new_sushi, is_whole_menu: false)
    expect menu_of(office, "Sushi") == ["Bento 12.00", "Miso 4.00", "Ramen 11.00", "Roll"]
  })
}

test "new prices need no question, and pasting them again changes nothing" with test_tabs {
  play(() => {
    office = going_to("Sushi")
    tab = menu_tab(office, "Deli")
    for repriced in [2, 0] {
      paste_on(tab, "Soup\nWrap 9.50\nPie 5.00\nwrap 12.00")
      expect tab.is_visible("0 added, {repriced} repriced, 0 put back and 0 removed.")
      expect menu_of(office, "Deli") == ["Pie 5.00", "Soup 6.50", "Wrap 9.50"]
      expect deli_card(office) == (4, "Total 25.50")
    }
  })
}

test "a dish that's off the menu is put back if it's named, or else left alone" with test_tabs {
  play(() => {
    office = going_to("Sushi")
    office.take_off("Wrap")
    expect deli_card(office).0 == 3
    deli = menu_tab(office, "Deli")
    paste_on(deli, "Soup 6.50\nWrap 10.00\nPie")
    expect deli.is_visible("0 added, 0 repriced, 1 put back and 0 removed.")
    expect deli_card(office) == (4, "Total 26.50")

    office.take_off("Bento")
    sushi = menu_tab(office, "Sushi")
    paste_on(sushi, new_sushi)
    expect sushi.is_visible("1 added, 2 repriced, 0 put back and 0 removed.")
    expect sushi.texts(css(".taken-off h3")) == ["Bento"]
  })
}

test "an open order takes the new prices, and loses a pick that went" with test_tabs {
  play(() => {
    office = going_to("Sushi")
    pick(office.bo, office.id("Bento"))
    pick(office.cy, office.id("Miso"))
    if each(false, true) { give_stars(office.admin, office.id("Bento"), 3) }
    (ann, admin) = (office.ann.open_tab("/"), menu_tab(office, "Sushi"))
    paste_on(admin, new_sushi)
    admin.click("Remove")
    wait(5s)
    expect order_on(ann)
      == ["ann Roll Favorite 7.00", "bo Still to choose", "cy Miso 4.50", "At least 11.50"]
    expect ann.texts(css(".the-order li:nth-child(2) .lost")) == ["Their pick went off the menu."]
  })
}

test "the question says which dishes will only be taken off" with test_tabs {
  play(() => {
    tab = menu_tab(going_to("Sushi"), "Sushi")
    paste_on(tab, "Ramen")
    expect question_on(tab)
      == "Remove 3 dishes? {deleting} • Bento • Miso Each dish below has "
        + "been rated or ordered, so it will only be taken off the menu, and keeps its ratings and "
        + "notes. • Roll"
    tab.click("Remove")
    expect tab.is_visible("1 added, 0 repriced, 0 put back and 3 removed.")
    expect tab.texts(css(".served h3")) == ["Ramen"] and tab.texts(css(".taken-off h3")) == ["Roll"]
  })
}

test "a bad line or blank text is refused before anything is asked" with test_tabs {
  play(() => {
    office = going_to("Sushi")
    (before, tab) = (rated_menu(office, "Sushi"), menu_tab(office, "Sushi"))
    (text, message) = each(
      (
        Text("{new_sushi}\n{"x".repeat(81)}"),
        "Line 4 needs a dish's name, of up to 80 characters.",
      ),
      (Text(" \n"), "Paste at least one dish."),
      (Text("   "), "Paste at least one dish."),
    )

    paste_on(tab, text)
    expect tab.texts(css(".field-error")) == [message] and question_on(tab) == ""
    expect tab.value(paste_field) == text and rated_menu(office, "Sushi") == before
  })
}

test "a menu that changes during the question is refused, and the next try is saved once"
    with test_tabs {
  play(() => {
    office = going_to("Sushi")
    (tab, (di, _)) = (menu_tab(office, "Sushi"), invited("di", :organizer))
    paste_on(tab, new_sushi)
    _ = add_dish(di, office.id("Sushi"), "Gyoza")
    wait(5s)
    tab.click("Remove")
    expect tab.has_text(css(".form-error"), "The menu has changed")
    expect menu_of(office, "Sushi") == ["Bento 12.00", "Gyoza", "Miso 4.00", "Roll"]

    tab.click("Add these")
    expect question_on(tab) == "Remove 2 dishes? {deleting} • Bento • Gyoza"
    tab.set_network(:lost_reply(1))
    tab.click("Remove")
    expect becomes_true(45s, () => tab.is_visible("1 added, 2 repriced, 0 put back and 2 removed."))
    kill()
    start([])
    expect menu_of(office, "Sushi") == ["Miso 4.50", "Ramen 11.00", "Roll 7.00"]
  })
}
