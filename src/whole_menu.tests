// The answers are worked out by hand from sample.tests.
import calls { Edit }
import server/saved_state
import server/scenarios
import ./dishes { add_dish, change_dish, dish_named }
import ./guide { RatedDish }
import ./main { play }
import ./orders { going_to, place_order, placed_order }
import ./picks { pick }
import ./questions { asked }
import ./ratings { give_stars }
import ./sample { Sample }
import ./state { empty_state }

with scenarios

const new_sushi = "Roll 7.00\nMISO 4.50\nRamen 11.00"

fn would_go(office: Sample, place: Str, text: MenuText) -> List<OldDish> {
  office.admin.send(Server.whole_menu.preview(office.id(place), text))
}

fn confirm(office: Sample, place: Str, text: MenuText, told: List<OldDish>) -> Counts {
  office.admin.send(Server.whole_menu.save(office.id(place), text, Seen.of(told)))
}

fn paste(office: Sample, place: Str, text: MenuText) -> Counts {
  confirm(office, place, text, would_go(office, place, text))
}

fn rated_menu(office: Sample, place: Str) -> List<RatedDish> {
  office.ann.send(Server.guide.menu(office.id(place)))
}

fn menu_of(office: Sample, place: Str) -> List<Text> {
  rated_menu(office, place).map(rated => {
    var words: List<Text> = [rated.dish.details.name]
    if rated.dish.details.price is some(price) { words.push("{price}") }
    if not rated.dish.is_served { words.push("(off)") }
    words.join(" ")
  })
}

test "the dishes that would go are those that are served there and that no line names" {
  play(() => {
    office = going_to("Sushi")
    expect would_go(office, "Sushi", new_sushi)
      == [OldDish { id: office.id("Bento"), name: "Bento", may_delete: true }]
    expect would_go(office, "Sushi", "Soup").map(it => it.name) == ["Bento", "Miso", "Roll"]
    office.take_off("Bento")
    expect would_go(office, "Sushi", new_sushi) == []
  })
}

test "a dish that has been rated or ordered wouldn't be deleted" {
  play(() => {
    office = going_to("Sushi")
    pick(office.cy, office.id("Miso"))
    expect would_go(office, "Sushi", "Ramen").map(it => it.may_delete) == [true, true, false]
    place_order(office.cy)
    expect would_go(office, "Sushi", "Ramen").map(it => it.may_delete) == [true, false, false]
  })
}

test "a dish that's already there keeps its spelling, its description and any price not given" {
  play(() => {
    office = going_to("Deli")
    change_dish(office.admin, office.id("Deli"), "Soup", it => { it.description = "Leek" })
    office.take_off("Wrap")
    expect paste(office, "Deli", "SOUP. 7.00\n\nwrap\nWrap 1.00\npie\nTart\ntart 2.00")
      == Counts { added: 1, repriced: 1, put_back: 1 }
    expect menu_of(office, "Deli") == ["Pie", "Soup 7.00", "Tart", "Wrap 9.00"]
    expect dish_named(office.ann, office.id("Deli"), "Soup").details.description == "Leek"
  })
}

test "an old dish that was rated or ordered is only taken off, and loses nothing" {
  play(() => {
    office = going_to("Sushi")
    for dish in ["Bento", "Roll"] {
      _ = office.ann.send(Server.ratings.set_note(office.id(dish), Edit.of("", "Big")))
    }

    pick(office.cy, office.id("Miso"))
    place_order(office.cy)
    placed = placed_order(office.cy)

    expect paste(office, "Sushi", "Ramen") == Counts { added: 1, removed: 3 }
    expect menu_of(office, "Sushi") == ["Miso 4.00 (off)", "Ramen", "Roll (off)"]
    roll = rated_menu(office, "Sushi")[2]
    expect roll.my_stars == 5 and roll.my_note == "Big"
    expect placed_order(office.cy) == placed and asked(office.cy) == ["Miso"]
  })
}

test "a rating that comes or goes after the question never gets a dish deleted" {
  play(() => {
    office = going_to("Sushi")
    told = would_go(office, "Sushi", "Miso")
    give_stars(office.bo, office.id("Bento"), 2)
    give_stars(office.ann, office.id("Roll"), none)
    expect confirm(office, "Sushi", "Miso", told) == Counts { removed: 2 }
    expect menu_of(office, "Sushi") == ["Bento 12.00 (off)", "Miso 4.00", "Roll (off)"]
  })
}

type Meanwhile = one_more | one_fewer | another | renamed | same_name

test "a paste is refused if other dishes would go than were named" {
  play(() => {
    office = going_to("Sushi")
    (admin, sushi) = (copy office.admin, office.id("Sushi"))
    told = would_go(office, "Sushi", new_sushi)
    match each(Meanwhile.all) {
      :one_more => _ = add_dish(admin, sushi, "Gyoza")
      :one_fewer => office.take_off("Bento")
      :another => {
        office.take_off("Bento")
        _ = add_dish(admin, sushi, "Gyoza")
      }
      :renamed => change_dish(admin, sushi, "Bento", it => { it.name = "Gyoza" })
      :same_name => {
        admin.send(Server.dishes.delete(Seen.of(dish_named(admin, sushi, "Bento"))))
        _ = add_dish(admin, sushi, "Bento")
      }
    }

    before = rated_menu(office, "Sushi")
    expect confirm(office, "Sushi", new_sushi, told) fails e
      and e.message.starts_with("The menu has changed")
    expect rated_menu(office, "Sushi") == before
  })
}

test "a paste is accepted after changes that leave the same dishes to go" {
  play(() => {
    office = going_to("Sushi")
    told = would_go(office, "Sushi", new_sushi)
    change_dish(office.admin, office.id("Sushi"), "Bento", it => { it.price = 13.00 })
    _ = add_dish(office.admin, office.id("Sushi"), "ramen", price: 11.00)
    office.take_off("Miso")
    expect confirm(office, "Sushi", new_sushi, told)
      == Counts { repriced: 1, put_back: 1, removed: 1 }
    expect menu_of(office, "Sushi") == ["Miso 4.50", "ramen 11.00", "Roll 7.00"]
  })
}

test "a bad line, blank text, a coworker or another place's dishes change nothing" {
  play(() => {
    office = going_to("Sushi")
    (sushi, told) = (office.id("Sushi"), would_go(office, "Sushi", new_sushi))
    before = (rated_menu(office, "Sushi"), rated_menu(office, "Deli"))

    expect confirm(office, "Sushi", "{new_sushi}\n{"x".repeat(81)}", told) fails e
      and e.message.starts_with("Line 4 needs")
    expect office.ann.send(Server.whole_menu.save(sushi, new_sushi, Seen.of(told))) fails e
      and e.kind is :forbidden
    expect confirm(office, "Sushi", new_sushi, told + would_go(office, "Deli", "Tart")) fails e
      and e.message.starts_with("The menu has changed")

    // Blank text doesn't fit the call's type, so this is sent by hand.
    blank = `{"restaurant_id": "ID", "text": " ", "seen": []}`.replace("ID", sushi)
    refusal = office.admin.post("/_calls/whole_menu/save", blank)
    expect refusal.status() == 400 and refusal.contains("Paste up to")
    expect (rated_menu(office, "Sushi"), rated_menu(office, "Deli")) == before
  })
}

test "saved namesakes that are served stay, and if none is, only the oldest is put back" {
  var db = empty_state(), tx = saved_state.fake_tx("admin", Moment.epoch(), 0), counts = Counts {}
  was_served = each(true, false)
  for (id, name) in [("1", "Pad Thai"), ("2", "Pad  Thai"), ("3", "Pad Thai.")] {
    db.dishes.insert(id, Dish { restaurant_id: "zuni", name, is_served: was_served and id != "1" })
  }

  line = Line { name: "pad thai", price: 9.00 }
  expect left_out(db, "zuni", first_lines([line])) == []
  serve(edit db, edit tx, "zuni", line, edit counts)
  expect counts == if was_served { Counts { repriced: 2 } } else { Counts { put_back: 1 } }
  for (id, dish) in db.dishes_at("zuni") {
    expect dish.is_served == (was_served == (id != "1")) and (dish.price == 9.00) == dish.is_served
  }
}
