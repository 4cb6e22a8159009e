// The answers are worked out by hand from sample.tests.
import server/scenarios
import ./main { play }
import ./orders { going_to, place_order }
import ./picks { pick }
import ./sample { Sample }

with scenarios

const new_sushi = "Roll 7.00\nMISO 4.50\nRamen 11.00"

fn would_go(office: Sample, place: Str, text: MenuText) -> List<OldDish> {
  office.admin.send(Server.whole_menu.preview(office.id(place), text))
}

test "the dishes that would go are those that are served there and that no line names" {
  play(() => {
    office = going_to("Sushi")
    expect would_go(office, "Sushi", new_sushi)
      == [OldDish { id: office.id("Bento"), name: "Bento", may_delete: true }]
    expect would_go(office, "Sushi", "Soup").map(it => it.name) == ["Bento", "Miso", "Roll"]
    office.take_off("Bento")
    expect would_go(office, "Sushi", new_sushi) == []
  })
}

test "a dish that has been rated or ordered wouldn't be deleted" {
  play(() => {
    office = going_to("Sushi")
    pick(office.cy, office.id("Miso"))
    expect would_go(office, "Sushi", "Ramen").map(it => it.may_delete) == [true, true, false]
    place_order(office.cy)
    expect would_go(office, "Sushi", "Ramen").map(it => it.may_delete) == [true, false, false]
  })
}
