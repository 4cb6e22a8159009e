// A small office for scenes to start from. The stars are Ann's, Bo's and Cy's.
//
//     Grill   Steak  20.00   5 5 1      Deli   Soup   6.50   4 - 3
//             Salad   8.25   - 1 2             Wrap   9.00   3 4 5
//     Sushi   Roll       -   5 - -             Pie       -   - 3 -
//             Miso    4.00   - - -
//             Bento  12.00   - - -
import server/scenarios { TestClient }
import ./account { joined, signed_in }
import ./dishes { add_dish }
import ./group { tick }
import ./guide { RatedDish }
import ./lunches { go_to }
import ./orders { place_order }
import ./picks { pick }
import ./ratings { give_stars }
import ./restaurants { add_place }
import ./rows { Price }

// `ids` has those of the restaurants and the dishes, by name.
pub data Sample {
  admin: TestClient,
  ann: TestClient,
  bo: TestClient,
  cy: TestClient,
  ids: Map<Text, Text> = Map(),
}

pub fn sample_office() -> Sample {
  var office = Sample {
    admin: signed_in("admin"),
    ann: joined("ann"),
    bo: joined("bo"),
    cy: joined("cy"),
  }

  for name in ["Grill", "Deli", "Sushi"] { office.ids[name] = add_place(office.admin, name) }
  office.serve("Grill", "Steak", 20.00, [5, 5, 1])
  office.serve("Grill", "Salad", 8.25, [0, 1, 2])
  office.serve("Deli", "Soup", 6.50, [4, 0, 3])
  office.serve("Deli", "Wrap", 9.00, [3, 4, 5])
  office.serve("Deli", "Pie", none, [0, 3, 0])
  office.serve("Sushi", "Roll", none, [5, 0, 0])
  office.serve("Sushi", "Miso", 4.00, [0, 0, 0])
  office.serve("Sushi", "Bento", 12.00, [0, 0, 0])
  office
}

// Ann, Bo and Cy are ticked, and have chosen this place.
pub fn going_to(place: Str) -> Sample {
  office = sample_office()
  tick(office.ann, ["ann", "bo", "cy"])
  go_to(office.ann, office.id(place))
  office
}

// Ann's Roll, Bo's Bento and Cy's Miso have been ordered.
pub fn ordered_sushi() -> Sample {
  office = going_to("Sushi")
  pick(office.bo, office.id("Bento"))
  pick(office.cy, office.id("Miso"))
  place_order(office.ann)
  office
}

pub fn Sample.id(self, name: Str) -> Text { @ids.get(name) else panic("that isn't in the sample") }

pub fn Sample.take_off(self, dish: Str) { @admin.send(Server.dishes.set_served(@id(dish), false)) }

fn Sample.serve(edit self, place: Str, dish: Str, price: Price?, stars: [Int]) {
  @ids[dish] = add_dish(@admin, @id(place), dish, price: price)
  for i, person in [copy @ann, copy @bo, copy @cy] {
    if stars[i] > 0 { give_stars(person, @id(dish), stars[i]) }
  }
}

pub fn rated_menu(office: Sample, place: Str) -> List<RatedDish> {
  office.ann.send(Server.guide.menu(office.id(place)))
}

// Returns each dish with its price, as in "Soup 6.50" or "Pie (off)".
pub fn menu_of(office: Sample, place: Str) -> List<Text> {
  rated_menu(office, place).map(rated => {
    var words: List<Text> = [rated.dish.details.name]
    if rated.dish.details.price is some(price) { words.push("{price}") }
    if not rated.dish.is_served { words.push("(off)") }
    words.join(" ")
  })
}
