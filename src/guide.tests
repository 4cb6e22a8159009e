import test_tabs { css }
import server/scenarios
import ./main { play }
import ./restaurants { change_place }
import ./sample { sample_office }

with scenarios, test_tabs

test "each restaurant shows what you'd order, and how much of its menu you've rated" {
  play(() => {
    office = sample_office()
    for dish in ["Wrap", "Miso", "Bento"] { office.take_off(dish) }
    tab = office.bo.open_tab("/restaurants")
    expect tab.texts(css(".place h2")) == ["Deli", "Grill", "Sushi"]
    expect tab.texts(css(".favorite strong")) == ["Pie", "Steak"]
    expect [1, 2, 3].map(n => tab.count(css(".place:nth-child({n}) .lit"))) == [3, 5, 0]
    expect tab.texts(css(".tried"))
      == ["You've rated 1 of 2 dishes", "You've rated 2 of 2 dishes", "You've rated 0 of 1 dish"]
  })
}

test "a search finds a place by its name, its kind of food or a dish that it still serves" {
  play(() => {
    office = sample_office()
    office.take_off("Wrap")
    change_place(office.admin, office.id("Sushi"), it => { it.cuisine = "Japanese" })
    tab = office.bo.open_tab("/restaurants")
    for (typed, found) in [("gri", "Grill"), ("japan", "Sushi"), ("soup ", "Deli")] {
      tab.type("Search", typed)
      expect tab.texts(css(".place h2")) == [found]
    }

    tab.type("Search", "wrap")
    expect tab.is_visible("No restaurant or dish matches that.")
  })
}
