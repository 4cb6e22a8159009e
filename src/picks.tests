import calls { Seen }
import server/scenarios { TestClient, wait }
import ./dishes
import ./group { tick }
import ./guide
import ./lunches { go_to }
import ./main { play, race }
import ./office { move_office }
import ./orders { dishes_in_order, going_to, open_order }
import ./people { id_of }
import ./ratings
import ./suggestions

with scenarios

pub fn pick(client: TestClient, dish_id: Text?) {
  client.send(Server.picks.set(client.send(Server.group.roster()).day, dish_id))
}

test "a pick takes the place of a favorite, until it's changed or cleared" {
  play(() => {
    office = going_to("Deli")
    (ranking, ratings) =
      (office.ann.send(Server.suggestions.today()), office.ann.send(Server.ratings.mine()))
    for (dish, expected) in [("Wrap", "Wrap, Wrap, Wrap"), ("Pie", "Pie, Wrap, Wrap")] {
      pick(office.ann, office.id(dish))
      expect dishes_in_order(office.bo) == expected
      expect office.ann.send(Server.suggestions.today()) == ranking
      expect office.ann.send(Server.ratings.mine()) == ratings
    }

    pick(office.ann, none)
    expect dishes_in_order(office.bo) == "Soup, Wrap, Wrap"
  })
}

test "only someone who is going can pick, and only what the chosen place serves today" {
  play(() => {
    office = going_to("Deli")
    (monday, wrap) = (office.ann.send(Server.group.roster()).day, office.id("Wrap"))
    office.take_off("Pie")
    expect pick(office.ann, office.id("Steak")) fails e
      and e.message.starts_with("Steak isn't from")
    expect pick(office.ann, office.id("Pie")) fails e and e.message == "Pie is off the menu."
    expect pick(office.admin, wrap) fails e and e.message == "Tick yourself as coming first."
    expect dishes_in_order(office.bo) == "Soup, Wrap, Wrap"

    wait(24h)
    tick(office.ann, ["ann"])
    expect pick(office.ann, wrap) fails e and e.message.starts_with("Wrap isn't from")
    go_to(office.ann, office.id("Deli"))
    expect pick(office.bo, wrap) fails e and e.message == "Tick yourself as coming first."
    expect office.ann.send(Server.picks.set(monday, wrap)) fails e
      and e.message.starts_with("That was another day's lunch.")
  })
}

type Reason = unticked | disabled | changed_plan | undone_plan | new_date | next_day

test "a pick is dropped for good when its person, its plan or its day goes" {
  play(() => {
    office = going_to("Deli")
    (admin, ann_id) = (copy office.admin, id_of(office.admin, "ann"))
    pick(office.ann, office.id("Wrap"))
    match each(Reason.all) {
      :unticked => tick(office.bo, ["ann"], is_coming: false)
      :disabled => for is_disabled in [true, false] {
        admin.send(Server.people.set_disabled(ann_id, is_disabled))
      }
      :changed_plan => go_to(office.bo, office.id("Grill"))
      :undone_plan => go_to(office.bo, none)
      :new_date => for zone in ["Pacific/Honolulu", "UTC"] { move_office(admin, zone) }
      :next_day => wait(24h)
    }

    tick(office.bo, ["ann", "bo", "cy"])
    go_to(office.bo, office.id("Deli"))
    expect dishes_in_order(office.bo) == "Soup, Wrap, Wrap"
    expect open_order(office.bo).lost_their_pick == []
  })
}

test "a pick outlasts changes that leave its person, its plan and its dish as they were" {
  play(() => {
    office = going_to("Deli")
    pick(office.ann, office.id("Wrap"))
    tick(office.bo, ["ann"])
    tick(office.bo, ["cy"], is_coming: false)
    go_to(office.bo, office.id("Deli"))
    move_office(office.admin, "Europe/London")
    office.take_off("Pie")
    office.admin.send(Server.dishes.set_served(office.id("Wrap"), true))
    expect dishes_in_order(office.bo) == "Wrap, Wrap"
  })
}

test "a pick is dropped when its dish is deleted" {
  play(() => {
    office = going_to("Sushi")
    pick(office.bo, office.id("Bento"))
    office.admin.send(
      Server.dishes.delete(Seen.of(dishes.first_dish(office.admin, office.id("Sushi"))))
    )
    expect dishes_in_order(office.bo) == "Roll, -, -"
    expect open_order(office.ann).lost_their_pick == [id_of(office.admin, "bo")]
  })
}

test "a pick that's made just as its dish, its person or its plan goes never comes back" {
  set_time_limit(120s)
  play(() => {
    office = going_to("Deli")
    (pie, going) = (office.id("Pie"), each("dish", "person", "plan"))
    picking = Server.picks.set(office.ann.send(Server.group.roster()).day, pie)
    _ = race(2, i => match (i, going) {
      (0, _) => expect office.ann.post_call(picking).status() is 200 | 400
      (_, "dish") => office.take_off("Pie")
      (_, "person") => tick(office.bo, ["ann"], is_coming: false)
      else => go_to(office.bo, office.id("Grill"))
    })

    office.admin.send(Server.dishes.set_served(pie, true))
    tick(office.bo, ["ann"])
    go_to(office.bo, office.id("Deli"))
    expect dishes_in_order(office.bo) == "Soup, Wrap, Wrap"
  })
}
