import test_tabs { css }
import server/scenarios { TestClient, wait }
import ./account { signed_in }
import ./group { tick }
import ./main { play, race }
import ./ratings { give_stars }
import ./restaurants { add_place, change_place }
import ./sample { sample_office }

with scenarios

fn seen_by(client: TestClient) -> Seen<Decision> {
  Seen.of(client.send(Server.lunches.plans()).decision)
}

pub fn go_to(client: TestClient, place_id: Text?) {
  client.send(Server.lunches.choose(seen_by(client), place_id))
}

test "a choice shows on everyone's screen, and anyone can take it back" with test_tabs {
  play(() => {
    office = sample_office()
    tick(office.ann, ["ann", "bo", "cy"])
    (ann, bo) = (office.ann.open_tab("/"), office.bo.open_tab("/"))
    ann.click("Let's go here: Deli")
    wait(5s)
    expect bo.is_visible("We're going to Deli") and bo.texts(css(".chosen p")) == ["Chosen by ann."]
    bo.click("Undo")
    wait(2s)
    expect ann.count(css(".chosen")) == 0

    bo.click("Let's go here: Deli")
    wait(2s)
    ann.click("Go here instead: Sushi")
    expect ann.is_visible("We're going to Sushi")
  })
}

test "a choice gets a warning if it doesn't suit the group, or the place closes" with test_tabs {
  play(() => {
    office = sample_office()
    tick(office.ann, ["ann", "bo"])
    tab = office.ann.open_tab("/")
    tab.click("Try it anyway: Sushi")
    expect tab.texts(css(".caution"))
      == ["Someone who's coming hasn't rated anything that it serves."]
    tab.click("bo is coming")
    expect tab.is_visible("We're going to Sushi") and tab.count(css(".caution")) == 0
    change_place(office.admin, office.id("Sushi"), it => { it.is_shut = true })
    wait(2s)
    expect tab.texts(css(".caution")) == ["But it's closed today."]
  })
}

test "a choice gets a warning once all that's left for someone has one star" with test_tabs {
  play(() => {
    office = sample_office()
    tick(office.ann, ["ann", "cy"])
    go_to(office.ann, office.id("Grill"))
    office.take_off("Salad")
    expect office.ann.open_tab("/").texts(css(".caution"))
      == ["Someone's favorite there is only “Never again”."]
  })
}

test "a choice has no warning exactly when everyone can eat fine there today" with test_tabs {
  play(() => {
    office = sample_office()
    tick(office.ann, ["ann", "bo"])
    go_to(office.ann, office.id("Sushi"))
    (tab, is_shut) = (office.ann.open_tab("/"), each(false, true))
    change_place(office.admin, office.id("Sushi"), it => { it.is_shut = is_shut })
    for stars in 0..=5 {
      give_stars(office.bo, office.id("Roll"), rows.Stars.of(stars))
      wait(5s)
      expect (tab.count(css(".caution")) == 0) == (stars >= 3 and not is_shut)
    }
  })
}

test "of three people who choose different places at once, one wins and the others are told" {
  play(() => {
    office = sample_office()
    (people, places) =
      ([copy office.ann, copy office.bo, copy office.cy], ["Grill", "Deli", "Sushi"])
    seen = seen_by(office.ann)
    replies = race(3, i => people[i].post_call(Server.lunches.choose(seen, office.id(places[i]))))
    expect replies.count(reply => reply.contains("Someone has just changed the plan.")) == 2
    winner = replies.find_where(reply => reply.status() == 200) else never
    expect office.ann.send(Server.lunches.plans()).today?.place.details.name == places[winner]
  })
}

test "a closed place can't be chosen, and nor can yesterday's lunch" {
  play(() => {
    admin = signed_in("admin")
    (zuni, on_monday) = (add_place(admin, "Zuni"), seen_by(admin))
    change_place(admin, zuni, it => it.closed_on.push(:tuesday))
    wait(24h)
    expect go_to(admin, zuni) fails e and e.message == "Zuni is closed today."
    expect admin.send(Server.lunches.choose(on_monday, zuni)) fails e
      and e.message.starts_with("That was another day's lunch.")
  })
}

test "earlier lunches are listed latest first, and their places can't be deleted" with test_tabs {
  play(() => {
    admin = signed_in("admin")
    (zuni, bao) = (add_place(admin, "Zuni"), add_place(admin, "Bao"))
    go_to(admin, zuni)
    wait(24h)
    go_to(admin, bao)
    wait(24h)
    expect admin.send(Server.lunches.plans()).today is none
    go_to(admin, zuni)

    tab = admin.open_tab("/")
    expect tab.texts(css(".recent strong")) == ["Bao", "Zuni"]
    expect tab.texts(css(".recent small")) == ["Tue, Mar 2", "Mon, Mar 1"]
    deleting = Server.restaurants.delete(Seen.of(admin.send(Server.restaurants.one(bao))))
    expect admin.send(deleting) fails e and e.message.starts_with("Bao has been chosen for a lunch")
  })
}

test "only the last five lunches are listed" {
  play(() => {
    admin = signed_in("admin")
    zuni = add_place(admin, "Zuni")
    for _ in 0..6 {
      go_to(admin, zuni)
      wait(24h)
    }

    expect admin.send(Server.lunches.plans()).recent.map(it => Int(it.day.day)) == [6, 5, 4, 3, 2]
  })
}
