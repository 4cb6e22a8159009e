// The server starts on what earlier releases could save, and this one can't: people who share a
// name, invitations with no sender, and twin dishes whose names now count as one.
import calls { Seen }
import test_tabs
import server/members
import server/password_reset
import server/rules
import server/saved_state
import server/scenarios { Checkpoint, checkpoint, start }
import server/store
import ./account { mailed_code, name_refusal, rename_to, signed_in }
import ./dishes { add_dish, change_dish }
import ./group { names_coming }
import ./guide
import ./invitations { accept, invite_again, invited }
import ./main
import ./people { id_of, names_in_office }
import ./ratings { give_stars }
import ./restaurants { add_place }
import ./rows { Dish, Rating, Restaurant }
import ./screens { invitations_on }
import ./state
import ./whole_menu { Counts }

with scenarios

data EarlierPerson { name: Text, has_left: Bool = false }

type EarlierState {
  people: store.Table<Text, EarlierPerson> = store.Table(),
  restaurants: store.Table<Text, Restaurant> = store.Table(),
  dishes: store.Table<Text, Dish> = store.Table(),
  ratings: store.Table<(Text, Text), Rating> = store.Table(),
}

EarlierState is store.Tables

EarlierState is saved_state.Stored {
  keeps_members = true
  keeps_jobs = true

  fn rules(_before: EarlierState, _after: EarlierState, edit _tx: saved_state.Tx) {}
}

const earlier_database = saved_state.Database<EarlierState>.new()

// Two people named Bo have been invited, and so has Di, who is disabled.
fn save_namesakes() {
  with saved_state.Store = earlier_database.open(state.store_options) {
    for (name, mailbox) in [("Bo", "bo1"), ("Bo", "bo2"), ("Di", "di")] {
      earlier_database.change(rules.no_caller(), (db, tx) => {
        permission = members.allowed_by_app()
        member =
          password_reset.invite(edit tx, "{mailbox}@example.com", permission, earlier_database)
        if name == "Di" {
          members.disable(edit tx, member.id, permission, earlier_database)
        }

        db.people.insert(member.id, EarlierPerson { name, has_left: name == "Di" })
      })
    }
  }
}

const twins: List<Text> = ["Mac 'n' cheese", "Mac ‘n’ cheese"]

// Ann has rated each of Deli's dishes, and two of those differ only in their apostrophes.
fn save_twin_dishes() {
  with saved_state.Store = earlier_database.open(state.store_options) {
    earlier_database.change(rules.no_caller(), (db, tx) => {
      ann = password_reset.invite(
        edit tx,
        "ann@example.com",
        members.allowed_by_app(),
        earlier_database,
      )
      db.people.insert(ann.id, EarlierPerson { name: "Ann" })
      db.restaurants.insert("deli", Restaurant { name: "Deli", walk_minutes: 5 })
      for i, name in twins + ["Soup", "Wrap", "Pie"] {
        id = tx.new_id()
        db.dishes.insert(id, Dish { restaurant_id: "deli", name })
        db.ratings.insert((id, ann.id), Rating { stars: 5 - i, rated_at: tx.now })
      }
    })
  }
}

type EarlierOffice = namesakes | twin_dishes

// Runs as an earlier release if EARLIER_OFFICE names what to save, and otherwise as this one.
fn either_release() -> u8 {
  office = EarlierOffice.from_name(Env.get("EARLIER_OFFICE") else "") else return main.main()
  match office {
    :namesakes => save_namesakes()
    :twin_dishes => save_twin_dishes()
  } catch e {
    panic("the earlier office wasn't saved: {e}")
  }

  0
}

// The scene is given a checkpoint from before the office was saved, to find its invitations by.
fn play_after_upgrade(office: EarlierOffice, scene: fn(Checkpoint)) {
  main.play_with(either_release, autostart: false, () => {
    since = checkpoint()
    start(["EARLIER_OFFICE={office.name}"])
    expect scenarios.becomes_true(20s, () => since.exit_codes() == [0])
    start(["EARLIER_OFFICE=none"])
    scene(since)
  })
}

test "saved namesakes stay, and everything works for them, but there can't be a third" {
  play_after_upgrade(:namesakes, since => {
    links = ["bo1", "bo2"].map(mailbox => mailed_code(mailbox, since))
    (admin, cy) = (signed_in("admin"), account.joined("cy"))
    soup = add_dish(admin, add_place(admin, "Zuni"), "Soup")
    admin.send(Server.people.invite("Bo", "bo2@example.com", :coworker))
    scenarios.wait(5s)
    expect accept(links[0]) and accept(invite_again(admin, "bo2"))
    for mailbox in ["bo1", "bo2"] {
      (id, day) = (id_of(admin, mailbox), admin.send(Server.group.roster()).day)
      for is_disabled in [true, false] { admin.send(Server.people.set_disabled(id, is_disabled)) }
      give_stars(signed_in(mailbox), soup, 4)
      rename_to(signed_in(mailbox), "BO")
      admin.send(Server.group.set_coming(day, [id], true))
    }

    expect names_coming(admin) == ["BO", "BO"]
    expect rename_to(cy, "Bo") fails e and e.message == name_refusal
    start(["ADMIN_EMAIL=second@example.com"])
    expect names_in_office(signed_in("second")) == ["BO", "BO", "Di", "Admin", "cy", "Admin 2"]
  })
}

test "an earlier invitation has no known sender, and works unless its holder was disabled"
    with test_tabs {
  play_after_upgrade(:namesakes, since => {
    links = ["bo1", "bo2"].map(mailbox => mailed_code(mailbox, since))
    (ann, _) = invited("ann", :admin)
    ann.send(Server.people.set_disabled(id_of(ann, "admin"), true))
    waiting = "Invited by an unknown sender."
    expected: List<Text> = [waiting, waiting, "{waiting} Their link has ended."]
    expect invitations_on(ann.open_tab("/office")) == expected

    for mailbox in ["bo1", "di"] {
      ann.send(Server.people.set_disabled(id_of(ann, mailbox), false))
    }

    expect invitations_on(ann.open_tab("/office")) == expected
    expect accept(links[0]) and accept(invite_again(ann, "di"))
  })
}

test "saved twin dishes keep their ratings, can be edited, and both follow a whole menu" {
  play_after_upgrade(:twin_dishes, since => {
    expect accept(mailed_code("ann", since))
    (admin, ann) = (signed_in("admin"), signed_in("ann"))
    change_dish(admin, "deli", twins[each(0, 1)], it => { it.price = 8.00 })

    text = "Soup\nWrap\nPie\nMac 'n' cheese 9.50"
    expect admin.send(Server.whole_menu.preview("deli", text)) == []
    expect admin.send(Server.whole_menu.save("deli", text, Seen.of([]))) == Counts { repriced: 2 }
    menu = ann.send(Server.guide.menu("deli"))
    for i, name in twins {
      twin = menu.first_where(it => it.dish.details.name == name) else panic("a twin has gone")
      expect twin.dish.is_served and twin.dish.details.price == 9.50 and twin.my_stars == 5 - i
    }
  })
}
