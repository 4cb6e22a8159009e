import test_tabs { css }
import server/scenarios { TestClient, wait }
import ./account { joined, signed_in }
import ./invitations { invited }
import ./main { play, race }
import ./office { move_office }
import ./people
import ./state { empty_state }

with scenarios

pub fn tick(client: TestClient, names: [Str], is_coming: Bool = true) {
  shown = client.send(Server.group.roster())
  ids = shown.coworkers.filter(it => names.has(it.name)).map(it => it.id)
  client.send(Server.group.set_coming(shown.day, ids, is_coming))
}

pub fn names_coming(client: TestClient) -> List<Text> {
  client.send(Server.group.roster()).coworkers.filter(it => it.is_coming).map(it => it.name)
}

test "the group is in the order of its names, and keeps both of two namesakes" {
  day = time.date(Moment.epoch())
  var db = empty_state()
  for (id, name) in [("1", "Zoe"), ("2", "bo"), ("3", "Émile"), ("4", "bo"), ("5", "Ann")] {
    db.people.insert(id, rows.Person { name })
    db.ticks.insert(id, day)
  }

  expect coming_on(db, day) == ["5", "2", "4", "3", "1"]
}

test "a tick shows on everyone's screen" with test_tabs {
  play(() => {
    (ann, bo) = (joined("ann").open_tab("/"), joined("bo").open_tab("/"))
    ann.click("bo is coming")
    wait(2s)
    expect bo.is_checked("bo is coming") and not bo.is_checked("ann is coming")
    expect bo.is_visible("1 of 3") and bo.is_visible("bo (you)")

    bo.click("Everyone")
    bo.click("Admin is coming")
    wait(2s)
    expect ann.is_visible("2 of 3") and not ann.is_checked("Admin is coming")
    ann.click("Nobody")
    expect ann.is_visible("0 of 3")
  })
}

test "people who tick at the same time don't undo each other" {
  play(() => {
    names: [Str] = ["ann", "bo", "cy"]
    clients = names.map(name => joined(name))
    _ = race(names.size, i => tick(clients[i], [names[i]]))
    expect names_coming(clients[0]) == ["ann", "bo", "cy"]
  })
}

test "someone who is ticked just as they leave is left with no tick" {
  play(() => {
    (admin, ann) = (signed_in("admin"), joined("ann"))
    admin.send(Server.people.invite("bo", "bo@example.com", :coworker))
    seen = ann.send(Server.group.roster())
    (bo_id, is_withdrawn) = (seen.coworkers[2].id, each(false, true))
    replies = race(2, i => match i {
      0 => ann.post_call(Server.group.set_coming(seen.day, [bo_id], true))
      _ if is_withdrawn => admin.post_call(Server.people.withdraw(bo_id))
      else => admin.post_call(Server.people.set_disabled(bo_id, true))
    })

    expect replies[0].status() == 200 or replies[0].contains("no longer in the office")
    expect replies[1].status() == 200 and scenarios.stored_rows("ticks").is_empty()
  })
}

test "ticks lapse at the office's midnight, even on a screen that's left open" with test_tabs {
  play(() => {
    admin = signed_in("admin")
    move_office(admin, "Pacific/Auckland")  // It's 22:00 there.
    tab = admin.open_tab("/")
    tab.click("Admin is coming")
    wait(110m)
    expect tab.is_visible("Monday, March 1, 2027") and tab.is_checked("Admin is coming")
    wait(25m)
    expect tab.is_visible("Tuesday, March 2, 2027") and not tab.is_checked("Admin is coming")
  })
}

test "a time zone that's a day behind doesn't bring back part of yesterday's group" {
  play(() => {
    (admin, _) = (signed_in("admin"), joined("ann"))
    tick(admin, ["Admin", "ann"])
    wait(24h)
    tick(admin, ["ann"])
    move_office(admin, "Pacific/Honolulu")
    expect names_coming(admin) == []
  })
}

test "a tick or an untick for another day is refused" {
  play(() => {
    (ann, ann_id) = invited("ann")
    tick(ann, ["ann"])
    for (days, is_coming) in [(-1, true), (-1, false), (1, true)] {
      day = ann.send(Server.group.roster()).day.plus_days(days) else never
      expect ann.send(Server.group.set_coming(day, [ann_id], is_coming)) fails e
        and e.message.starts_with("That was another day's lunch.")
    }

    expect names_coming(ann) == ["ann"]
  })
}

test "someone who is disabled or uninvited drops out, and can't be ticked" {
  play(() => {
    (admin, (_, ann_id)) = (signed_in("admin"), invited("ann"))
    admin.send(Server.people.invite("bo", "bo@example.com", :coworker))
    tick(admin, ["Admin", "ann", "bo"])
    seen = admin.send(Server.group.roster())
    bo_id = seen.coworkers[2].id

    admin.send(Server.people.set_disabled(ann_id, true))
    admin.send(Server.people.withdraw(bo_id))
    expect admin.send(Server.group.roster()).coworkers.map(it => it.name) == ["Admin"]
    for id in [copy ann_id, bo_id] {
      expect admin.send(Server.group.set_coming(seen.day, [id], true)) fails e
        and e.message.contains("no longer in the office")
    }

    admin.send(Server.people.set_disabled(ann_id, false))
    expect names_coming(admin) == ["Admin"]
    tick(admin, ["ann"])
    expect names_coming(admin) == ["Admin", "ann"]
  })
}

test "inviting someone again keeps their tick, and doesn't bring back someone who is disabled" {
  play(() => {
    admin = signed_in("admin")
    inviting = Server.people.invite("bo", "bo@example.com", :coworker)
    admin.send(inviting)
    tick(admin, ["bo"])
    admin.send(inviting)
    expect names_coming(admin) == ["bo"]

    admin.send(Server.people.set_disabled(admin.send(Server.group.roster()).coworkers[1].id, true))
    expect admin.send(inviting) fails e and e.code == "taken"
    expect admin.send(Server.group.roster()).coworkers.map(it => it.name) == ["Admin"]
  })
}
