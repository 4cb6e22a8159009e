import test_tabs { css, open_tab }
import server/scenarios { TestClient, anonymous, checkpoint, start, wait }
import ./account { joined, mailed_code, name_refusal, rename_to, signed_in }
import ./invitations { accept, invite, invited }
import ./main { play, race }
import ./people

pub fn id_of(staff: TestClient, name: Str) -> Text {
  everyone = staff.send(Server.people.list())
  copy (everyone.first_where(it => it.email == "{name}@example.com") else panic("not listed")).id
}

pub fn names_in_office(staff: TestClient) -> List<Text> {
  staff.send(Server.people.list()).map(it => it.name)
}

test "an admin invites an organizer, demotes them, and disables them" with scenarios, test_tabs {
  play(() => {
    (office, since) = (signed_in("admin").open_tab("/account"), checkpoint())
    office.click("Office")
    office.type("Their name", "ann")
    office.type("Their email", "ann@example.com")
    office.type("Their role", "organizer")
    office.click("Invite")
    expect accept(mailed_code("ann", since))

    ann = signed_in("ann")
    expect ann.send(Server.people.list()).size == 2
    office.click("Manage ann@example.com")
    office.click("Make coworker")
    expect ann.send(Server.people.list()) fails e and e.kind is :forbidden
    office.click("Manage ann@example.com")
    office.click("Disable")
    expect ann.send(Server.people.list()) fails e and e.kind is :signed_out
  })
}

test "organizers can't give a role, or change their equals or an admin" with scenarios {
  play(() => {
    ((ann, _), _) = (invited("ann", :organizer), invited("bo", :organizer))
    inviting = Server.people.invite("cy", "cy@example.com", :organizer)
    expect ann.send(inviting) fails e and e.kind is :forbidden
    for person in ann.send(Server.people.list()) {
      expect ann.send(Server.people.set_disabled(person.id, true)) fails e and e.kind is :forbidden
    }
  })
}

test "an admin can disable another, even the first, but not themselves" with scenarios {
  play(() => {
    ((ann, ann_id), first) = (invited("ann", :admin), signed_in("admin"))
    ann.send(Server.people.set_disabled(id_of(ann, "admin"), true))
    expect first.send(Server.people.list()) fails e and e.kind is :signed_out
    expect ann.send(Server.people.set_disabled(ann_id, true)) fails e and e.kind is :forbidden
  })
}

test "a disabled or invited person's name is taken, until it's withdrawn"
    with scenarios, test_tabs {
  play(() => {
    (admin, (_, bo_id), cy) = (signed_in("admin"), invited("bo"), joined("cy"))
    admin.send(Server.people.set_disabled(bo_id, true))
    (office, since) = (admin.open_tab("/office"), checkpoint())
    office.type("Their name", "Bo")
    office.type("Their email", "another@example.com")
    office.click("Invite")
    expect office.texts(css("label:has([name=name]) + .field-error")) == [name_refusal]
    expect names_in_office(admin) == ["Admin", "bo", "cy"]

    _ = invite(admin, "Dee")
    wait(1m)
    expect since.outgoing_calls("MAIL").size == 1
    expect rename_to(cy, "Dee") fails e and e.message == name_refusal
    admin.send(Server.people.withdraw(id_of(admin, "dee")))
    rename_to(cy, "Dee")
    expect names_in_office(admin) == ["Admin", "bo", "Dee"]
  })
}

test "inviting an address again can rename them, and changes nothing if it's refused"
    with scenarios {
  play(() => {
    (admin, cy) = (signed_in("admin"), joined("cy"))
    (_, since) = (invite(admin, "Dee"), checkpoint())
    admin.send(Server.people.invite("Deirdre", "dee@example.com", :coworker))
    link = mailed_code("dee", since)
    rename_to(cy, "Dee")

    before = admin.send(Server.people.list())
    expect admin.send(Server.people.invite("Dee", "dee@example.com", :admin)) fails e
      and e.message == name_refusal
    expect admin.send(Server.people.list()) == before and accept(link)
  })
}

test "of several who want one name at the same time, just one gets it" with scenarios {
  set_time_limit(120s)
  play(() => {
    (admin, coworkers) = (signed_in("admin"), [joined("bo"), joined("cy")])
    replies = race(3, i => match i {
      0 => coworkers[0].post_call(Server.account.rename(calls.Edit.of("bo", "Sam")))
      1 => coworkers[1].post_call(Server.account.rename(calls.Edit.of("cy", "SAM")))
      else => admin.post_call(Server.people.invite("sam", "sam@example.com", :coworker))
    })

    expect replies.count(it => it.status() == 200) == 1
    expect replies.count(it => it.contains(name_refusal)) == 2
    expect names_in_office(admin).count(it => it.lower_ascii() == "sam") == 1
  })
}

test "a new ADMIN_EMAIL adds an admin under the first free name" with scenarios {
  play(() => {
    admin = signed_in("admin")
    admin.send(Server.people.invite("ADMIN  2.", "bo@example.com", :coworker))
    admin.send(Server.people.invite("Admin 4", "cy@example.com", :coworker))
    start(["ADMIN_EMAIL=third@example.com"])
    expect signed_in("third").send(Server.account.my_name()) == "Admin 3"
    rename_to(admin, "Olga")
    start(["ADMIN_EMAIL=fourth@example.com"])
    expect signed_in("fourth").send(Server.account.my_name()) == "Admin"
  })
}
