import test_tabs { BrowserTab, css }
import server/scenarios {
  TestClient, anonymous, becomes_true, checkpoint, kill, move_clock, set_peer, start, wait,
}
import ./account { mailed_code, signed_in }
import ./group { names_coming, tick }
import ./main { play, race }
import ./people { id_of }
import ./reset
import ./roles { Role }
import ./screens { invitations_on }

with scenarios

// Returns the code in the link that they're mailed.
pub fn invite(sender: TestClient, name: Str, role: Role = :coworker) -> Text {
  since = checkpoint()
  sender.send(Server.people.invite(name, "{name.lower_ascii()}@example.com", role))
  mailed_code(name, since)
}

pub fn invite_again(sender: TestClient, name: Str) -> Text {
  since = checkpoint()
  sender.send(Server.people.invite_again(id_of(sender, name)))
  mailed_code(name, since)
}

// Uses a link, and returns false if it's refused.
pub fn accept(code: Str) -> Bool {
  anonymous().send(Server.reset.set_password(code, "a-password")) catch e {
    expect e.code == "bad-link"
    return false
  }

  true
}

// Returns someone who has accepted the admin's invitation, and their account's id.
pub fn invited(name: Str, role: Role = :coworker) -> (TestClient, Text) {
  admin = signed_in("admin")
  expect accept(invite(admin, name, role))
  (signed_in(name), id_of(admin, name))
}

test "an admin who is locked out can't come back by a link that she sent herself" {
  play(() => {
    (admin, (ann, ann_id)) = (signed_in("admin"), invited("ann", :admin))
    link = invite(ann, "alias", :admin)
    if each(true, false) {
      admin.send(Server.people.set_disabled(ann_id, true))
    } else {
      admin.send(Server.people.set_role(ann_id, :coworker))
    }

    expect not accept(link)
    expect anonymous().send(Server.account.sign_in("alias@example.com", "a-password")) fails _
  })
}

test "Office names each sender, and says when a link has ended, which is for good" with test_tabs {
  play(() => {
    (admin, (ann, ann_id)) = (signed_in("admin"), invited("ann", :admin))
    office = admin.open_tab("/office")
    (zed, dee) = (invite(ann, "Zed", :admin), invite(ann, "Dee"))
    expect becomes_true(5s, () => invitations_on(office) == ["Invited by ann.", "Invited by ann."])
    expect accept(dee)
    tick(admin, ["Zed"])

    office.click("Manage ann@example.com")
    office.click("Disable")
    expect invitations_on(office) == ["Invited by ann. Their link has ended."]
    expect not accept(zed) and names_coming(signed_in("dee")) == ["Zed"]

    admin.send(Server.people.set_disabled(ann_id, false))
    kill()
    start([])
    tab = anonymous().open_tab("/reset#{zed}")
    tab.type("Password", "a-password")
    tab.click("Set password")
    expect tab.is_visible("This link has ended. Ask to be invited again.")

    move_clock(24h)
    tick(admin, ["Zed"])
    expect names_coming(admin) == ["Zed"]
  })
}

test "demoting a sender ends just the links that they couldn't send now" {
  play(() => {
    (admin, (ann, ann_id)) = (signed_in("admin"), invited("ann", :admin))
    (zed, dee) = (invite(ann, "Zed", :admin), invite(ann, "Dee"))
    role = each(Role.organizer, Role.coworker)
    admin.send(Server.people.set_role(ann_id, role))
    if each(false, true) { admin.send(Server.people.set_role(ann_id, :admin)) }
    expect not accept(zed)
    expect accept(dee) == (role is :organizer)
  })
}

test "promoting someone who is invited ends their link, whether or not its sender was demoted" {
  play(() => {
    first_role = each(Role.organizer, Role.admin)
    (admin, (ann, ann_id)) = (signed_in("admin"), invited("ann", first_role))
    dee = invite(ann, "Dee")
    admin.send(Server.people.set_role(ann_id, :organizer))
    admin.send(Server.people.set_role(id_of(admin, "dee"), :admin))
    expect not accept(dee)
  })
}

test "a promotion ends an organizer's link but not an admin's, and Invite again mends it"
    with test_tabs {
  play(() => {
    (admin, (olga, _)) = (signed_in("admin"), invited("olga", :organizer))
    (dee, eve) = (invite(olga, "Dee"), invite(admin, "Eve"))
    for name in ["dee", "eve"] {
      admin.send(Server.people.set_role(id_of(admin, name), :organizer))
    }

    (office, since) = (admin.open_tab("/office"), checkpoint())
    expect invitations_on(office) == ["Invited by olga. Their link has ended.", "Invited by Admin."]
    expect not accept(dee) and accept(eve)

    office.click("Manage dee@example.com")
    office.click("Invite again")
    expect accept(mailed_code("dee", since))
  })
}

test "Invite again mails a new link, and keeps their name and role" with test_tabs {
  play(() => {
    (admin, (ann, ann_id)) = (signed_in("admin"), invited("ann", :admin))
    first = invite(ann, "Zed", :organizer)
    admin.send(Server.people.set_disabled(ann_id, true))

    (office, since) = (admin.open_tab("/office"), checkpoint())
    office.click("Manage zed@example.com")
    office.click("Invite again")
    expect invitations_on(office) == ["Invited by Admin."]
    expect not accept(first) and accept(mailed_code("zed", since))
    zed = copy signed_in("zed").send(Server.people.list())[2]
    expect zed.name == "Zed" and zed.role is :organizer and zed.invited_by is none
  })
}

test "Invite again is for someone who is waiting, by whoever may invite them" with test_tabs {
  play(() => {
    (admin, (ann, _), _) = (signed_in("admin"), invited("ann", :organizer), invited("bo"))
    _ = (invite(admin, "Cy"), invite(admin, "Dee"), invite(admin, "Zed", :organizer))
    admin.send(Server.people.set_disabled(id_of(admin, "cy"), true))
    (office, since) = (ann.open_tab("/office"), checkpoint())
    expect not office.is_visible("Manage zed@example.com")
    for name in ["bo", "cy", "dee"] {
      office.click("Manage {name}@example.com")
      expect office.is_visible("Invite again") == (name == "dee")
      office.press("escape")
    }

    for (name, refusal) in [("bo", "accepted"), ("cy", "disabled"), ("zed", "aren't allowed")] {
      expect invite_again(ann, name) fails e and e.message.contains(refusal)
    }

    expect accept(invite_again(ann, "dee")) and since.outgoing_calls("MAIL").size == 1
  })
}

test "an invitation's sender is whoever sent it last" {
  play(() => {
    (admin, (ann, ann_id)) = (signed_in("admin"), invited("ann", :admin))
    first = invite(ann, "Dee")
    second = if each(false, true) { invite_again(admin, "dee") } else { invite(admin, "Dee") }
    admin.send(Server.people.set_disabled(ann_id, true))
    expect not accept(first) and accept(second)
  })
}

test "asking for a forgotten password doesn't get round an ended link" {
  play(() => {
    (admin, (ann, ann_id)) = (signed_in("admin"), invited("ann", :admin))
    _ = (invite(ann, "Zed", :admin), invite(admin, "Dee"))
    wait(11m)
    earlier = checkpoint()
    anonymous().send(Server.reset.send_link("zed@example.com"))
    spare = mailed_code("zed", earlier)
    admin.send(Server.people.set_disabled(ann_id, true))

    wait(11m)
    since = checkpoint()
    for name in [each("zed", "ZED", " zed"), "dee"] {
      anonymous().send(Server.reset.send_link("{name}@example.com"))
    }

    expect accept(mailed_code("dee", since)) and not accept(spare)
    wait(1m)
    expect since.outgoing_calls("MAIL").size == 1
  })
}

test "a link ends even if its mail hasn't gone yet" {
  play(() => {
    (admin, (ann, ann_id)) = (signed_in("admin"), invited("ann", :admin))
    since = checkpoint()
    set_peer("smtp", :down)
    ann.send(Server.people.invite("Zed", "zed@example.com", :admin))
    for is_disabled in [true, false] { admin.send(Server.people.set_disabled(ann_id, is_disabled)) }
    set_peer("smtp", :ok)
    expect not accept(mailed_code("zed", since))
  })
}

test "disabling an invited person ends their link for good, even if its mail hasn't gone yet"
    with test_tabs {
  play(() => {
    (admin, since) = (signed_in("admin"), checkpoint())
    set_peer("smtp", :down)
    admin.send(Server.people.invite("Zed", "zed@example.com", :admin))
    for is_disabled in [true, false] {
      admin.send(Server.people.set_disabled(id_of(admin, "zed"), is_disabled))
    }

    set_peer("smtp", :ok)
    expect not accept(mailed_code("zed", since))
    expect invitations_on(admin.open_tab("/office")) == ["Invited by Admin. Their link has ended."]
  })
}

test "an invitation that's sent just as its sender is locked out lets nobody in" {
  set_time_limit(120s)
  play(() => {
    (admin, (ann, ann_id)) = (signed_in("admin"), invited("ann", :admin))
    (since, is_disabled) = (checkpoint(), each(true, false))
    replies = race(2, i => match i {
      0 => ann.post_call(Server.people.invite("Zed", "zed@example.com", :admin))
      _ if is_disabled => admin.post_call(Server.people.set_disabled(ann_id, true))
      else => admin.post_call(Server.people.set_role(ann_id, :organizer))
    })

    expect replies[0].status() is 200 | 401 | 403 and replies[1].status() == 200
    if replies[0].status() == 200 { expect not accept(mailed_code("zed", since)) }
  })
}

// ## Drawn histories, against a plain model

type Sender = ann | bo
type Invitee = dee | eve | zed

type Step =
  | send(Sender, Invitee, Role)
  | send_again(Sender, Invitee)
  | give_sender(Sender, Role)
  | give_invitee(Invitee, Role)
  | disable_sender(Sender, Bool)
  | disable_invitee(Invitee, Bool)

type Steps = List<Step> where it.size <= 10

data Account { role: Role, is_disabled: Bool = false }

data Link { code: Text, sender: Sender, invitee: Invitee, works: Bool = true }
data Model { senders: List<Account>, invitees: List<Account>, links: List<Link> = [] }

fn Account.could_give(self, role: Role) -> Bool {
  not @is_disabled and (@role, role) is (:admin, _) | (:organizer, :coworker)
}

fn Model.add_link(edit self, link: Link) {
  for edit earlier in @links {
    if earlier.invitee == link.invitee { earlier.works = false }
  }

  @links.push(link)
}

fn Model.end_links(edit self) {
  for edit link in @links {
    (sender, invitee) = (@senders[Int(link.sender)], @invitees[Int(link.invitee)])
    if not sender.could_give(invitee.role) or invitee.is_disabled { link.works = false }
  }
}

test "a link works until it's replaced, its holder is disabled, or its sender couldn't send it" (
  steps: Steps,
) {
  set_time_limit(120s)
  play(() => {
    (admin, senders) = (signed_in("admin"), Sender.all.map(it => invited(it.name, :admin)))
    var model = Model {
      senders: Sender.all.map(_ => Account { role: :admin }),
      invitees: Role.all.map(role => Account { role }),
    }

    for i, invitee in Invitee.all {
      code = invite(senders[0].0, invitee.name, Role.all[i])
      model.add_link(Link { code, sender: :ann, invitee })
    }

    for step in steps {
      match step {
        :send(sender, invitee, role) => {
          (from, to) = (model.senders[Int(sender)], model.invitees[Int(invitee)])
          if not from.could_give(role) or not from.could_give(to.role) or to.is_disabled {
            continue
          }

          code = invite(signed_in(sender.name), invitee.name, role)
          model.add_link(Link { code, sender, invitee })
          model.invitees[Int(invitee)].role = role
        }
        :send_again(sender, invitee) => {
          (from, to) = (model.senders[Int(sender)], model.invitees[Int(invitee)])
          if not from.could_give(to.role) or to.is_disabled { continue }
          code = invite_again(signed_in(sender.name), invitee.name)
          model.add_link(Link { code, sender, invitee })
        }
        :give_sender(sender, role) => {
          admin.send(Server.people.set_role(senders[Int(sender)].1, role))
          model.senders[Int(sender)].role = role
        }
        :give_invitee(invitee, role) => {
          admin.send(Server.people.set_role(id_of(admin, invitee.name), role))
          model.invitees[Int(invitee)].role = role
        }
        :disable_sender(sender, is_disabled) => {
          admin.send(Server.people.set_disabled(senders[Int(sender)].1, is_disabled))
          model.senders[Int(sender)].is_disabled = is_disabled
        }
        :disable_invitee(invitee, is_disabled) => {
          admin.send(Server.people.set_disabled(id_of(admin, invitee.name), is_disabled))
          model.invitees[Int(invitee)].is_disabled = is_disabled
        }
      }

      model.end_links()
    }

    for person in admin.send(Server.people.list()).filter(it => it.is_invited) {
      link = model.links.last_where(it => it.invitee.name == person.name) else panic("not invited")
      expect person.invited_by == link.sender.name and person.has_link_ended == not link.works
    }

    for link in model.links { expect accept(link.code) == link.works }
  })
}
