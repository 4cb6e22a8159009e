import server/scenarios { TestClient, anonymous, checkpoint }
import ./account { mailed_code, signed_in }
import ./main { play }
import ./people { invited }
import ./reset
import ./roles { Role }

with scenarios

// Returns the code in the link that they're mailed.
pub fn invite(sender: TestClient, name: Str, role: Role = :coworker) -> Text {
  since = checkpoint()
  sender.send(Server.people.invite(name, "{name.lower_ascii()}@example.com", role))
  mailed_code(name, since)
}

// Uses a link, and returns false if it's refused.
pub fn accept(code: Str) -> Bool {
  anonymous().send(Server.reset.set_password(code, "a-password")) catch e {
    expect e.code == "bad-link"
    return false
  }

  true
}

test "an admin who is locked out can't come back by a link that she sent herself" {
  play(() => {
    (admin, (ann, ann_id)) = (signed_in("admin"), invited("ann", :admin))
    link = invite(ann, "alias", :admin)
    if each(true, false) {
      admin.send(Server.people.set_disabled(ann_id, true))
    } else {
      admin.send(Server.people.set_role(ann_id, :coworker))
    }

    expect not accept(link)
    expect anonymous().send(Server.account.sign_in("alias@example.com", "a-password")) fails _
  })
}
