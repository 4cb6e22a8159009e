// What staff and admins do to other people's accounts. Each can change those of a lower rank, and
// admins can also demote or disable each other. Nobody can change their own, so an admin is always
// left.
//
// Nothing here sets a password or an address, since whoever can do that can sign in as anyone, and
// read what's private to them. People choose their own passwords, by a link that's mailed to them.
import calls
import server/backend { After, Staff, Tx }
import server/members
import server/password_reset
import ./account
import ./account { UserName }
import ./account_mail
import ./invitations
import ./roles
import ./roles { Role }
import ./rows { Invitation }
import ./state { database, State }

// If the role went to whoever joined first, a stranger could take over a new server. If no admin
// can sign in, a new ADMIN_EMAIL adds another, who can then disable the old ones.
pub fn add_first_admin() {
  members.add_admin_from_env_with(
    "ADMIN_EMAIL",
    "ADMIN_PASSWORD",
    database,
    Role.admin.rank(),
    (draft, admin) => {
      name = free_admin_name(draft.state)
      draft.state.people.insert(admin.id, rows.Person { name })
    },
  )
}

fn free_admin_name(db: State) -> UserName {
  claim not db.has_person_named(result)

  var name: Text = "Admin", number = 1
  while db.has_person_named(name) {
    number += 1
    name = "Admin {number}"
  }

  name
}

pub data Person {
  key id: Text,
  name: Text,
  email: Text,
  role: Role,
  is_invited: Bool,
  invited_by: Text?,  // The name of a waiting invitation's sender, if that's known.
  has_link_ended: Bool,
  is_disabled: Bool,
  may_change: Bool,
}

export query list(staff: Staff) -> List<Person> {
  db = database.state()
  database.members().list().items.map(member => Person {
    id: member.id,
    name: account.name_of(db, member.id),
    email: member.name,
    role: roles.with_rank(member.role),
    is_invited: member.invited,
    invited_by: db.invitations.get(member.id)?.sender_id.map(id => account.name_of(db, id)),
    has_link_ended: member.invited and (member.disabled or db.has_link_ended(member.id)),
    is_disabled: member.disabled,
    may_change: member.role < staff.role
      or (member.role == staff.role and staff.role >= Role.admin.rank() and member.id != staff.id),
  })
}

// Adds a member, and mails them a link. Until they've used it, inviting them again sends a new one.
// Checking the mail settings needs a port, which a transaction can't use. So this returns `After`,
// and InvitationRequest's `save` is the transaction.
export mutation invite(
  _: Staff,
  name: UserName,
  email: Text,
  role: Role,
) -> After<InvitationRequest, ()> {
  account_mail.check_can_send()
  After(InvitationRequest { name, email, role })
}

data InvitationRequest { name: UserName, email: Text, role: Role }

InvitationRequest is backend.Change {
  fn save(self, staff: Staff, edit db: State, edit tx: Tx) {
    member = send_invitation(staff, edit db, edit tx, @email, @role)
    members.set_role(edit tx, member.id, @role.rank(), members.as_staff(staff), database)
    account.check_name_is_free(db, member.id, @name)  // Failing undoes the above, mail and all.
    db.people.put(member.id, rows.Person { name: @name })
  }
}

// Mails a new link to someone who hasn't accepted. They keep their name and role.
export mutation invite_again(_: Staff, id: Text) -> After<Renewal, ()> {
  account_mail.check_can_send()
  After(Renewal { id })
}

data Renewal { id: Text }

Renewal is backend.Change {
  fn save(self, staff: Staff, edit db: State, edit tx: Tx) {
    member = tx.members.get(@id) else fail calls.not_found("That invitation has been withdrawn.")
    if not member.invited { fail calls.invalid("They've already accepted.") }
    if member.disabled {
      fail calls.invalid("They've been disabled, so enable them first.")
    }

    _ = send_invitation(staff, edit db, edit tx, member.name, roles.with_rank(member.role))
  }
}

// This ends any earlier link to the address, and makes the caller the invitation's sender.
fn send_invitation(
  staff: Staff,
  edit db: State,
  edit tx: Tx,
  email: Str,
  role: Role,
) -> members.Member {
  if not roles.with_rank(staff.role).may_invite(role) {
    fail calls.forbidden("You aren't allowed to do that.")
  }

  member = password_reset.invite(edit tx, email, members.as_staff(staff), database)
  db.invitations.put(member.id, Invitation { sender_id: tx.user_id })
  member
}

// Removes someone who hasn't accepted, which ends their link and frees their address.
export mutation withdraw(staff: Staff, edit db: State, edit tx: Tx, id: Text) {
  claim if succeeds { db.people.row(id) is none }

  members.withdraw_invitation(edit tx, id, members.as_staff(staff), database)
  db.people.remove(id)
  db.invitations.remove(id)
  db.untick(id)
}

export mutation set_role(staff: Staff, edit db: State, edit tx: Tx, id: Text, role: Role) {
  // A link ends just if they hold it or sent it, and its sender couldn't now. None comes back.
  claim if succeeds {
    every invitee_id: Text {
      if (old db).invitations.row(invitee_id) is some(was) and was.sender_id is some(sender_id) {
        is_theirs = invitee_id == id or sender_id == id
        db.has_link_ended(invitee_id)
          == (was.has_ended
            or (is_theirs
              and not invitations.has_rank_to_invite(tx.members, sender_id, invitee_id)))
      }
    }
  }

  roles.check_at_least(staff.role, :admin)
  members.set_role(edit tx, id, role.rank(), members.as_staff(staff), database)
  invitations.end_those_giving_too_much(edit db, tx.members, id)
}

// For someone who has left. They can't sign in or be ticked for lunch, and their ratings stay.
export mutation set_disabled(
  staff: Staff,
  edit db: State,
  edit tx: Tx,
  id: Text,
  is_disabled: Bool,
) {
  claim if succeeds and db.people.row(id) is some(person) { person.has_left == is_disabled }
  claim if succeeds and is_disabled and (old tx).members.get(id)?.invited == true {
    db.has_link_ended(id)
  }

  // Of other people's links, just those that they sent end, and none comes back.
  claim if succeeds {
    every other_id: Text {
      if other_id != id and (old db).invitations.row(other_id) is some(was) {
        db.has_link_ended(other_id) == (was.has_ended or (is_disabled and was.sender_id == id))
      }
    }
  }

  // Enabling them counts too, since they may have been disabled before ended links were saved.
  if tx.members.get(id) is some(member) and member.invited and (is_disabled or member.disabled) {
    invitations.end(edit db, id)
  }

  if is_disabled {
    members.disable(edit tx, id, members.as_staff(staff), database)
    db.untick(id)
    invitations.end_all_from(edit db, id)
  } else {
    members.enable(edit tx, id, members.as_staff(staff), database)
  }

  _ = db.people.update(id, person => { person.has_left = is_disabled })

  // So whoever is still ticked hasn't just left, which a rule in state.stet needs.
  prove every other_id: Text {
    if db.ticks.row(other_id) is not none {
      (old db).ticks.row(other_id) is not none
        and (db.works_here(other_id) or not (old db).works_here(other_id))
    }
  }
}
