// When an invitation's link ends. Its code may not even have been mailed by then, so what ends is
// the invitation, and reset.stet refuses any code for that.
import server/members { Members }
import ./roles { Role }
import ./rows { Invitation }
import ./state { State }

pub fn end(edit db: State, invitee_id: Str) {
  invitation = db.invitations.get(invitee_id) else Invitation { sender_id: none }
  db.invitations.put(invitee_id, Invitation { ..invitation, has_ended: true })
}

// For a sender who is being disabled.
pub fn end_all_from(edit db: State, sender_id: Str) {
  claim every id: Text {
    db.invitations.row(id) == (old db).invitations.row(id).map(was => {
      Invitation { ..was, has_ended: was.has_ended or was.sender_id == sender_id }
    })
  }

  for (id, invitation) in db.invitations.all().to_list() {
    if invitation.sender_id == sender_id { end(edit db, id) }
  }
}

// For someone who has just been given a role. Of the links that they hold or sent, this ends each
// that gives more than its sender now could.
pub fn end_those_giving_too_much(edit db: State, accounts: Members, person_id: Str) {
  claim every id: Text {
    db.invitations.row(id) == (old db).invitations.row(id).map(was => {
      is_theirs = id == person_id or was.sender_id == person_id
      is_ending = is_theirs and gives_too_much(accounts, id, was)
      Invitation { ..was, has_ended: was.has_ended or is_ending }
    })
  }

  ending = db.invitations.all().to_list().filter(((id, it)) => {
    (id == person_id or it.sender_id == person_id) and gives_too_much(accounts, id, it)
  })

  for done, (invitee_id, _) in ending {
    invariant every id: Text {
      db.invitations.row(id) == (old db).invitations.row(id).map(was => {
        Invitation { ..was, has_ended: was.has_ended or ending[..done].any(it => it.0 == id) }
      })
    }

    end(edit db, invitee_id)
  }
}

fn gives_too_much(accounts: Members, invitee_id: Str, invitation: Invitation) -> Bool {
  claim result
    == (invitation.sender_id is some(id) and not has_rank_to_invite(accounts, id, invitee_id))

  sender_id = invitation.sender_id else return false
  (some(sender), some(invitee)) =
    (accounts.get(sender_id), accounts.get(invitee_id)) else return true
  not roles.with_rank(sender.role).may_invite(roles.with_rank(invitee.role))
}

// What claims mean by being able to send an invitation.
pub spec fn has_rank_to_invite(accounts: Members, sender_id: Str, invitee_id: Str) -> Bool {
  accounts.get(sender_id) is some(sender)
    and accounts.get(invitee_id) is some(invitee)
    and (sender.role >= Role.admin.rank() or invitee.role < Role.organizer.rank() <= sender.role)
}
