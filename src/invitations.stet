// When an invitation's link ends. Its code may not even have been mailed by then, so what ends is
// the invitation, and reset.stet refuses any code for that.
import server/members { Members }
import ./roles { Role }
import ./rows { Invitation }
import ./state { State }

pub fn end(edit db: State, invitee_id: Str) {
  invitation = db.invitations.get(invitee_id) else Invitation { sender_id: none }
  db.invitations.put(invitee_id, Invitation { ..invitation, has_ended: true })
}

// For a sender who is being disabled.
pub fn end_all_from(edit db: State, sender_id: Str) {
  claim every id: Text {
    db.invitations.row(id) == (old db).invitations.row(id).map(was => {
      Invitation { ..was, has_ended: was.has_ended or was.sender_id == sender_id }
    })
  }

  for (id, invitation) in db.invitations.all().to_list() {
    if invitation.sender_id == sender_id { end(edit db, id) }
  }
}

pub fn note_demotion(edit db: State, sender_id: Str) {
  claim every id: Text {
    db.invitations.row(id) == (old db).invitations.row(id).map(was => {
      Invitation { ..was, was_sender_demoted: was.was_sender_demoted or was.sender_id == sender_id }
    })
  }

  for (id, invitation) in db.invitations.all().to_list() {
    if invitation.sender_id == sender_id {
      db.invitations.put(id, Invitation { ..invitation, was_sender_demoted: true })
    }
  }
}

// Ends each link that gives more than its demoted sender now could. That can come about by
// promoting the invited person, too.
pub fn end_those_giving_too_much(edit db: State, accounts: Members) {
  claim every id: Text {
    db.invitations.row(id) == (old db).invitations.row(id).map(was => {
      Invitation { ..was, has_ended: was.has_ended or gives_too_much(accounts, id, was) }
    })
  }

  ending = db.invitations.all().to_list().filter(((id, it)) => gives_too_much(accounts, id, it))
  for done, (invitee_id, _) in ending {
    invariant every id: Text {
      db.invitations.row(id) == (old db).invitations.row(id).map(was => {
        Invitation { ..was, has_ended: was.has_ended or ending[..done].any(it => it.0 == id) }
      })
    }

    end(edit db, invitee_id)
  }
}

fn gives_too_much(accounts: Members, invitee_id: Str, invitation: Invitation) -> Bool {
  claim result
    == (invitation.was_sender_demoted
      and invitation.sender_id is some(id)
      and not has_rank_to_invite(accounts, id, invitee_id))

  if not invitation.was_sender_demoted { return false }
  sender_id = invitation.sender_id else return false
  (some(sender), some(invitee)) =
    (accounts.get(sender_id), accounts.get(invitee_id)) else return true
  not roles.with_rank(sender.role).may_invite(roles.with_rank(invitee.role))
}

// What claims mean by being able to send an invitation.
pub spec fn has_rank_to_invite(accounts: Members, sender_id: Str, invitee_id: Str) -> Bool {
  accounts.get(sender_id) is some(sender)
    and accounts.get(invitee_id) is some(invitee)
    and (sender.role >= Role.admin.rank() or invitee.role < Role.organizer.rank() <= sender.role)
}
