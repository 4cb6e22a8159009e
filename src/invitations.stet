// When an invitation's link ends. Its code may not even have been mailed by then, so what ends is
// the invitation, and reset.stet refuses any code for that.
import server/members { Members }
import ./roles
import ./rows { Invitation }
import ./state { State }

pub fn end(edit db: State, invitee_id: Str) {
  invitation = db.invitations.get(invitee_id) else Invitation { sender_id: none }
  db.invitations.put(invitee_id, Invitation { ..invitation, has_ended: true })
}

// For a sender who is being disabled.
pub fn end_all_from(edit db: State, sender_id: Str) {
  for (id, invitation) in db.invitations.all().to_list() {
    if invitation.sender_id == sender_id { end(edit db, id) }
  }
}

pub fn note_demotion(edit db: State, sender_id: Str) {
  for (id, invitation) in db.invitations.all().to_list() {
    if invitation.sender_id == sender_id {
      db.invitations.put(id, Invitation { ..invitation, was_sender_demoted: true })
    }
  }
}

// Ends each link that gives more than its demoted sender now could. That can come about by
// promoting the invited person, too.
pub fn end_those_giving_too_much(edit db: State, accounts: Members) {
  for (id, invitation) in db.invitations.all().to_list() {
    if invitation.was_sender_demoted and not could_send(accounts, invitation.sender_id, id) {
      end(edit db, id)
    }
  }
}

fn could_send(accounts: Members, sender_id: Text?, invitee_id: Str) -> Bool {
  sender = accounts.get(sender_id else return false) else return false
  invitee = accounts.get(invitee_id) else return false
  roles.with_rank(sender.role).may_invite(roles.with_rank(invitee.role))
}
