// People's names, and who sent each open invitation. The accounts themselves are the library's.
part of state

// A form shows the message that follows each `where`.
pub type UserName = Text
  where not it.is_blank() and it.char_count() <= 100, "Enter a name of up to 100 characters."

pub data SenderIndexes { sender: store.Index<Text> }

pub SenderIndexes is store.Indexes<Text, Text> {
  fn add_keys(edit self, _invitee_id: Text, sender_id: Text) { @sender.add(sender_id) }
}

fn check_account_rules(before: State, after: State, edit tx: Tx) {
  tx.guard_rule(
    "only an admin can set someone else's name",
    after.names.all_changes(before.names, (member_id, _, _) => may_set_name(member_id, tx)),
  )

  tx.guard_rule(
    "an open invitation is in the name of whoever last sent it",
    after.senders.all_changes(
      before.senders,
      (invitee_id, _, now) => names_true_sender(invitee_id, now, tx),
    ),
  )

  // A rule isn't told which accounts have changed, so this reads each open invitation.
  tx.guard_rule(
    "an open invitation's sender is an active admin",
    after.senders.all().values().all(sender_id => is_active_admin(sender_id, tx)),
  )
}

fn may_set_name(member_id: Str, tx: Tx) -> Bool {
  member_id == tx.user_id or tx.role >= Role.admin.rank()
}

fn names_true_sender(invitee_id: Str, now: Text?, tx: Tx) -> Bool {
  match now {
    some(sender_id) => sender_id == tx.user_id
    none => tx.members.get(invitee_id)?.invited != true
  }
}

fn is_active_admin(member_id: Str, tx: Tx) -> Bool {
  tx.members.get(member_id) is some(member)
    and member.role >= Role.admin.rank()
    and not member.disabled
}
