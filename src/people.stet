// What hosts and admins do to other people's accounts. access.stet says who may do which.
//
// Nothing here sets a password or an address, since whoever can do that can sign in as anyone, and
// read what's private to them. People choose their own passwords, by a link that's mailed to them.
import calls { Edit }
import server/backend { After, Staff, Tx }
import server/members
import server/password_reset
import ./access
import ./account
import ./account { UserName }
import ./account_mail
import ./legible { check_legible, is_legible }
import ./names
import ./roles
import ./roles { Role }
import ./state { database, State }

// If the role went to whoever joined first, a stranger could take over a new server. If no admin
// can sign in, a new ADMIN_EMAIL adds another, who can then disable the old ones.
pub fn add_first_admin() {
  members.add_admin_from_env_with(
    "ADMIN_EMAIL",
    "ADMIN_PASSWORD",
    database,
    Role.admin.rank(),
    (draft, admin) => {
      name = names.for_new_admin(draft.state)
      if not is_legible(name) { panic("an added admin's name can be read") }
      names.give(edit draft.state, admin.id, name)
    },
  )
}

pub data Person {
  key id: Text,
  name: Text,
  email: Text,
  role: Role,
  is_invited: Bool,
  is_disabled: Bool,
  may_change: Bool,
}

export query list(staff: Staff) -> List<Person> {
  database.members().list().items.map(member => Person {
    id: member.id,
    name: account.name_of(database.state(), member.id),
    email: member.name,
    role: roles.with_rank(member.role),
    is_invited: member.invited,
    is_disabled: member.disabled,
    may_change: access.may_change(staff, member),
  })
}

// Adds a member, and mails them a link. Until they've used it, inviting them again sends a new one.
// Checking the mail settings needs a port, which a transaction can't use. So this returns `After`,
// and Invitation's `save` is the transaction.
export mutation invite(_: Staff, name: UserName, email: Text, role: Role) -> After<Invitation, ()> {
  account_mail.check_can_send()
  After(Invitation { name, email, role })
}

data Invitation { name: UserName, email: Text, role: Role }

Invitation is backend.Change {
  fn save(self, staff: Staff, edit db: State, edit tx: Tx) {
    access.check_may_invite(staff, @role)
    check_legible(@name, "name")
    member = password_reset.invite(edit tx, @email, members.as_staff(staff), database)
    members.set_role(edit tx, member.id, @role.rank(), members.as_staff(staff), database)
    names.give(edit db, member.id, @name)
  }
}

// Removes someone who hasn't accepted, which ends their link and frees their address.
export mutation withdraw(staff: Staff, edit db: State, edit tx: Tx, id: Text) {
  // An admin's rank is written out, so that a slip in it is caught.
  claim if succeeds {
    staff.role >= 5 or (old tx.members).get(id)?.disabled != true
  }

  access.check_may_withdraw(staff, tx.members.get(id))
  members.withdraw_invitation(edit tx, id, members.as_staff(staff), database)
  db.names.remove(id)
}

export mutation rename(staff: Staff, edit db: State, id: Text, change: Edit<UserName>) -> UserName {
  claim if succeeds {
    staff.role >= Role.admin.rank() and db.names.row(id) == result
  }

  access.check_may_rename_others(staff)
  saved = db.names.get(id)
    else fail calls.not_found("There's no such person. Their invitation may have been withdrawn.")
  name = change.over(saved)
  check_legible(name, "name")
  names.give(edit db, id, name)
  name
}

export mutation set_role(staff: Staff, edit _db: State, edit tx: Tx, id: Text, role: Role) {
  access.check_may_give_roles(staff)
  members.set_role(edit tx, id, role.rank(), members.as_staff(staff), database)
}

// For someone who has left. They're signed out and can't sign in, and their rows stay.
export mutation set_disabled(
  staff: Staff,
  edit _db: State,
  edit tx: Tx,
  id: Text,
  is_disabled: Bool,
) {
  // Only an admin enables an account. Their rank is written out, so that a slip in it is caught.
  claim before members.enable(_, _, _, _) { staff.role >= 5 }

  if is_disabled {
    members.disable(edit tx, id, members.as_staff(staff), database)
  } else {
    access.check_may_enable(staff)
    members.enable(edit tx, id, members.as_staff(staff), database)
  }
}
