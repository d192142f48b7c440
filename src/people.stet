// What staff and admins do to other people's accounts. Each can change those of a lower rank, and
// admins can also demote or disable each other. Nobody can change their own, so an admin is always
// left.
//
// An *account invitation* is sent under People, and mails a link that makes someone a member. The
// other kind, a family invitation, is in family.stet.
//
// Nothing here sets a password or an address, since whoever can do that can sign in as anyone, and
// read what's private to them. People choose their own passwords, by a link that's mailed to them.
import calls
import email { Email }
import server/backend { After, Staff, Tx }
import server/members
import server/password_reset
import ./account
import ./account { UserName }
import ./account_mail
import ./roles
import ./roles { Role }
import ./rows { Profile }
import ./state { database, State }

// If the role went to whoever joined first, a stranger could take over a new server. If no admin
// can sign in, a new ADMIN_EMAIL adds another, who can then disable the old ones.
pub fn add_first_admin() {
  members.add_admin_from_env_with(
    "ADMIN_EMAIL",
    "ADMIN_PASSWORD",
    database,
    Role.admin.rank(),
    (draft, admin) => {
      draft.state.profiles.insert(admin.id, Profile("Admin", admin.name))
    },
  )
}

pub data Person {
  key id: Text,
  name: Text,
  email: Text,
  role: Role,
  is_invited: Bool,
  is_disabled: Bool,
  may_change: Bool,
}

export query list(staff: Staff) -> List<Person> {
  database.members().list().items.map(member => Person {
    id: member.id,
    name: account.name_of(database.state(), member.id),
    email: member.name,
    role: roles.with_rank(member.role),
    is_invited: member.invited,
    is_disabled: member.disabled,
    may_change: member.role < staff.role
      or (member.role == staff.role and staff.role >= Role.admin.rank() and member.id != staff.id),
  })
}

// Adds a member, and mails them a link. Until they've used it, inviting them again sends a new one.
// Checking the mail settings needs a port, which a transaction can't use. So this returns `After`,
// and AccountInvitation's `save` is the transaction.
export mutation invite(
  _: Staff,
  name: UserName,
  email: Text,
  role: Role,
) -> After<AccountInvitation, ()> {
  account_mail.check_can_send()

  // A family invitation takes an Email. This one keeps the text, and so the capitals as typed.
  if Email.read(email) is none {
    fail calls.invalid("Enter an email address, such as ann@example.com.", field: "email")
  }

  After(AccountInvitation { name, email, role })
}

data AccountInvitation { name: UserName, email: Text, role: Role }

AccountInvitation is backend.Change {
  fn save(self, staff: Staff, edit db: State, edit tx: Tx) {
    claim if succeeds {
      any password_reset.invite(_, _, _, _) returned invitee {
        db.profiles.row(invitee.id)?.sender_id == staff.id
      }
    }

    if @role is not :parent { roles.check_at_least(staff.role, :admin) }
    member = password_reset.invite(edit tx, @email, members.as_staff(staff), database)
    members.set_role(edit tx, member.id, @role.rank(), members.as_staff(staff), database)
    profile = db.profiles.get(member.id) else Profile(@name, member.name)
    db.profiles.put(member.id, Profile { ..profile, name: @name, sender_id: staff.id })
  }
}

// Removes someone who hasn't accepted, which ends their link and frees their address.
export mutation withdraw(staff: Staff, edit db: State, edit tx: Tx, id: Text) {
  claim if succeeds { members.withdraw_invitation(id: id) returned _ }

  members.withdraw_invitation(edit tx, id, members.as_staff(staff), database)
  db.profiles.remove(id)
}

// Whoever loses their role could otherwise get it back, by a link to another address of their own.
fn withdraw_account_invitations_from(staff: Staff, edit db: State, edit tx: Tx, sender_id: Str) {
  claim if succeeds {
    has_withdrawn_account_invitations(old db, db, (old tx).members, sender_id)
  }

  sent = db.profiles.all_with_key(it => it.sender, sender_id).keys()
  open = sent.filter(id => tx.members.get(id)?.invited == true)
  for done, withdrawn in open {
    invariant every id: Text {
      db.profiles.row(id) == if open[..done].has(id) { none } else { (old db).profiles.row(id) }
    }

    withdraw(staff, edit db, edit tx, withdrawn)
  }
}

export mutation set_role(staff: Staff, edit db: State, edit tx: Tx, id: Text, role: Role) {
  claim if succeeds and (old tx).members.get(id) is some(was) {
    if role.rank() < was.role {
      withdraw_account_invitations_from(sender_id: id) returned _
    } else {
      identical(db, old db)
    }
  }

  roles.check_at_least(staff.role, :admin)
  is_demoted = tx.members.get(id) is some(member) and role.rank() < member.role
  members.set_role(edit tx, id, role.rank(), members.as_staff(staff), database)
  if is_demoted {
    withdraw_account_invitations_from(staff, edit db, edit tx, id)
  }
}

// For someone who has left. They're signed out and can't sign in. Their children and their
// place in the family stay.
export mutation set_disabled(
  staff: Staff,
  edit db: State,
  edit tx: Tx,
  id: Text,
  is_disabled: Bool,
) {
  claim if succeeds and is_disabled { withdraw_account_invitations_from(sender_id: id) returned _ }

  if is_disabled {
    members.disable(edit tx, id, members.as_staff(staff), database)
    db.withdraw_family_invitations_from(id)
    withdraw_account_invitations_from(staff, edit db, edit tx, id)
  } else {
    members.enable(edit tx, id, members.as_staff(staff), database)
  }
}

// ## What the claims mean

// Whether everyone has gone whom that sender invited last and who hadn't accepted, and nobody else.
spec fn has_withdrawn_account_invitations(
  before: State,
  after: State,
  accounts: members.Members,
  sender_id: Text,
) -> Bool {
  every id: Text {
    was = before.profiles.row(id)
    is_open = was?.sender_id == sender_id and accounts.get(id)?.invited == true
    after.profiles.row(id) == if is_open { none } else { was }
  }
}
