// Proves that a label, a break or what's in a climb makes no difference to what these queries tell
// an outsider, even in a refusal. Nothing calls this code, so add a function for each new query.
//
// The prover can't compare two runs of `books.shelf` or `progress.all`. Their own claims say what
// they list, and access.tests compares two runs of every route.
import server/backend { User }
import server/members { Members }
import server/private_rows { Private }
import ./access
import ./books
import ./breaks
import ./children
import ./family
import ./progress
import ./rows { Calendar, Child, Climb, ClimbKey }
import ./state { State }

pub type Secret =
  | label(child_id: Text, child: Child)
  | climb(key: ClimbKey, climb: Climb)
  | calendar(family_id: Text, saved: Calendar)

type Reply<T, E> = sent(T) | refused(E)

fn reply<T, E>(query: fn() -> T fails E) -> Reply<T, E> {
  :sent(query() catch refusal { return :refused(refusal) })
}

// Gives a child another label or climb, or a family other breaks, unless the user is one of its
// parents. This doesn't ask access.stet who that is, or a mistake there would change the rule along
// with the code.
fn change_secretly(edit db: State, user: User, secret: Secret) {
  own_family = db.parents.get(user.id)?.family_id
  match secret {
    :label(id, child) => if db.children.get(id) is some(saved) and saved.owner != own_family {
      db.children.put(id, Private(saved.owner, child))
    }
    :climb(key, climb) => if db.climbs.get(key) is some(saved) and saved.owner != own_family {
      db.climbs.put(key, Private(saved.owner, climb))
    }
    :calendar(family_id, saved) => if family_id != own_family {
      db.calendars.put(family_id, Private(family_id, saved))
    }
  }
}

pub fn no_list_of_children_tells(edit db: State, user: User, secret: Secret) -> ProofOnly<Bool>
    fails nothing {
  claim result

  ids_before = access.child_ids(db, user)
  before = reply(() => children.list(user, db))
  change_secretly(edit db, user, secret)
  ids_after = access.child_ids(db, user)
  proof same_members_sorted(ids_before, ids_after, (a, b) => a < b)
  after = reply(() => children.list(user, db))
  proof_only(identical(before, after))
}

pub fn no_forecast_tells(
  edit db: State,
  user: User,
  secret: Secret,
  child_id: Text,
  book_id: Text,
) -> ProofOnly<Bool> fails nothing {
  claim result

  before = reply(() => progress.one(user, db, child_id, book_id))
  change_secretly(edit db, user, secret)
  after = reply(() => progress.one(user, db, child_id, book_id))
  proof_only(identical(before, after))
}

pub fn no_book_tells(edit db: State, user: User, secret: Secret, id: Text) -> ProofOnly<Bool>
    fails nothing {
  claim result

  before = reply(() => books.one(user, db, id))
  change_secretly(edit db, user, secret)
  after = reply(() => books.one(user, db, id))
  proof_only(identical(before, after))
}

pub fn no_family_tells(
  edit db: State,
  accounts: Members,
  user: User,
  secret: Secret,
) -> ProofOnly<Bool> fails nothing {
  claim result

  before = family.shown(user, db, accounts)
  change_secretly(edit db, user, secret)
  after = family.shown(user, db, accounts)
  proof_only(identical(before, after))
}

pub fn no_family_invitation_tells(edit db: State, user: User, secret: Secret) -> ProofOnly<Bool>
    fails nothing {
  claim result

  before = reply(() => family.invitations(user, db))
  change_secretly(edit db, user, secret)
  after = reply(() => family.invitations(user, db))
  proof_only(identical(before, after))
}

pub fn no_list_of_breaks_tells(edit db: State, user: User, secret: Secret) -> ProofOnly<Bool>
    fails nothing {
  claim result

  before = reply(() => breaks.list(user, db))
  change_secretly(edit db, user, secret)
  after = reply(() => breaks.list(user, db))
  proof_only(identical(before, after))
}
