// Who may see and do what. Queries and mutations get their rows from these functions, and don't
// test the user themselves.
//
// No refusal, here or in a mutation, may quote a label or a break. The server keeps a refusal for
// a while, and sends it again to someone who repeats the call, even if they've left the family.
import calls
import server/backend { User }
import server/members { Members }
import server/private_rows { Private }
import ../share/calendar { Break }
import ../share/study_days { Outcome }
import ./medians { Figures, Report }
import ./rows { Book, Child, Climb, FamilyInvitation, FamilyInvitationKey, ReportKey }
import ./state { State }

// ## Books
// Every member may read every book.

pub fn book(db: State, id: Str) -> Book {
  db.books.get(id) else fail calls.not_found("That book isn't on the shelf.")
}

pub fn all_books(db: State) -> List<(Text, Book)> { db.books.all().to_list() }

pub fn chapter_index(chapters: [rows.Chapter], id: Str) -> Size {
  chapters.find_where(it => it.id == id)
    else fail calls.not_found("That chapter is no longer in the book.")
}

// ## Families
// From here on, a role makes no difference.

pub fn family_id(db: State, user: User) -> Text {
  db.family_of(user.id) else fail calls.not_found("You aren't in a family.")
}

// The user and those who share their children, in the order that they joined.
pub fn parent_ids(db: State, user: User) -> List<Text> {
  claim if db.parents.row(user.id) is some(own) {
    every id: Text {
      result.has(id) == (db.parents.row(id)?.family_id == own.family_id)
    }
  }

  claim every j in 0..result.size {
    every i in 0..j {
      db.parents.row(result[i]) is some(earlier)
        and db.parents.row(result[j]) is some(later)
        and earlier.joined <= later.joined
    }
  }

  family = db.family_of(user.id) else return [user.id]
  parents = db.parents.all_with_key(it => it.family, family).to_list()
  parents.sorted_by(((_, parent)) => parent.joined).map(((id, _)) => id)
}

pub fn is_disabled(accounts: Members, id: Str) -> Bool { accounts.get(id)?.disabled == true }

// The one parent who may invite. If later ones could, they could let a removed parent back in.
pub fn first_parent(db: State, accounts: Members, user: User) -> Text? {
  // If it's the user, then they aren't disabled, and every parent who joined before them is.
  claim if result == user.id {
    accounts.get(user.id)?.disabled != true and every id: Text {
      if db.parents.row(user.id) is some(first)
          and db.parents.row(id) is some(other)
          and other.family_id == first.family_id {
        first.joined <= other.joined or accounts.get(id)?.disabled == true
      }
    }
  }

  parent_ids(db, user).first_where(id => not is_disabled(accounts, id))
}

// Returns why the user may not take this parent out of their family, or none if they may.
pub fn removal_refusal(db: State, user: User, parent_id: Str) -> Text? {
  not_ours = "They aren't in your family."
  remover = db.parents.get(user.id) else return not_ours
  parent = db.parents.get(parent_id) else return not_ours
  if parent.family_id != remover.family_id { return not_ours }
  if db.parent_count(parent.family_id) == 1 { return "You're the family's only parent." }

  // Someone who was invited by mistake mustn't be able to take the family over.
  if parent_id != user.id and parent.joined <= remover.joined {
    return "You can only remove a parent who joined after you."
  }

  none
}

// Whether the user's family has children whom nobody could reach without this parent.
pub fn is_needed(db: State, accounts: Members, user: User, parent_id: Str) -> Bool {
  claim result
    == (db.parents.row(user.id) is some(parent)
      and db.child_count(parent.family_id) > 0
      and every id: Text {
        if id != parent_id and db.parents.row(id)?.family_id == parent.family_id {
          accounts.get(id)?.disabled == true
        }
      })

  family = db.family_of(user.id) else return false
  db.child_count(family) > 0
    and parent_ids(db, user).all(id => id == parent_id or is_disabled(accounts, id))
}

pub fn addresses_invited_to_family(db: State, user: User) -> List<Text> {
  family = db.family_of(user.id) else return []
  db.family_invitations.all_with_key(it => it.family, family).keys().map(((address, _)) => address)
}

pub fn family_invitations_to(
  db: State,
  user: User,
) -> List<(FamilyInvitationKey, FamilyInvitation)> {
  address = db.address_of(user.id) else return []
  db.family_invitations.all().under(address).to_list()
}

pub fn family_invitation_key(db: State, user: User, family: Str) -> FamilyInvitationKey {
  if db.address_of(user.id) is some(address) and db.family_invitations.has((address, family)) {
    return (address, family)
  }

  fail calls.not_found("That invitation is no longer open.")
}

// ## Children

// Returns none if the row is another family's.
pub fn own<T: Copy + Owned>(db: State, user: User, stored: Private<T>?) -> T? {
  claim (result is not none)
    == (stored is some(kept) and db.parents.row(user.id)?.family_id == kept.owner)
  claim if result is some(row) and stored is some(kept) { identical(row, inside(kept)) }

  row = try stored
  copy try row.read(private_rows.read_as(try db.family_of(user.id)))
}

pub fn child_ids(db: State, user: User) -> List<Text> {
  claim every id: Text {
    result.has(id)
      == (db.parents.row(user.id) is some(parent)
        and db.children.row(id)?.owner == parent.family_id)
  }

  claim every i in 1..result.size { result[i - 1] < result[i] }

  family = db.family_of(user.id) else return []
  db.children.all_with_key(it => it.family, family).keys()
}

// Another family's child gets the same answer as one who doesn't exist.
pub fn child(db: State, user: User, id: Str) -> Child {
  own(db, user, db.children.get(id)) else fail calls.not_found("That child isn't in your family.")
}

pub fn climb(db: State, user: User, child_id: Str, book_id: Str) -> Climb {
  _ = child(db, user, child_id)
  own(db, user, db.climbs.get((child_id, book_id)))
    else fail calls.not_found("That isn't one of this child's books.")
}

pub fn outcome(db: State, user: User, key: ReportKey) -> Outcome? {
  own(db, user, db.reports.get(key))
}

// ## Breaks

// Gives the family's breaks in the order that they were added.
pub fn breaks(db: State, user: User) -> List<Break> {
  claim result == saved_breaks(db, user)

  family = db.family_of(user.id) else return []
  own(db, user, db.calendars.get(family))?.breaks else []
}

// How many breaks would be left with no parent, if the user joined another family.
pub fn breaks_at_stake(db: State, user: User) -> Int {
  family = db.family_of(user.id) else return 0
  if db.parent_count(family) > 1 { 0 } else { breaks(db, user).size }
}

pub fn break_index(ours: [Break], id: Str) -> Size {
  ours.find_where(it => it.id == id)
    else fail calls.not_found("That isn't one of your family's breaks.")
}

// ## The group's figures

// Whose reports are counted. A pace is judged by `all_but` the child.
pub type Group = everyone | all_but(child_id: Str)

// This reads every family's reports of a chapter, and lets out only their median and their counts.
pub fn figures(db: State, chapter_id: Str, group: Group) -> Figures {
  claim medians.are_figures_of(result, saved_reports(db, chapter_id, group))

  found = db.reports.all_with_key(it => it.chapter, chapter_id).to_list()

  // The index gives the same rows as a search of the whole table, and in the same order.
  spec wanted = db.reports.entries().filter(row => row.0.2 == chapter_id)
  prove every row in found { row.0.2 == chapter_id }
  prove found.all_distinct(row => row.0)
  prove every i in 1..found.size { found[i - 1].0 < found[i].0 }
  prove found.strictly_sorted((a, b) => a.0 < b.0)
  prove db.reports.entries().strictly_sorted((a, b) => a.0 < b.0)
  prove wanted.strictly_sorted((a, b) => a.0 < b.0)
  prove every row in wanted {
    any other in found { identical(row, other) }
  }

  prove every row in found {
    any other in wanted { identical(row, other) }
  }

  proof same_members_sorted(found, wanted, (a, b) => a.0 < b.0)

  reports = found.map(((key, stored)) => {
    reported = stored.read(private_rows.read_as(stored.owner)) else panic("its owner can read it")
    Report { child_id: key.0, outcome: reported }
  })

  match group {
    :everyone => medians.figures(reports)
    :all_but(child_id) => medians.figures_without(reports, child_id)
  }
}

// This goes through the whole table, so it doesn't share a mistake in the index.
pub spec fn saved_reports(db: State, chapter_id: Str, group: Group) -> List<Report> {
  db.reports.entries()
    .filter(row => row.0.2 == chapter_id)
    .map(((key, stored)) => Report { child_id: key.0, outcome: inside(stored) })
    .filter(report => group != :all_but(report.child_id))
}

pub spec fn saved_outcome(db: State, key: ReportKey) -> Outcome? { inside(try db.reports.row(key)) }

// The breaks of the family that the user is a parent in.
pub spec fn saved_breaks(db: State, user: User) -> List<Break> {
  parent = db.parents.row(user.id) else return []
  kept = db.calendars.row(parent.family_id) else return []
  if kept.owner == parent.family_id { inside(kept).breaks } else { [] }
}

// What a row holds. Only claims can call this.
pub spec fn inside<T>(stored: Private<T>) -> T {
  stored.read(private_rows.read_as(stored.owner)) else never
}
