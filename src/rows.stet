// The rows that the server saves. state.stet has their tables, and state_rules.stet their rules.
import unicode
import server/private_rows { Private }
import server/store
import ../share/book_details { BookDetails, max_chapters, Title }
import ../share/calendar { Break, max_breaks, CalendarDate, Weekday, Weekdays }
import ../share/study_days { Outcome, StudyDays }

// A report names its chapter by id, so it follows the chapter through a move or a new title.
pub data Chapter { id: Text, title: Title }

pub data Book { details: BookDetails, chapters: List<Chapter>, is_retired: Bool = false }
  where 1 <= chapters.size <= max_chapters

// A form shows the message that follows each `where`.
pub type UserName = Text
  where not it.is_blank() and it.char_count() <= 100, "Enter a name of up to 100 characters."

// Others are shown the name. The address is for finding this person's family invitations.
pub data Profile {
  name: UserName,
  address: Text,

  // Whoever last sent their account invitation (people.stet). An earlier release didn't save that.
  sender_id: Text? = none,
}

pub fn Profile.new(name: UserName, email: Str) -> Profile {
  Profile { name, address: address_key(email) }
}

pub data ProfileIndexes { sender: store.Index<Text> }

pub ProfileIndexes is store.Indexes<Text, Profile> {
  fn add_keys(edit self, _id: Text, profile: Profile) {
    if profile.sender_id is some(id) { @sender.add(id) }
  }
}

pub fn address_key(email: Str) -> Text { email.trim().lower_ascii() }

// What titles, editions and labels are compared by. It ignores capitals, and counts any run of
// white space as one space.
pub fn name_key(name: Str) -> Text { unicode.words(unicode.name_key(name)).join(" ") }

// These are far more than a real family needs. Without them, one account could make its forecasts
// slow enough to hold up everyone's, or send so many family invitations that it couldn't be
// removed.
pub const max_children = 30
pub const max_family_invitations = 20

// An account's place in a family. A family is only an id, which owns its children's rows.
pub data Parent { family_id: Text, joined: Moment }

pub data ParentIndexes { family: store.Index<Text> }

pub ParentIndexes is store.Indexes<Text, Parent> {
  fn add_keys(edit self, _id: Text, parent: Parent) { @family.add(parent.family_id) }
}

// The address that's invited, and the id of the family that it's invited to.
pub type FamilyInvitationKey = (Text, Text)

pub data FamilyInvitation { sender_id: Text }

pub data FamilyInvitationIndexes { family: store.Index<Text>, sender: store.Index<Text> }

pub FamilyInvitationIndexes is store.Indexes<FamilyInvitationKey, FamilyInvitation> {
  fn add_keys(edit self, key: FamilyInvitationKey, invitation: FamilyInvitation) {
    @family.add(key.1)
    @sender.add(invitation.sender_id)
  }
}

pub type Label = Text
  where not unicode.trim(it).is_empty() and it.char_count() <= 40,
    "Enter a label of up to 40 characters."

pub data Child { label: Label }

pub data ChildIndexes { family: store.Index<Text> }

pub ChildIndexes is store.Indexes<Text, Private<Child>> {
  fn add_keys(edit self, _id: Text, child: Private<Child>) { @family.add(child.owner) }
}

// The ids of a child and a book.
pub type ClimbKey = (Text, Text)

// One child's way through one book.
pub data Climb {
  weekdays: Weekdays,
  is_set_aside: Bool = false,
  target: CalendarDate? = none,

  // By chapter id. An entry stays, unused, if its chapter is reported or removed. So clearing a
  // report brings it back, and a coordinator never has to touch a family's row.
  days_so_far: Map<Text, StudyDays> = Map(),
}

pub Climb is store.Row {
  version = 2

  // Three days a week become Monday to Wednesday, and so on.
  fn upgrade(take old: ClimbV1) -> Climb {
    Climb { weekdays: Weekday.all[..old.days_a_week], is_set_aside: old.is_set_aside }
  }
}

// A climb as it was saved before there were weekdays.
data ClimbV1 { days_a_week: DaysAWeek, is_set_aside: Bool = false }
type DaysAWeek = Int where 1 <= it <= 7

pub ClimbV1 is store.Row

pub data ClimbIndexes { book: store.Index<Text> }

pub ClimbIndexes is store.Indexes<ClimbKey, Private<Climb>> {
  fn add_keys(edit self, key: ClimbKey, _climb: Private<Climb>) { @book.add(key.1) }
}

// The ids of a child, a book and a chapter. So a child can't have two reports for one chapter.
pub type ReportKey = (Text, Text, Text)

pub data ReportIndexes { chapter: store.Index<Text> }

pub ReportIndexes is store.Indexes<ReportKey, Private<Outcome>> {
  fn add_keys(edit self, key: ReportKey, _outcome: Private<Outcome>) { @chapter.add(key.2) }
}

// All of a family's breaks are in one row, so that no key or index tells whom a break is for.
pub data Calendar { breaks: List<Break> } where breaks.size <= max_breaks
