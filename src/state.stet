// What the server saves, and the rules that it follows. Rows are held in memory, and each change is
// synced to a log on disk before the reply is sent.
import server/members
import server/private_rows { Private }
import server/saved_state
import server/store
import ./roles { Role }
import ./rows { Book, Child, ChildIndexes, Parent, ParentIndexes }

// A form shows the message that follows each `where`.
pub type UserName = Text
  where not it.is_blank() and it.char_count() <= 100, "Enter a name of up to 100 characters."

pub type State {
  // By user id. Show these to others, and not email addresses.
  pub names: store.Table<Text, UserName> = store.Table(),
  pub books: store.Table<Text, Book> = store.Table(),  // by id

  // By user id.
  pub parents: store.Table<Text, Parent, store.InMemory, ParentIndexes> = store.Table(),

  // By id.
  pub children: store.Table<Text, Private<Child>, store.InMemory, ChildIndexes> = store.Table(),
}

pub State is store.Tables

pub const database = saved_state.Database<State>.new()

// Users sign in with an email address that they've shown is theirs. Their session is in a cookie.
pub const store_options: saved_state.Options = saved_state.Options {
  members: members.Options {
    token_transport: :cookie,
    names: :confirmed_emails,
    // So that an admin who leaves can be removed by another. Any admin can then demote or disable
    // the rest, so say that in your README.
    top_role: Role.admin.rank(),
  },
}

pub State is saved_state.Stored {
  keeps_members = true
  keeps_jobs = true
  staff_role = Role.coordinator.rank()  // The lowest rank for an export that takes `Staff`.

  // This runs after every change, whichever mutation, job or sign-up made it. If a rule is broken,
  // nothing is saved. To add a rule, copy one of these, and test it in state.tests.
  fn rules(before: State, after: State, edit tx: saved_state.Tx) {
    // A new table won't compile until it's listed here. Give it a rule, or write `name: _`.
    State { names, books, parents, children } = after

    is_coordinator = tx.role >= Role.coordinator.rank()

    only_own_name = names.all_changes(before.names, (member_id, _, _) => member_id == tx.user_id)
    tx.guard_rule("only a coordinator can set someone else's name", only_own_name or is_coordinator)

    same_books = books.all_changes(before.books, (_, _, _) => false)
    kept_books = tx.keeps_rule("only a coordinator can change a book", same_books or is_coordinator)
    proved require kept_books

    family = after.family_of(tx.user_id)
    only_own_children = children.all_old_rows(before.children, row => row.owner == family)
      and children.all_new_values(before.children, row => row.owner, owner => owner == family)
    kept_children = tx.keeps_rule("only its family can change a child", only_own_children)
    proved require kept_children

    only_welcome = parents.all_changes(before.parents, (id, _, parent) => {
      joined = parent else return true
      id == tx.user_id and before.parent_count(joined.family_id) == 0
    })

    kept_families = tx.keeps_rule("nobody gets into a family uninvited", only_welcome)
    proved require kept_families
  }
}

// Someone has no family until they first need one.
pub fn State.family_of(self, user_id: Str) -> Text? { @parents.get(user_id)?.family_id }

pub fn State.parent_count(self, family_id: Str) -> Int {
  @parents.count_by(it => it.family, family_id)
}

// Returns the family of whoever is making this change, and starts one if they have none.
pub fn State.family_or_new(edit self, edit tx: saved_state.Tx) -> Text {
  if @family_of(tx.user_id) is some(existing) { return existing }
  family_id = tx.new_id()
  if @parent_count(family_id) != 0 { panic("a new id is never in use") }
  @parents.put(tx.user_id, Parent { family_id, joined: tx.now })
  family_id
}
