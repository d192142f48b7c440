import calls { Edit, Seen }
import server/access_test { Customer, Exception }
import server/scenarios { TestClient, anonymous }
import server/two_worlds
import ../share/book_details { BookDetails, Subject }
import ../share/calendar { usual_weekdays }
import ./books
import ./breaks
import ./catalog
import ./children
import ./climbs
import ./family
import ./fixtures {
  address, away, Climber, climber, in_2027, invited_to_account, joined, list_book, own_id,
  send_family_invitation, set_days_so_far, set_target, signed_in, spring,
}
import ./main { play }
import ./people
import ./progress
import ./reports

// This fails if a user can see or change what's another's, or use what's only for coordinators. It
// finds each export by itself.
test "each route keeps users apart" with scenarios {
  set_time_limit(5m)
  access_test.run(play, name => set_up_users(name, shares_book: false), for_everyone())
}

// Only here does a call that names the other's child find a climb to get at.
test "each route keeps users apart when their children are in the same book" with scenarios {
  set_time_limit(5m)

  // A forecast has the other family's figures in it. The test above looks at what else it has.
  exceptions = for_everyone() + [Exception.shared_reply("/_calls/progress/*")]
  access_test.run(play_with_a_book, name => set_up_users(name, shares_book: true), exceptions)
}

fn for_everyone() -> List<Exception> {
  [
    :shared("/_calls/account/join"),
    :shared("/_calls/reset/*"),

    // Every family uses the same books and chapters.
    :shared("/_calls/books/*"),
    :shared_input("/_calls/*", "book_id"),
    :shared_input("/_calls/reports/*", "chapter_id"),
  ]
}

// The tests above let a `:shared` route send anything. The next four play a scene twice, changing
// only a secret, and fail if any route then sends an outsider something different.
test "only a coordinator can tell what a member's email address is" with scenarios {
  set_time_limit(5m)
  two_worlds.run(play, worlds => {
    (admin, (bo, _)) = (signed_in("admin"), invited_to_account("bo"))
    _ = worlds.secretly_either(
      owner: admin,
      outsiders: [bo, anonymous()],
      () => admin.post_call(Server.people.invite("Ann", "ann@example.com", :parent)),
      () => admin.post_call(Server.people.invite("Ann", "amy@example.com", :parent)),
    )
  })
}

test "nothing that another family or an admin is sent depends on a label, a climb or a break"
    with scenarios {
  set_time_limit(5m)
  two_worlds.run(play, worlds => {
    (admin, ann, bo) = (signed_in("admin"), joined("ann"), joined("bo"))
    book = list_book(admin, "Algebra", ["Sets", "Lines"])
    wren = climber(ann, "Wren", book, "4")
    _ = climber(bo, "Kit", book, "")
    change_secrets(edit worlds, ann, wren, [copy bo, copy admin, anonymous()])
    guess_secrets(bo, wren)
    guess_secrets(admin, wren)
    edit_chapters(admin, book)
  })
}

// The secrets above move nobody else's forecast. Whose report it is does, and moves no median.
test "nothing that another family or an admin is sent depends on which child made a report"
    with scenarios {
  set_time_limit(5m)
  two_worlds.run(play, worlds => {
    (admin, ann, bo) = (signed_in("admin"), joined("ann"), joined("bo"))
    book = list_book(admin, "Algebra", ["Sets", "Lines", "Curves"])
    (wren, ash) = (climber(ann, "Wren", book, "4"), climber(ann, "Ash", book, ""))
    _ = climber(bo, "Kit", book, "2 3 5")
    _ = worlds.secretly_either(
      owner: ann,
      outsiders: [copy bo, copy admin],
      () => ann.post_call(Server.reports.finish(wren.seen(1), 9)),
      () => ann.post_call(Server.reports.finish(ash.seen(1), 9)),
    )

    guess_secrets(bo, wren)
    _ = bo.post_call(Server.reports.clear(wren.seen(1, :finished(9))))
    _ = bo.post_call(Server.climbs.remove(wren.child_id, book.id, Seen.of(2)))
    admin.send(Server.catalog.move_chapter(book.id, book.chapters[1].id, book.chapters[0].id))
  })
}

type Outsider = invited_to_family | left | removed

test "no label, climb or break shows to someone who is only invited, has left or was removed"
    with scenarios {
  set_time_limit(10m)
  outsider = each(Outsider.invited_to_family, :left, :removed)
  way_in: List<Str> = if outsider is :invited_to_family {
    ["POST /_calls/family/accept"]
  } else {
    []
  }

  two_worlds.run(play, except: way_in, worlds => {
    (admin, ann, cy) = (signed_in("admin"), joined("ann"), joined("cy"))
    book = list_book(admin, "Algebra", ["Sets", "Lines"])
    family_id = send_family_invitation(ann, "cy", cy)
    if outsider is not :invited_to_family { cy.send(Server.family.accept(family_id, Seen.of(0))) }

    // Whoever goes had added the child themselves, and so knows every id.
    wren = climber(if outsider is :invited_to_family { ann } else { cy }, "Wren", book, "4")
    match outsider {
      :invited_to_family => {}
      :left => cy.send(Server.family.remove_parent(own_id(cy)))
      :removed => ann.send(Server.family.remove_parent(own_id(cy)))
    }

    change_secrets(edit worlds, ann, wren, [copy cy])
    guess_secrets(cy, wren)
    edit_chapters(admin, book)
  })
}

fn change_secrets(
  edit worlds: two_worlds.Worlds,
  parent: TestClient,
  child: Climber,
  outsiders: [TestClient],
) {
  _ = worlds.secretly_either(
    owner: parent,
    outsiders: outsiders,
    () => {
      _ = parent.send(
        Server.climbs.set_weekdays(child.child_id, child.book.id, Edit.of(usual_weekdays, [
          :friday,
        ]))
      )
      _ = parent.send(Server.breaks.add(spring()))
      set_target(parent, child, in_2027("05-28"))
      set_days_so_far(parent, child, 1, 18)
      parent.post_call(Server.children.rename(child.child_id, Edit.of("Wren", "Kit")))
    },
    () => {
      parent.send(Server.climbs.set_aside(child.child_id, child.book.id, true))
      _ = parent.send(Server.breaks.add(away("Camp", "05-10", "05-14", child_id: child.child_id)))
      parent.post_call(Server.children.rename(child.child_id, Edit.of("Wren", "Juniper")))
    },
  )
}

// Each of these would be a right guess in one world, or gets a parent a refusal of its own. The
// test wouldn't make them up, since several of their inputs have to agree.
fn guess_secrets(outsider: TestClient, child: Climber) {
  id = child.child_id
  _ = outsider.post_call(Server.children.rename(id, Edit.of("Kit", "Mine")))
  _ = outsider.post_call(Server.children.remove(Seen.of(children.Child { id, label: "Kit" })))
  _ = outsider.post_call(Server.climbs.start(id, child.book.id, [:friday]))
  _ = outsider.post_call(
    Server.climbs.set_weekdays(id, child.book.id, Edit.of([:friday], [:monday]))
  )
  _ = outsider.post_call(
    Server.climbs.set_target(id, child.book.id, Edit.of(in_2027("05-28"), none))
  )
  _ = outsider.post_call(
    Server.climbs.set_days_so_far(id, child.book.id, child.book.chapters[1].id, Edit.of(18, none))
  )
  _ = outsider.post_call(Server.climbs.set_aside(id, child.book.id, true))
  _ = outsider.post_call(Server.breaks.add(away("Camp", "05-10", "05-14", child_id: id)))
  _ = outsider.post_call(Server.progress.one(id, "no such book"))
}

fn edit_chapters(coordinator: TestClient, book: books.Book) {
  (first, second) = (book.chapters[0], book.chapters[1])
  coordinator.send(Server.catalog.move_chapter(book.id, second.id, first.id))
  coordinator.send(Server.catalog.remove_chapter(book.id, second.id, Seen.of(second.title)))
  _ = coordinator.send(
    Server.catalog.rename_chapter(book.id, first.id, Edit.of(first.title, "Logic"))
  )
}

// List what a lower role may use after `except`, so that a route that's added later is refused too.
const only_for_admins = """
  /_calls/people/* except /_calls/people/list /_calls/people/invite /_calls/people/withdraw
  /_calls/people/set_disabled
  """

fn play_with_a_book(scene: fn()) {
  play(() => {
    _ = list_book(signed_in("admin"), "Algebra", ["Sets", "Lines", "Curves"])
    scene()
  })
}

// This is called for each of two users, on one server. If the test can't make an export work, it
// prints a line to add here, and a release waits for that.
fn set_up_users(name: Str, shares_book: Bool) -> Customer {
  (user, signed_out, admin) = (joined(name), joined("old-{name}"), signed_in("admin"))
  expect signed_out.post("/_calls/sign_out", "").status() == 204
  ((clerk, _), (leaver, leaver_id)) = (
    invited_to_account("clerk-{name}", :coordinator),
    invited_to_account("left-{name}", :coordinator),
  )
  use_family_exports(user, name)
  book = if shares_book {
    admin.send(Server.books.shelf()).first_where(it => it.details.title == "Algebra") else never
  } else {
    list_book(admin, "Algebra {access_test.names.find(name) else never}", [
      "Sets", "Lines", "Curves",
    ])
  }

  use_child_exports(user, name, book)
  use_catalog_exports(admin, name)
  Customer {
    people: [user],
    staff: [copy admin, copy clerk],
    staff_only: ["/_calls/people/*", "/_calls/catalog/*"],
    refused: [(signed_out, "/_calls/account/my_name"), (clerk, only_for_admins)],
    leavers: [(leaver, admin.new_call(Server.people.set_disabled(leaver_id, true)))],
  }
}

// The test copies these calls, and has the other user try them. Leave set_aside for it to find by
// itself, since it would try a copy of that on a new child, who has no books.
fn use_child_exports(parent: TestClient, name: Str, book: books.Book) {
  child = climber(parent, "{name} junior", book, "4 skip 6")
  _ = parent.send(Server.children.rename(child.child_id, Edit.of("{name} junior", "{name} minor")))
  _ = parent.send(Server.climbs.set_weekdays(child.child_id, book.id, Edit.of(usual_weekdays, [
    :monday, :friday,
  ])))
  _ = parent.send(
    Server.breaks.add(away("{name} camp", "05-10", "05-14", child_id: child.child_id))
  )
  parent.send(Server.reports.clear(child.seen(2, :finished(6))))
  parent.send(
    Server.climbs.remove(climber(parent, "{name} major", book, "").child_id, book.id, Seen.of(0))
  )
}

fn use_family_exports(parent: TestClient, name: Str) {
  partner = joined("partner-{name}")
  parent.send(Server.family.accept(send_family_invitation(partner, name, parent), Seen.of(0)))
  parent.send(Server.family.remove_parent(own_id(parent)))
  parent.send(Server.family.decline(send_family_invitation(partner, name, parent)))
  _ = send_family_invitation(partner, name, parent)
  parent.send(Server.family.invite(address("friend-{name}")))
  parent.send(Server.family.withdraw("friend-{name}@example.com"))
}

// Without these, the test finds no title that's free for each subject, and no chapter to move ahead
// of.
fn use_catalog_exports(coordinator: TestClient, name: Str) {
  number = access_test.names.find(name) else never
  for subject in Subject.all {
    details = BookDetails { title: "{subject.label} {number}", subject }
    _ = coordinator.send(Server.catalog.add_book(details, "Basics"))
  }

  book = list_book(coordinator, "Geometry {number}", ["Points", "Angles"])
  coordinator.send(Server.catalog.move_chapter(book.id, book.chapters[1].id, book.chapters[0].id))
}
