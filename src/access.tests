import calls { Edit, Seen }
import server/access_test { Customer }
import server/scenarios { TestClient, anonymous }
import server/two_worlds
import ./account { joined, signed_in }
import ./books
import ./children
import ./climbs
import ./fixtures { climber, list_book }
import ./main { play }
import ./people { invited }
import ./reports

// This fails if a user can see or change what's another's, or use what's only for staff. It finds
// each export by itself, so keep it when you replace the example. If the app is meant to share
// something, list that here.
test "each route keeps users apart" with scenarios {
  set_time_limit(5m)
  access_test.run(play, set_up_users, [
    :shared("/_calls/account/join"),
    :shared("/_calls/reset/*"),

    // Every family uses the same books and chapters.
    :shared("/_calls/books/*"),
    :shared_input("/_calls/*", "book_id"),
    :shared_input("/_calls/reports/*", "chapter_id"),
  ])
}

// The test above lets a `:shared` route send anything. This one plays a scene twice, changing only
// a secret, and fails if any route then sends an outsider something different. Copy it for each
// thing that your app hides, such as a private title or a bid.
test "only staff can tell what a member's email address is" with scenarios {
  set_time_limit(5m)
  two_worlds.run(play, worlds => {
    (admin, (bo, _)) = (signed_in("admin"), invited("bo"))
    _ = worlds.secretly_either(
      owner: admin,
      outsiders: [bo, anonymous()],
      () => admin.post_call(Server.people.invite("Ann", "ann@example.com", :parent)),
      () => admin.post_call(Server.people.invite("Ann", "amy@example.com", :parent)),
    )
  })
}

// List what a lower role may use after `except`, so that a route that's added later is refused too.
const only_for_admins = """
  /_calls/people/* except /_calls/people/list /_calls/people/invite /_calls/people/withdraw
  /_calls/people/set_disabled
  """

// This is called for each of two users, on one server. If the test can't make an export work, it
// prints a line to add here, and a release waits for that.
fn set_up_users(name: Str) -> Customer {
  (user, signed_out, admin) = (joined(name), joined("old-{name}"), signed_in("admin"))
  expect signed_out.post("/_calls/sign_out", "").status() == 204
  ((clerk, _), (leaver, leaver_id)) =
    (invited("clerk-{name}", :coordinator), invited("left-{name}", :coordinator))
  use_each_export(user, name, list_book(admin, "Algebra {name.size}", ["Sets", "Lines", "Curves"]))
  Customer {
    people: [user],
    staff: [copy admin, copy clerk],
    staff_only: ["/_calls/people/*", "/_calls/catalog/*"],
    refused: [(signed_out, "/_calls/account/my_name"), (clerk, only_for_admins)],
    leavers: [(leaver, admin.new_call(Server.people.set_disabled(leaver_id, true)))],
  }
}

// The test copies these calls, and has the other user try them.
fn use_each_export(parent: TestClient, name: Str, book: books.Book) {
  child = climber(parent, "{name} junior", book, "4 skip 6")
  _ = parent.send(Server.children.rename(child.child_id, Edit.of("{name} junior", "{name} minor")))
  parent.send(Server.reports.clear(child.seen(2, :finished(6))))
  parent.send(Server.climbs.set_days_a_week(child.child_id, book.id, 5))
  parent.send(Server.climbs.set_aside(child.child_id, book.id, true))
  parent.send(
    Server.climbs.remove(climber(parent, "{name} major", book, "").child_id, book.id, Seen.of(0))
  )
}
