// The server keeps its reply to a call, even a refusal, and sends it again if the call is repeated
// with the same Idempotency-Key. These repeat the calls of a parent who has since gone.
import calls { Edit, Seen }
import test_tabs { css, wait }
import server/scenarios { TestClient }
import ../share/calendar { Break, usual_weekdays }
import ./books
import ./breaks
import ./catalog
import ./children { Child }
import ./climbs
import ./family
import ./fixtures {
  address, away, Climber, Coop, in_2027, joined, list_book, other_parent, own_id, restart,
  send_family_invitation, small_coop, spring,
}
import ./main { play }
import ./progress
import ./reports

with scenarios

data Request { path: Text, body: Text }

fn request<T: Owned>(call: calls.ExportCall<T>) -> Request {
  Request { path: call.path, body: call.body }
}

// Gives each request a key of its own, which is the same for the same `round`.
fn post_all(parent: TestClient, requests: [Request], round: Str) -> List<scenarios.Reply> {
  var replies = List<scenarios.Reply>()
  for index, it in requests {
    replies.push(parent.with_header("idempotency-key", "{round}-{index}").post(it.path, it.body))
  }

  replies
}

test "someone who has gone from a family can't get a label by repeating a call that was accepted" {
  is_removed = each(true, false)
  play(() => {
    ann = joined("ann")
    (id, cy) = (ann.send(Server.children.add("Wren")), other_parent(ann, "cy"))
    repeater = cy.with_header("idempotency-key", "renaming")
    renaming = Server.children.rename(id, Edit.of("Wren", "Juniper"))
    expect repeater.post_call(renaming).contains("Juniper")
    remover = if is_removed { ann } else { cy }
    remover.send(Server.family.remove_parent(own_id(cy)))
    expect not repeater.post_call(renaming).contains("Juniper")
  })
}

test "someone who has gone from a family can't get a label by repeating a call that was refused" {
  (is_removed, is_restarted) = (each(true, false), each(true, false))
  play(() => {
    coop = small_coop()
    (cy, id) = (other_parent(coop.ann, "cy"), coop.wren.child_id)
    botany = list_book(coop.admin, "Botany", ["Seeds"])
    starting = Server.climbs.start(id, coop.book.id, [:friday])
    refused = [
      request(starting),
      request(Server.climbs.set_aside(id, botany.id, true)),
      request(Server.climbs.set_target(id, botany.id, Edit.of(none, in_2027("05-28")))),
      request(
        Server.climbs.set_days_so_far(id, botany.id, botany.chapters[0].id, Edit.of(none, 3))
      ),
      request(Server.reports.finish(Climber { child_id: id, book: botany }.seen(0), 3)),
    ]

    statuses = [400, 404, 404, 404, 404]
    expect post_all(cy, refused, "old").map(it => it.status()) == statuses
    remover = if is_removed { coop.ann } else { cy }
    remover.send(Server.family.remove_parent(own_id(cy)))
    if is_restarted { restart() }
    for reply in post_all(cy, refused, "old") {
      expect reply.status() >= 400 and not reply.contains("Wren")
    }

    for reply in post_all(cy, refused, "new") {
      expect reply.text_at("message") == "That child isn't in your family."
    }

    expect coop.ann.send(starting) fails e and e.message.contains("already started that book")
  })
}

test "a parent who has left can't get days so far by repeating the call that entered them" {
  play(() => {
    coop = small_coop()
    (child_id, chapter_id) = (coop.wren.child_id, coop.book.chapters[3].id)
    cy = other_parent(coop.ann, "cy")
    repeater = cy.with_header("idempotency-key", "entering")
    entering = Server.climbs.set_days_so_far(child_id, coop.book.id, chapter_id, Edit.of(none, 2))
    expect repeater.send(entering) == 2
    cy.send(Server.family.remove_parent(own_id(cy)))
    expect repeater.post_call(entering).status() != 200
  })
}

// Each call about a child's book, first for a chapter that has a report and then for one that
// hasn't.
fn calls_about_climb(child: Climber) -> List<Request> {
  (id, book) = (child.child_id, child.book)
  [0, 3].flat_map(index => [
    request(Server.climbs.set_days_so_far(id, book.id, book.chapters[index].id, Edit.of(none, 3))),
    request(Server.reports.finish(child.seen(index), 3)),
    request(Server.reports.skip(child.seen(index))),
    request(Server.reports.clear(child.seen(index))),
    request(Server.climbs.set_weekdays(id, book.id, Edit.of(usual_weekdays, [:friday]))),
    request(Server.climbs.set_target(id, book.id, Edit.of(none, in_2027("05-28")))),
    request(Server.climbs.set_aside(id, book.id, true)),
    request(Server.climbs.remove(id, book.id, Seen.of(99))),
    request(Server.progress.one(id, book.id)),
  ]) + [request(Server.climbs.start(id, book.id, [:friday]))]
}

// The calls that a parent can make, with inputs that are right, out of date, repeated or unknown.
fn calls_about_family(coop: Coop, break_id: Text) -> List<Request> {
  (wren, camp) = (coop.wren.child_id, away("Camp", "05-10", "05-14", child_id: coop.wren.child_id))
  chapters: List<Str> = ["One", "Two", "Three", "Four"]
  (botany, retired) =
    (list_book(coop.admin, "Botany", chapters), list_book(coop.admin, "Latin", chapters))
  coop.admin.send(Server.catalog.set_retired(retired.id, true))
  shelf = [coop.book, botany, retired, books.Book { ..coop.book, id: "unknown" }]
  var all = [wren, "unknown"].flat_map(child_id => {
    shelf.flat_map(book => calls_about_climb(Climber { child_id, book }))
  })

  for label in ["Wren", "Robin"] {
    all.push(request(Server.children.add(label)))
    all.push(request(Server.children.rename(wren, Edit.of(label, "Wren"))))
  }

  all.push(request(Server.children.rename(wren, Edit.of("Wren", "Robin"))))
  all.push(request(Server.children.remove(Seen.of(Child { id: wren, label: "Robin" }))))
  all.push(request(Server.breaks.add(camp)))
  for id in [break_id, "unknown"] {
    all.push(request(Server.breaks.remove(Seen.of(Break { id, details: camp }))))
    for was in [camp, spring()] {
      all.push(request(Server.breaks.update(id, Edit.of(was, spring()))))
    }
  }

  all + [
    request(Server.children.list()),
    request(Server.progress.all()),
    request(Server.breaks.list()),
    request(Server.family.ours()),
    request(Server.family.invitations()),
    request(Server.family.invite(address("di"))),
    request(Server.family.withdraw("di@example.com")),
    request(Server.family.accept("unknown", Seen.of(0))),
    request(Server.family.decline("unknown")),
    request(Server.family.remove_parent(own_id(coop.ann))),
  ]
}

// A new export has to be called above, unless it's in one of these modules, which have no family's
// rows.
const not_for_families: List<Str> = ["account", "books", "catalog", "people", "reset"]

fn family_routes() -> List<Text> {
  scenarios.served_routes().map(((_, path)) => path).filter(path => {
    path.split('/').list() is ["", "_calls", module, _] and not not_for_families.has(module)
  })
}

type WayOut = leaves | is_removed | joins_another

test "however a parent goes, no call that they repeat gives a label or a break" {
  (way, is_restarted) = (each(WayOut.leaves, :is_removed, :joins_another), each(true, false))
  play(() => {
    coop = small_coop()
    cy = other_parent(coop.ann, "cy")
    requests = calls_about_family(coop, coop.ann.send(Server.breaks.add(spring())))
    for route in family_routes() { expect requests.any(it => it.path == route) }
    expect post_all(cy, requests, "old").all(it => it.status() < 500)
    match way {
      :leaves => cy.send(Server.family.remove_parent(own_id(cy)))
      :is_removed => coop.ann.send(Server.family.remove_parent(own_id(cy)))
      :joins_another => {
        coop.ann.send(Server.family.remove_parent(own_id(coop.ann)))
        for child in cy.send(Server.children.list()) {
          cy.send(Server.children.remove(Seen.of(child)))
        }

        cy.send(Server.family.accept(send_family_invitation(coop.bo, "cy", cy), Seen.of(1)))
      }
    }

    if is_restarted { restart() }
    secrets: List<Str> = ["Wren", "Robin", "Spring", "Camp", "2027-"]
    for index, reply in post_all(cy, requests, "old") {
      expect (requests[index].path, secrets.filter(it => reply.contains(it)))
        == (requests[index].path, [])
    }
  })
}

test "a parent who joins another family is told that it worked, even if the reply is lost"
    with test_tabs {
  play(() => {
    (coop, cy) = (small_coop(), joined("cy"))
    cy.send(Server.family.invite(address("di")))
    _ = send_family_invitation(coop.ann, "cy", cy)
    tab = cy.open_tab("/")
    tab.set_network(:lost_reply(1))
    tab.click("Join ann")
    wait(20s)
    expect tab.is_visible("33 study days to go")
      and tab.texts(css("[role=alert]")).all(it => it == "")
  })
}
