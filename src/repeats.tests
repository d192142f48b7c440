// The server keeps its reply to a call, even a refusal, and sends it again if the call is repeated
// with the same Idempotency-Key. These repeat the calls of a parent who has since gone.
import calls { Edit, Seen }
import server/scenarios { TestClient }
import ./climbs
import ./family { other_parent, own_id }
import ./fixtures { Climber, in_2027, list_book, small_coop }
import ./main { play }
import ./reports

with scenarios

data Request { path: Text, body: Text }

fn request<T: Owned>(call: calls.ExportCall<T>) -> Request {
  Request { path: call.path, body: call.body }
}

// Gives each request a key of its own, which is the same for the same `round`.
fn post_all(parent: TestClient, requests: [Request], round: Str) -> List<scenarios.Reply> {
  var replies = List<scenarios.Reply>()
  for index, it in requests {
    replies.push(parent.with_header("idempotency-key", "{round}-{index}").post(it.path, it.body))
  }

  replies
}

fn restart() {
  scenarios.kill()
  scenarios.start([])
}

test "someone who has gone from a family can't get a label by repeating a call that was refused" {
  (is_removed, is_restarted) = (each(true, false), each(true, false))
  play(() => {
    coop = small_coop()
    (cy, id) = (other_parent(coop.ann, "cy"), coop.wren.child_id)
    botany = list_book(coop.admin, "Botany", ["Seeds"])
    starting = Server.climbs.start(id, coop.book.id, [:friday])
    refused = [
      request(starting),
      request(Server.climbs.set_aside(id, botany.id, true)),
      request(Server.climbs.set_target(id, botany.id, Edit.of(none, in_2027("05-28")))),
      request(
        Server.climbs.set_days_so_far(id, botany.id, botany.chapters[0].id, Edit.of(none, 3))
      ),
      request(Server.reports.finish(Climber { child_id: id, book: botany }.seen(0), 3)),
    ]

    statuses = [400, 404, 404, 404, 404]
    expect post_all(cy, refused, "old").map(it => it.status()) == statuses
    remover = if is_removed { coop.ann } else { cy }
    remover.send(Server.family.remove_parent(own_id(cy)))
    if is_restarted { restart() }
    for reply in post_all(cy, refused, "old") {
      expect reply.status() >= 400 and not reply.contains("Wren")
    }

    for reply in post_all(cy, refused, "new") {
      expect reply.text_at("message") == "That child isn't in your family."
    }

    expect coop.ann.send(starting) fails e and e.message.contains("already started that book")
  })
}
