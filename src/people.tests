import json
import tasks
import test_tabs { css, open_tab }
import server/scenarios { TestClient, anonymous, checkpoint }
import ./account
import ./family
import ./fixtures {
  address, id_of, invited_to_account, joined, mailed_code, restart, send_account_invitation,
  signed_in,
}
import ./main { play }
import ./reset
import ./roles { Role }

test "an admin invites someone as a coordinator, demotes them, and disables them"
    with scenarios, test_tabs {
  play(() => {
    (office, since) = (signed_in("admin").open_tab("/account"), checkpoint())
    office.click("People")
    office.click("Invite someone")
    office.type("Their name", "ann")
    office.type("Their email", "ann@example.com")
    office.type("Their role", "coordinator")
    office.click("Invite")
    anonymous().send(Server.reset.set_password(mailed_code("ann", since), "a-password"))

    ann = signed_in("ann")
    expect ann.send(Server.people.list()).size == 2
    office.click("Manage ann@example.com")
    office.click("Make parent")
    expect ann.send(Server.people.list()) fails e and e.kind is :forbidden
    office.click("Manage ann@example.com")
    office.click("Disable")
    expect ann.send(Server.people.list()) fails e and e.kind is :signed_out
  })
}

test "a coordinator can't give a role, or change their equals or an admin" with scenarios {
  play(() => {
    ((ann, _), _) =
      (invited_to_account("ann", :coordinator), invited_to_account("bo", :coordinator))
    inviting = Server.people.invite("cy", "cy@example.com", :coordinator)
    expect ann.send(inviting) fails e and e.kind is :forbidden
    for person in ann.send(Server.people.list()) {
      expect ann.send(Server.people.set_disabled(person.id, true)) fails e and e.kind is :forbidden
    }
  })
}

test "an admin can disable another, even the first, but not themselves" with scenarios {
  play(() => {
    ((ann, ann_id), first) = (invited_to_account("ann", :admin), signed_in("admin"))
    ann.send(Server.people.set_disabled(id_of(ann, "admin"), true))
    expect first.send(Server.people.list()) fails e and e.kind is :signed_out
    expect ann.send(Server.people.set_disabled(ann_id, true)) fails e and e.kind is :forbidden
  })
}

test "inviting someone again corrects their name" with scenarios {
  play(() => {
    admin = signed_in("admin")
    admin.send(Server.people.invite("Anne", "ann@example.com", :parent))
    scenarios.wait(1m)
    expect invited_to_account("ann").0.send(Server.account.my_name()) == "ann"
  })
}

test "an admin withdraws an invitation, and its link is then refused" with scenarios, test_tabs {
  play(() => {
    admin = signed_in("admin")
    code = send_account_invitation(admin, "di")
    office = admin.open_tab("/people")
    expect office.texts(css("td:first-child")) == ["Admin", "di Invited"]
    office.click("Manage di@example.com")
    office.click("Withdraw invitation")
    expect office.texts(css("td:first-child")) == ["Admin"]

    tab = open_tab("/reset#{code}")
    tab.type("Password", "a-password")
    tab.click("Set password")
    expect tab.is_visible("This link has been used or has expired.")
  })
}

fn post_account_invitation(coordinator: TestClient, address: Str) -> scenarios.Reply {
  coordinator.post_call(Server.people.invite("Zoë", address, :parent))
}

test "a coordinator can invite someone named Zoë, but not at zoë@example.com" with scenarios {
  play(() => {
    admin = signed_in("admin")
    before = admin.send(Server.people.list())
    expect post_account_invitation(admin, "zoë@example.com").status() == 400
    expect admin.send(Server.people.list()) == before
    expect post_account_invitation(admin, "zoe@example.com").status() == 200
    expect post_account_invitation(admin, "Zoe.B@example.com").status() == 200
    expect admin.send(Server.people.list()).map(it => (it.name, it.email))
      == [("Admin", "admin@example.com"), ("Zoë", "zoe@example.com"), ("Zoë", "Zoe.B@example.com")]
  })
}

test "an account invitation and a family invitation refuse just the same addresses" with scenarios {
  set_time_limit(2m)
  odd_characters = List.filled_by(128, code => Char(code)) + ['ë', 'İ', '中', '\u{a0}']
  label = "d".repeat(63)
  addresses = odd_characters.flat_map(it => ["a{it}{Int(it)}@example.com", "{Int(it)}@e{it}x.com"])
    + [
      "", "a", " a@example.com ", ".a@example.com", "a..b@example.com", "a@b", "a@b.c.",
      "a@1.2.3.4",
    ]
    + [64, 65].map(size => "{"a".repeat(size)}@example.com")
    + [60, 61].map(size => "a@{label}.{label}.{label}.{"d".repeat(size)}")
  play(() => {
    admin = signed_in("admin")
    var member_count = 1
    for address in addresses {
      by_family =
        admin.post("/_calls/family/invite", `{"to": ` + json.encode(address) + "}").status()
      expect (address, post_account_invitation(admin, address).status()) == (address, by_family)
      if by_family == 200 {
        member_count += 1
        admin.send(Server.family.withdraw(address.lower_ascii()))
      }
    }

    expect admin.send(Server.people.list()).size == member_count
  })
}

// ## Account invitations whose sender has gone

// Returns whether the link worked.
fn accept_account_invitation(code: Str) -> Bool {
  anonymous().send(Server.reset.set_password(code, "a-password")) catch e {
    expect e.kind is :invalid
    return false
  }

  true
}

fn names(staff: TestClient) -> List<Text> { staff.send(Server.people.list()).map(it => it.name) }

test "disabling an admin withdraws their open invitations for good, and nobody else's"
    with scenarios {
  play(() => {
    (admin, (bo, bo_id)) = (signed_in("admin"), invited_to_account("bo", :admin))
    (di, ed) = (send_account_invitation(bo, "di", :admin), send_account_invitation(bo, "ed"))
    expect accept_account_invitation(send_account_invitation(bo, "flo"))
    gil = send_account_invitation(admin, "gil")
    admin.send(Server.people.set_disabled(bo_id, true))
    expect not accept_account_invitation(di) and not accept_account_invitation(ed)
    expect names(admin) == ["Admin", "bo", "flo", "gil"]

    // A link is only mailed again after ten minutes.
    scenarios.wait(11m)
    since = checkpoint()
    for name in ["di", "ed"] {
      anonymous().send(Server.reset.send_link("{name}@example.com"))
    }

    expect scenarios.consistently(1m, () => since.outgoing_calls("MAIL").is_empty())
    expect signed_in("flo").send(Server.account.my_name()) == "flo"
      and accept_account_invitation(gil)

    admin.send(Server.people.set_disabled(bo_id, false))
    expect not accept_account_invitation(di)
    again = send_account_invitation(signed_in("bo"), "di", :admin)
    expect not accept_account_invitation(di) and accept_account_invitation(again)
  })
}

test "a demotion withdraws what they sent last, even after a restart, and a promotion doesn't"
    with scenarios {
  play(() => {
    (admin, (bo, bo_id)) = (signed_in("admin"), invited_to_account("bo", :admin))
    (di, _) = (send_account_invitation(bo, "di", :admin), send_account_invitation(bo, "ed"))
    ed = send_account_invitation(admin, "ed")
    restart()
    admin.send(Server.people.set_role(bo_id, :coordinator))
    expect not accept_account_invitation(di) and accept_account_invitation(ed)

    flo = send_account_invitation(bo, "flo")
    admin.send(Server.people.set_role(bo_id, :admin))
    expect not accept_account_invitation(di) and accept_account_invitation(flo)
  })
}

test "a coordinator's invitation goes when they're disabled or made a parent" with scenarios {
  is_disabled = each(true, false)
  play(() => {
    (admin, (hal, id)) = (signed_in("admin"), invited_to_account("hal", :coordinator))
    di = send_account_invitation(hal, "di")
    admin.send(
      if is_disabled {
        Server.people.set_disabled(id, true)
      } else {
        Server.people.set_role(id, :parent)
      }
    )
    expect not accept_account_invitation(di) and names(admin) == ["Admin", "hal"]
  })
}

test "a demotion withdraws account invitations, and disabling withdraws family invitations too"
    with scenarios {
  play(() => {
    (admin, (hal, hal_id), di) =
      (signed_in("admin"), invited_to_account("hal", :coordinator), joined("di"))
    _ = send_account_invitation(hal, "ed")
    hal.send(Server.family.invite(address("di")))
    expect names(admin) == ["Admin", "hal", "di", "ed"]

    admin.send(Server.people.set_role(hal_id, :parent))
    expect names(admin) == ["Admin", "hal", "di"]
    expect di.send(Server.family.invitations()).map(it => it.sender) == ["hal"]

    admin.send(Server.people.set_disabled(hal_id, true))
    expect di.send(Server.family.invitations()).is_empty()
  })
}

type Sender = bo | hal
type Guest = di | ed

// The first admin takes each step that names no sender.
type Step =
  | invite(Sender, Guest, Role)
  | invite_as_first_admin(Guest)
  | accept(Guest)
  | disable(Sender)
  | enable(Sender)
  | give_role(Sender, Role)
  | restart

type Steps = List<Step> where it.size <= 12

data Link { guest: Guest, sender: Sender?, code: Text }

// Who may invite whom is tested above, so this goes by the server's answer.
fn try_account_invitation(by: TestClient, sender: Sender?, guest: Guest, role: Role) -> Link? {
  Link {
    guest,
    sender,
    code: send_account_invitation(by, guest.name, role) catch _ { return none },
  }
}

test "a link works just if it's the newest, and its sender hasn't been disabled or demoted since" (
  steps: Steps,
) with scenarios {
  set_time_limit(2m)
  play(() => {
    admin = signed_in("admin")
    var ranks = [Role.admin, :coordinator]
    ids = Sender.all.map(it => invited_to_account(it.name, ranks[Int(it)]).1)
    var clients = Sender.all.map(it => signed_in(it.name))
    var codes = List<Text>(), open = List<Link>(), members = List<Guest>()

    // Each begins with an invitation, so that even a single step has one to end or to spare.
    for step in [Step.invite(:bo, :di, :admin), :invite(:hal, :ed, :parent)] + steps {
      var sent: Link? = none
      match step {
        :invite(sender, guest, role) =>
          sent = try_account_invitation(clients[Int(sender)], sender, guest, role)
        :invite_as_first_admin(guest) => sent = try_account_invitation(admin, none, guest, :parent)
        :accept(guest) => if open.first_where(it => it.guest == guest) is some(link) {
          expect accept_account_invitation(link.code)
          open.retain(it => it.guest != guest)
          members.push(guest)
        }
        :disable(sender) => {
          admin.send(Server.people.set_disabled(ids[Int(sender)], true))
          open.retain(it => it.sender != sender)
        }
        :enable(sender) => {
          admin.send(Server.people.set_disabled(ids[Int(sender)], false))
          clients[Int(sender)] = signed_in(sender.name)
        }
        :give_role(sender, role) => {
          admin.send(Server.people.set_role(ids[Int(sender)], role))
          if Int(role) < Int(ranks[Int(sender)]) { open.retain(it => it.sender != sender) }
          ranks[Int(sender)] = role
        }
        :restart => restart()
      }

      if sent is some(link) {
        open = open.filter(it => it.guest != link.guest) + [link]
        codes.push(link.code)
      }

      listed = members + open.map(it => it.guest)
      expect names(admin)[3..].sorted() == listed.map(it => Text(it.name)).sorted()
    }

    for code in codes {
      expect accept_account_invitation(code) == open.any(it => it.code == code)
    }
  })
}

test "an invitation that's on its way as its sender goes lets nobody in" with scenarios {
  (is_disabled, delay) = (each(true, false), each(0ms, 1s))
  play(() => {
    (admin, (bo, id)) = (signed_in("admin"), invited_to_account("bo", :admin))
    inviting = Server.people.invite("di", "di@example.com", :parent)
    simulate(only: [], () => {
      _ = tasks.map_index(2, turn => if turn == 0 {
        bo.with_slow_body(2 * delay).post_call(inviting)
      } else {
        _ = tasks.sleep(delay)
        admin.post_call(
          if is_disabled {
            Server.people.set_disabled(id, true)
          } else {
            Server.people.set_role(id, :parent)
          }
        )
      })

      expect names(admin) == ["Admin", "bo"]
    })
  })
}

test "a link that's used as its sender is disabled leaves an account just if it worked"
    with scenarios {
  play(() => {
    (admin, (bo, id)) = (signed_in("admin"), invited_to_account("bo", :admin))
    accepting = Server.reset.set_password(send_account_invitation(bo, "di"), "a-password")
    simulate(only: [], () => {
      replies = tasks.map_index(2, turn => if turn == 0 {
        anonymous().post_call(accepting)
      } else {
        admin.post_call(Server.people.set_disabled(id, true))
      })

      expect replies[1].status() == 200
      expect names(admin).has("di") == (replies[0].status() == 200)
    })
  })
}
