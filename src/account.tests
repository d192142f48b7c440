// Scenes get their users from `joined` and `signed_in`, and from people.tests.
import test_tabs { BrowserTab, css, open_tab }
import server/scenarios {
  Checkpoint, Reply, TestClient, anonymous, as_user, becomes_true, checkpoint, last_as_reply,
}
import ./family { own_id }
import ./fixtures { small_coop }
import ./main { play }
import ./people { invited_to_account }

// `Server.FILE.NAME(…)` makes the call that the page would. A client's `send` sends it and returns
// the result, or fails as it would on the page. `post_call` returns the whole reply.
pub fn joined(name: Str) -> TestClient { invited_to_account(name).0 }

// Returns the code in the newest mail to them, which starts with a link that ends in it.
pub fn mailed_code(name: Str, since: Checkpoint) -> Text {
  to_them: Text = "MAIL {name.lower_ascii()}@example.com"
  expect becomes_true(20s, () => not since.outgoing_calls(to_them).is_empty())
  line = copy last_as_reply(since.outgoing_calls(to_them)).body.lines()[0]
  Text(line.cut('#').1 else never)
}

// The settings in `play` add an admin, who is `signed_in("admin")`.
pub fn signed_in(name: Str) -> TestClient {
  signing_in = Server.account.sign_in("{name}@example.com", "a-password")
  as_user(name).with_login(anonymous().post_call(signing_in))
}

pub fn sign_in_by_form(tab: BrowserTab, name: Str, password: Str) {
  tab.type("Email", "{name}@example.com")
  tab.type("Password", password)
  tab.click("Sign in")
}

test "signing in takes the right password, which its owner can change" with scenarios, test_tabs {
  play(() => {
    (_, tab) = (joined("ann"), open_tab("/"))
    sign_in_by_form(tab, "ann", "a-wrong-one")
    expect tab.is_visible("Those details don't match an account.")
    sign_in_by_form(tab, "ann", "a-password")
    tab.visit("/account")
    tab.type("Current password", "a-password")
    tab.type("New password", "another-password")
    tab.click("Change password")
    expect tab.is_visible("Your password has been changed.")
  })
}

test "a visitor is told to ask for an invitation, and has no way to create an account"
    with scenarios, test_tabs {
  play(() => {
    tab = open_tab("/")
    expect tab.is_visible("New here? Ask your coordinator for an invitation.")
    expect tab.texts(css("button, a")) == ["Sign in", "Forgot your password?"]
  })
}

test "a call to join is refused, with or without a code, and makes no account" with scenarios {
  code: Text? = each(none, "", "k7qm-2x9d-ht4b")
  play(() => {
    since = checkpoint()
    reply = anonymous().post_call(Server.account.join("Bo", "bo@example.com", "a-password", code))
    expect reply.status() == 403 and reply.text_at("message") == "You need an invitation to join."
    expect scenarios.consistently(1m, () => since.outgoing_calls("MAIL").is_empty())
    expect anonymous().send(Server.account.sign_in("bo@example.com", "a-password")) fails _
  })
}

test "a screen is hidden when its session ends, and comes back with its typing"
    with scenarios, test_tabs {
  play(() => {
    coop = small_coop()
    (ann_id, tab) = (own_id(coop.ann), coop.ann.open_tab(coop.wren.address()))
    tab.type("Study days", "5")
    coop.admin.send(Server.people.set_disabled(ann_id, true))
    expect test_tabs.becomes_true(5s, () => tab.title() == "Sign in again")
    expect tab.is_visible("Your session has ended.") and not tab.screen().contains("Wren")

    coop.admin.send(Server.people.set_disabled(ann_id, false))
    sign_in_by_form(tab, "ann", "a-password")
    expect tab.title() == "Algebra" and tab.is_visible("33 study days")
    expect tab.value("Study days") == "5"
  })
}

test "a member changes the name that others see" with scenarios, test_tabs {
  play(() => {
    tab = joined("ann").open_tab("/account")
    tab.type("Your name", "Ann Oak")
    tab.click("Save name")
    expect signed_in("admin").open_tab("/people").is_visible("Ann Oak")
  })
}
