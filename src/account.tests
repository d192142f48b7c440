import test_tabs { css, open_tab }
import server/scenarios { anonymous, checkpoint }
import ./fixtures { joined, own_id, sign_in_by_form, signed_in, small_coop }
import ./main { play }
import ./people

test "signing in takes the right password, which its owner can change" with scenarios, test_tabs {
  play(() => {
    (_, tab) = (joined("ann"), open_tab("/"))
    sign_in_by_form(tab, "ann", "a-wrong-one")
    expect tab.is_visible("Those details don't match an account.")
    sign_in_by_form(tab, "ann", "a-password")
    tab.visit("/account")
    tab.type("Current password", "a-password")
    tab.type("New password", "another-password")
    tab.click("Change password")
    expect tab.is_visible("Your password has been changed.")
  })
}

test "a visitor is told to ask for an invitation, and has no way to create an account"
    with scenarios, test_tabs {
  play(() => {
    tab = open_tab("/")
    expect tab.is_visible("New here? Ask your coordinator for an invitation.")
    expect tab.texts(css("button, a")) == ["Sign in", "Forgot your password?"]
  })
}

test "a call to join is refused, with or without a code, and makes no account" with scenarios {
  code: Text? = each(none, "", "k7qm-2x9d-ht4b")
  play(() => {
    since = checkpoint()
    reply = anonymous().post_call(Server.account.join("Bo", "bo@example.com", "a-password", code))
    expect reply.status() == 403 and reply.text_at("message") == "You need an invitation to join."
    expect scenarios.consistently(1m, () => since.outgoing_calls("MAIL").is_empty())
    expect anonymous().send(Server.account.sign_in("bo@example.com", "a-password")) fails _
  })
}

test "a screen is hidden when its session ends, and comes back with its typing"
    with scenarios, test_tabs {
  play(() => {
    coop = small_coop()
    (ann_id, tab) = (own_id(coop.ann), coop.ann.open_tab(coop.wren.address()))
    tab.type("Study days", "5")
    coop.admin.send(Server.people.set_disabled(ann_id, true))
    expect test_tabs.becomes_true(5s, () => tab.title() == "Sign in again")
    expect tab.is_visible("Your session has ended.") and not tab.screen().contains("Wren")

    coop.admin.send(Server.people.set_disabled(ann_id, false))
    sign_in_by_form(tab, "ann", "a-password")
    expect tab.title() == "Algebra" and tab.is_visible("33 study days")
    expect tab.value("Study days") == "5"
  })
}

test "a member changes the name that others see" with scenarios, test_tabs {
  play(() => {
    tab = joined("ann").open_tab("/account")
    tab.type("Your name", "Ann Oak")
    tab.click("Save name")
    expect signed_in("admin").open_tab("/people").is_visible("Ann Oak")
  })
}
