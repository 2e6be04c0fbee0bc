// Scenes get their users from `joined` and `signed_in`, and from people.tests.
import test_tabs { BrowserTab, css, open_tab }
import server/scenarios {
  Checkpoint, Reply, TestClient, anonymous, as_user, becomes_true, checkpoint, last_as_reply,
}
import ./floor { registered, shown, taken }
import ./main { play }
import ./people { invited }

// `Server.FILE.NAME(…)` makes the call that the page would. A client's `send` sends it and returns
// the result, or fails as it would on the page. `post_call` returns the whole reply.
pub fn joined(name: Str) -> TestClient { invited(name).0 }

// Returns the code in the newest mail to them, whose first line is a link that ends in it.
pub fn mailed_code(name: Str, since: Checkpoint) -> Text {
  to_them: Text = "MAIL {name.lower_ascii()}@example.com"
  expect becomes_true(20s, () => not since.outgoing_calls(to_them).is_empty())
  line = copy last_as_reply(since.outgoing_calls(to_them)).body.lines()[0]
  Text(line.cut('#').1 else panic("the link has a code"))
}

// The settings in `play` add an admin, who is `signed_in("admin")`.
pub fn signed_in(name: Str) -> TestClient {
  signing_in = Server.account.sign_in("{name}@example.com", "a-password")
  as_user(name).with_login(anonymous().post_call(signing_in))
}

pub fn sign_in_by_form(tab: BrowserTab, name: Str, password: Str) {
  tab.type("Email", "{name}@example.com")
  tab.type("Password", password)
  tab.click("Sign in")
}

test "signing in takes the right password, which its owner can change" with scenarios, test_tabs {
  play(() => {
    (_, tab) = (joined("ann"), open_tab("/"))
    sign_in_by_form(tab, "ann", "a-wrong-one")
    expect tab.is_visible("Those details don't match an account.")
    sign_in_by_form(tab, "ann", "a-password")
    tab.visit("/account")
    tab.type("Current password", "a-password")
    tab.type("New password", "another-password")
    tab.click("Change password")
    expect tab.is_visible("Your password has been changed.")
  })
}

test "a count that was typed outlasts the end of its session" with scenarios, test_tabs {
  play(() => {
    (id, lead, (ann, ann_id)) = (registered("H-1"), signed_in("admin"), invited("ann"))
    _ = taken(ann, id)
    tab = ann.open_tab("/")
    tab.type("Gears cut with H-1", "120")
    lead.send(Server.people.set_disabled(ann_id, true))
    expect becomes_true(40s, () => tab.is_visible("Your session has ended."))
    expect not tab.is_visible("H-1") and shown(lead, id).loan?.operator == "ann"

    lead.send(Server.people.set_disabled(ann_id, false))
    sign_in_by_form(tab, "ann", "a-password")
    expect tab.value("Gears cut with H-1") == "120"
    tab.click("Hand in H-1")
    expect shown(lead, id).status is :waiting
    expect shown(lead, id).edge?.jobs.map(it => (it.operator, it.gears)) == [("ann", 120)]
  })
}

test "the sign-in screen offers no way to create an account" with scenarios, test_tabs {
  play(() => {
    expect open_tab("/").texts(css("button, a")) == ["Sign in", "Forgot your password?"]
  })
}

test "a request to join is refused, with or without a code" with scenarios {
  play(() => {
    joining = Server.account.join("bo", "bo@example.com", "a-password", each<Text?>(none, ""))
    expect anonymous().send(joining) fails e
      and e.kind is :forbidden
      and e.message == "You need an invitation to join."
    expect anonymous().send(Server.account.sign_in("bo@example.com", "a-password")) fails _
  })
}
