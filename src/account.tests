import test_tabs { css, open_tab }
import server/scenarios { anonymous, becomes_true }
import ./main { play }
import ./people
import ./support/accounts { invited, joined, sign_in_by_form, signed_in }
import ./support/steps { registered, shown, taken }

test "signing in takes the right password, which its owner can change" with scenarios, test_tabs {
  play(() => {
    (_, tab) = (joined("ann"), open_tab("/"))
    sign_in_by_form(tab, "ann", "a-wrong-one")
    expect tab.is_visible("Those details don't match an account.")
    sign_in_by_form(tab, "ann", "a-password")
    tab.visit("/account")
    tab.type("Current password", "a-password")
    tab.type("New password", "another-password")
    tab.click("Change password")
    expect tab.is_visible("Your password has been changed.")
  })
}

test "a count that was typed outlasts the end of its session" with scenarios, test_tabs {
  play(() => {
    (id, lead, (ann, ann_id)) = (registered("H-1"), signed_in("admin"), invited("ann"))
    _ = taken(ann, id)
    tab = ann.open_tab("/")
    tab.type("Gears cut with H-1", "120")
    lead.send(Server.people.set_disabled(ann_id, true))
    expect becomes_true(40s, () => tab.is_visible("Your session has ended."))
    expect not tab.is_visible("H-1") and shown(lead, id).loan?.operator == "ann"

    lead.send(Server.people.set_disabled(ann_id, false))
    sign_in_by_form(tab, "ann", "a-password")
    expect tab.value("Gears cut with H-1") == "120"
    tab.click("Hand in H-1")
    expect shown(lead, id).status is :waiting
    expect shown(lead, id).edge?.jobs.map(it => (it.operator, it.gears)) == [("ann", 120)]
  })
}

test "the sign-in screen offers no way to create an account" with scenarios, test_tabs {
  play(() => {
    expect open_tab("/").texts(css("button, a")) == ["Sign in", "Forgot your password?"]
  })
}

test "a request to join is refused, with or without a code" with scenarios {
  play(() => {
    joining = Server.account.join("bo", "bo@example.com", "a-password", each<Text?>(none, ""))
    expect anonymous().send(joining) fails e
      and e.kind is :forbidden
      and e.message == "You need an invitation to join."
    expect anonymous().send(Server.account.sign_in("bo@example.com", "a-password")) fails _
  })
}
