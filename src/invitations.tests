import test_tabs { css, open_tab }
import server/scenarios { anonymous, checkpoint, wait }
import ./account
import ./main { play }
import ./people
import ./reset
import ./support/accounts { id_of, invited, mailed_code, signed_in }

// An invitation's newest link, and the names of those who last sent it and gave it its role.
data Pending { name: Text, code: Text, role: Role, sender: Text, role_giver: Text }

fn sent(lead: Str, name: Str, role: Role) -> Pending {
  since = checkpoint()
  signed_in(lead).send(Server.people.invite(name, "{name}@example.com", role))
  Pending { name, code: mailed_code(name, since), role, sender: lead, role_giver: lead }
}

// Ann invites people in each role. Some are left alone, and Ann or Bo gives each of the others
// some role, or invites them again in it.
fn every_kind_of_invitation() -> List<Pending> {
  var all = List<Pending>()
  for first in Role.all {
    all.push(sent("ann", "new{all.size}", first))
    for lead in ["ann", "bo"] {
      for role in Role.all {
        (client, changed) = (signed_in(lead), sent("ann", "new{all.size}", first))
        client.send(Server.people.set_role(id_of(client, changed.name), role))
        all.push(Pending { ..changed, role, role_giver: lead })
        all.push(sent(lead, sent("ann", "new{all.size}", first).name, role))
      }
    }
  }

  all
}

// The roles in which they can invite a stranger now, which are found by trying.
fn roles_they_can_give(name: Str) -> List<Role> {
  _ = anonymous().send(Server.account.sign_in("{name}@example.com", "a-password")) catch _ {
    return []
  }

  Role.all.filter(role => {
    inviting = Server.people.invite("Stranger", "{name}-{role.name}@example.com", role)
    signed_in(name).post_call(inviting).status() == 200
  })
}

type Fate = becomes(Role) | disabled | enabled_again

test "a link works exactly while those who sent it and gave its role could do so again"
    with scenarios {
  set_time_limit(3m)
  play(() => {
    (first_lead, ids) = (signed_in("admin"), [invited("ann", :lead).1, invited("bo", :lead).1])
    pending = every_kind_of_invitation()
    id = ids[each(0, 1)]
    match each<Fate>(:becomes(:toolroom), :becomes(:operator), :disabled, :enabled_again) {
      :becomes(role) => first_lead.send(Server.people.set_role(id, role))
      :disabled => first_lead.send(Server.people.set_disabled(id, true))
      :enabled_again => {
        first_lead.send(Server.people.set_disabled(id, true))
        first_lead.send(Server.people.set_disabled(id, false))
      }
    }

    can_give = Map.of(["ann", "bo"], name => (Text(name), roles_they_can_give(name)))
    for it in pending {
      should_work = can_give[it.sender].has(:operator) and can_give[it.role_giver].has(it.role)
      reply = anonymous().post_call(Server.reset.set_password(it.code, "a-password"))
      expect (it, reply.status()) == (it, if should_work { 200 } else { 403 })
      if should_work {
        expect signed_in(it.name).send(Server.account.me()).role == it.role
      }
    }
  })
}

test "a lead who has been disabled can't come back by an invitation to themselves" with scenarios {
  play(() => {
    ((ann, ann_id), since) = (invited("ann", :lead), checkpoint())
    ann.send(Server.people.invite("Spare", "spare@example.com", :lead))
    code = mailed_code("spare", since)
    signed_in("admin").send(Server.people.set_disabled(ann_id, true))

    expect anonymous().send(Server.reset.set_password(code, "a-password")) fails e
      and e.message == "This invitation no longer stands. Ask the toolroom to invite you again."
    expect anonymous().send(Server.account.sign_in("spare@example.com", "a-password")) fails _
  })
}

test "deleting an invitation ends its link and frees its address" with scenarios, test_tabs {
  play(() => {
    (lead, since) = (signed_in("admin"), checkpoint())
    lead.send(Server.people.invite("Cy", "cy@example.com", :operator))
    (office, link) = (lead.open_tab("/people"), "/reset#{mailed_code("cy", since)}")
    expect office.texts(css(".people li:has(.badge) > div"))
      == ["Cy Invited Operator · cy@example.com"]
    office.click("Delete cy@example.com")
    expect office.texts(css(".people li small")) == ["Toolroom lead · admin@example.com"]

    visitor = open_tab(link, browser: "Cy's")
    visitor.type("Password", "a-password")
    visitor.click("Set password")
    expect visitor.is_visible("This link has been used or has expired.")

    _ = invited("cy")
    office.reload()
    expect office.is_visible("Disable cy@example.com")
    expect not office.is_visible("Delete cy@example.com") and not office.is_visible("Invited")
  })
}

test "a lapsed invitation can be sent again, and once accepted it outlasts its sender"
    with scenarios, test_tabs {
  play(() => {
    (first_lead, tess_id, bo_id) =
      (signed_in("admin"), invited("tess", :toolroom).1, invited("bo", :toolroom).1)
    _ = sent("tess", "cy", :operator)
    first_lead.send(Server.people.set_disabled(tess_id, true))

    // Asking for a new link doesn't get round it.
    tab = open_tab("/reset#{code_on_request("cy")}")
    tab.type("Password", "a-password")
    tab.click("Set password")
    expect tab.is_visible("This invitation no longer stands. Ask the toolroom to invite you again.")

    anonymous().send(Server.reset.set_password(sent("bo", "cy", :operator).code, "a-password"))
    first_lead.send(Server.people.set_disabled(bo_id, true))
    anonymous().send(Server.reset.set_password(code_on_request("cy"), "a-password"))
    expect signed_in("cy").send(Server.account.me()).role is :operator
  })
}

fn code_on_request(name: Str) -> Text {
  wait(11m)  // A link is mailed at most every ten minutes.
  since = checkpoint()
  anonymous().send(Server.reset.send_link("{name}@example.com"))
  mailed_code(name, since)
}
