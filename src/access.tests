import calls { Edit }
import server/access_test { Customer }
import server/request_search
import server/scenarios { anonymous }
import server/two_worlds
import ./corrections
import ./cutter { Grinding }
import ./floor
import ./main { play }
import ./people
import ./scrapping
import ./toolroom
import ./support/accounts { invited, joined, signed_in }
import ./support/steps { as_seen, edge_seen, part_used, registered, taken, used }

// This finds each export by itself. It fails if a visitor or someone who has left can use one, or
// if an operator can use one that's for the toolroom. Everyone works on the same cabinet.
test "each route keeps users apart" with scenarios {
  set_time_limit(5m)
  access_test.run(play, set_up_users, [
    :shared("/*"),
    :untested("/_calls/account/join"),  // It refuses everyone, as account.tests shows.
  ])
}

// The test above lets a `:shared` route send anything. This one plays a scene twice, changing only
// a secret, and fails if any route then sends an outsider something different.
test "only the toolroom can tell what someone's email address is" with scenarios {
  set_time_limit(5m)
  two_worlds.run(play, worlds => {
    (lead, (bo, _)) = (signed_in("admin"), invited("bo"))
    _ = worlds.secretly_either(
      owner: lead,
      outsiders: [bo, anonymous()],
      () => lead.post_call(Server.people.invite("Ann", "ann@example.com", :operator)),
      () => lead.post_call(Server.people.invite("Ann", "amy@example.com", :operator)),
    )

    // It can't make up these calls by itself.
    _ = bo.post_call(Server.toolroom.sharpen("a-cutter", "a-run", 0.2, false))
    _ = bo.post_call(Server.corrections.recount("a-cutter", "a-job", Edit.of(1, 2)))
    _ = bo.post_call(Server.toolroom.call_in(edge_seen(bo, registered("H-1"))))
  })
}

// List what a lower role may use after `except`, so that a route that's added later is refused too.
const only_for_leads = """
  /_calls/people/* except /_calls/people/list /_calls/people/invite /_calls/people/withdraw
  /_calls/people/set_disabled
  """

const needs_account = """
  /_calls/* except /_calls/account/sign_in /_calls/reset/* /_calls/session /_calls/sign_out
  """

// This is called for each of two users, on one server. If the test can't make an export work, it
// prints a line to add here, and a release waits for that.
fn set_up_users(name: Str) -> Customer {
  (user, signed_out, lead) = (joined(name), joined("old-{name}"), signed_in("admin"))
  expect signed_out.post("/_calls/sign_out", "").status() == 204
  ((clerk, _), (leaver, leaver_id)) =
    (invited("clerk-{name}", :toolroom), invited("left-{name}", :toolroom))
  lead.send(Server.people.set_disabled(leaver_id, true))
  Customer {
    people: [user],
    staff: [copy lead, copy clerk],  // They may see every user's data.
    staff_only: [
      "/_calls/people/*", "/_calls/register/*", "/_calls/scrapping/*", "/_calls/toolroom/*",
      "/_calls/cabinet/bench", "/_calls/corrections/correct_run",
    ],
    refused: [(signed_out, needs_account), (leaver, needs_account), (clerk, only_for_leads)],
  }
}

// The rules are proved, but a request could still panic, or be refused without a reason.
test "no sequence of requests makes the server fail" (seed: request_search.Seed) with scenarios {
  set_time_limit(10m)
  request_search.run(play, seed, set_up_workshop, except: not_searched, requests: 300)
}

// These are about accounts, which have tests of their own.
const not_searched: [Str] = [
  "POST /_calls/account/join",
  "POST /_calls/people/invite",
  "POST /_calls/people/set_disabled",
  "POST /_calls/people/set_role",
  "POST /_calls/people/withdraw",
  "POST /_calls/reset/set_password",
]

// This sends each kind of change once, which gives the search something to vary.
fn set_up_workshop(name: Str) -> Customer {
  (operator, (grinder, _)) = (joined(name), invited("clerk-{name}", :toolroom))
  (id, spare) = (registered("{name}-1"), registered("{name}-2"))
  operator.send(Server.floor.put_back(id, taken(operator, id)))
  _ = part_used(operator, id, 30)
  run_id = used(operator, id, 80)
  _ = operator.send(Server.corrections.recount(id, run_id, Edit.of(80, 90)))
  _ = grinder.send(Server.toolroom.sharpen(id, run_id, 1, false))
  was = Grinding { ground: 1, was_damaged: false }
  _ = grinder.send(Server.corrections.correct_run(id, run_id, Edit.of(was, Grinding {
    ..was,
    ground: 2,
  })))

  grinder.send(Server.scrapping.scrap(as_seen(grinder, id), "Lost"))
  grinder.send(Server.scrapping.restore(as_seen(grinder, id)))
  _ = used(operator, id, 70)
  _ = taken(operator, spare)
  dull = registered("{name}-3")
  _ = part_used(operator, dull, 30)
  grinder.send(Server.toolroom.call_in(edge_seen(grinder, dull)))
  (swapped, _) = (registered("{name}-4"), registered("{name}-5"))
  _ = operator.send(Server.floor.swap(swapped, taken(operator, swapped), 60, ""))
  Customer { people: [grinder, operator] }
}
