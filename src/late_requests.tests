// Draws requests for one cutter, many of them late, repeated or from the wrong person, and compares
// what's saved with a slow model. Two spare cutters of its type are there for swaps to take.
import calls { Edit, Seen }
import server/scenarios { TestClient }
import ./corrections
import ./floor
import ./history
import ./listing { ListedJob }
import ./main { play }
import ./toolroom { SeenEdge }
import ./support/accounts { joined, signed_in }
import ./support/steps { registered, shown, taken }

table Person | shown_as: Str {
  ann        | "ann"
  bo         | "bo"
  lead       | "Toolroom lead"
}

type Request = put_back | put_back_sharp | hand_in | swap | call_in | sharpen | recount

table Count | gears: Int {
  nothing   | 0
  few       | 30
  half      | 500_000
  most      | 999_970
}

data Step { person: Person, request: Request, count: Count }
type Steps = List<Step> where 10 <= it.size <= 20

const spare_numbers: List<Text> = ["H-2", "H-3"]

// `run` counts the sharpenings before it.
data Recorded { id: Text, person: Person, gears: Int, run: Int }

data Model {
  ids: List<Text> = [],
  holder: Person? = none,
  is_waiting: Bool = false,
  sharpenings: Int = 0,
  jobs: List<Recorded> = [],
  spare_holders: List<Person> = [],
}

fn Model.jobs_of(self, run: Int) -> List<Recorded> { @jobs.filter(it => it.run == run) }
fn Model.gears_of(self, run: Int) -> Int { @jobs_of(run).sum(it => it.gears) }

// Returns whether the request is accepted.
fn Model.apply(edit self, step: Step, job_id: Str) -> Bool {
  (is_lead, gears, on_edge) = (step.person is :lead, step.count.gears, @gears_of(@sharpenings))
  names_edge = @jobs_of(@sharpenings).last()?.id == job_id
  match step.request {
    :put_back | :put_back_sharp | :hand_in => {
      person = @holder else return false
      if @ids.last() != job_id or not (is_lead or step.person == person) { return false }
      if step.request is :put_back_sharp and gears == 0 { return false }
      if step.request is not :put_back {
        if on_edge + gears > 1_000_000 { return false }
        @jobs.push(Recorded { id: job_id, person, gears, run: @sharpenings })
      }

      @holder = none
      @is_waiting = step.request is :hand_in
    }
    :swap => {
      has_spare = @spare_holders.size < spare_numbers.size
      if has_spare and @holder != step.person { return false }
      if not @apply(Step { ..step, request: :hand_in }, job_id) { return false }
      if has_spare { @spare_holders.push(step.person) }
    }
    :call_in => {
      if not is_lead or @holder is not none or @is_waiting { return false }
      if on_edge == 0 or not names_edge { return false }
      @is_waiting = true
    }
    :sharpen => {
      if not (is_lead and @is_waiting and names_edge) { return false }
      @is_waiting = false
      @sharpenings += 1
    }
    :recount => {
      at = @jobs.find_where(it => it.id == job_id) else return false
      job = copy @jobs[at]
      if not (is_lead or (job.person == step.person and job.run == @sharpenings)) { return false }
      if @gears_of(job.run) - job.gears + gears > 1_000_000 { return false }
      @jobs[at].gears = gears
    }
  }

  true
}

fn status_of(client: TestClient, id: Str, step: Step, job_id: Str, model: Model) -> Int {
  gears = step.count.gears
  was = model.jobs.first_where(it => it.id == job_id)?.gears else 0
  seen = Seen.of(SeenEdge { id, run_id: job_id, gears: model.gears_of(model.sharpenings) })
  reply = match step.request {
    :put_back => client.post_call(Server.floor.put_back(id, job_id))
    :put_back_sharp => client.post_call(Server.floor.put_back_sharp(id, job_id, gears, ""))
    :hand_in => client.post_call(Server.floor.hand_in(id, job_id, gears, ""))
    :swap => client.post_call(Server.floor.swap(id, job_id, gears, ""))
    :call_in => client.post_call(Server.toolroom.call_in(seen))
    :sharpen => client.post_call(Server.toolroom.sharpen(id, job_id, 0.05, false))
    :recount => client.post_call(Server.corrections.recount(id, job_id, Edit.of(was, gears)))
  }

  reply.status()
}

fn check_run(jobs: [ListedJob], gears: Int, model: Model, run: Int) {
  expect gears == model.gears_of(run)
  expect jobs.map(it => "{it.id} {it.operator} {it.gears}")
    == model.jobs_of(run).map(it => "{it.id} {it.person.shown_as} {it.gears}")
}

test "every gear counts once, whatever requests come" (steps: Steps) with scenarios {
  set_time_limit(5m)
  play(() => {
    (id, clients) = (registered("H-1"), [joined("ann"), joined("bo"), signed_in("admin")])
    spares = spare_numbers.map(number => registered(number))
    var model = Model {}
    for step in steps {
      client = clients[Int(step.person)]
      is_ready = model.holder is none and not model.is_waiting
      if is_ready
          and (model.ids.is_empty()
            or step.request is :put_back | :put_back_sharp | :hand_in | :swap) {
        model.ids.push(taken(client, id))
        model.holder = step.person
      }

      // It's sent late for two earlier jobs and then for the latest, and the lead repeats each.
      for job_id in copy model.ids[max(model.ids.size - 3, 0)..].list() {
        for person in [step.person, Person.lead] {
          sent = Step { ..step, person }
          status = status_of(clients[Int(person)], id, sent, job_id, model)
          expect (status == 200) == model.apply(sent, job_id) and status < 500
        }
      }

      screen = client.send(Server.history.of_cutter(id))
      expect screen.gears_cut == model.jobs.sum(it => it.gears)
      expect screen.runs.size == model.sharpenings
      for i, run in screen.runs { check_run(run.jobs, run.gears, model, i) }
      edge = screen.cutter.edge
      check_run(edge?.jobs else [], edge?.gears else 0, model, model.sharpenings)
      expect (screen.cutter.status is :waiting) == model.is_waiting
      for i, spare in spares {
        expect shown(client, spare).loan?.operator == model.spare_holders.get(i)?.shown_as
      }
    }
  })
}
