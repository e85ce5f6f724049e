// Sends two requests at once. The races between changes to tokens are with the other tests of
// those.
import keys
import tasks
import server/scenarios { Reply }
import ./model { Correction, Model, Order, Plan, Request, Seen }
import ./shop {
  Setup, Shop, adds_name, admin, gang, hire, job_ids, listed_names, per_job, regang, with_server,
  with_shop,
}

with scenarios
with Keys, keys.KeyChecks = shop.secrets()

// ## Examples

test "when two planners commit a job at once, one gets it and the other saves nothing" {
  with_shop(staff => {
    planners = [staff.planner, hire("bo", "planner")]
    (contested, own) = (staff.add_job(100, 0), [staff.add_job(100, 0), staff.add_job(100, 0)])
    replies = tasks.map_index(2, i => gang(4, [(own[i], 1), (contested, 1)]).save(planners[i]))
    expect replies.map(reply => reply.status()).sorted() == [201, 409]
    expect replies.all(reply => reply.status() == 201 or job_ids(reply) == [contested])

    expect staff.planner.get("/sheets").int_at("items.size") == 1
    expect staff.planner.get("/jobs?waiting=true").int_at("items.size") == 1
  })
}

test "whatever fails while two planners race, the job ends up on one whole sheet" {
  set_time_limit(5m)
  with_shop(staff => {
    planners = [staff.planner, hire("bo", "planner")].map(
      planner => planner.with_header("idempotency-key", "k")
    )
    (contested, own) = (staff.add_job(100, 0), [staff.add_job(100, 0), staff.add_job(100, 0)])
    _ = simulate(
      () => tasks.map_index(2, i => gang(4, [(own[i], 1), (contested, 1)]).save(planners[i]))
    )

    // Either may have had no reply, so both try again.
    statuses =
      tasks.map_index(2, i => gang(4, [(own[i], 1), (contested, 1)]).save(planners[i]).status())
    expect statuses.sorted() == [201, 409]

    sheets = staff.planner.get("/sheets")
    expect sheets.int_at("items.size") == 1
    winner = if statuses[0] == 201 { 0 } else { 1 }
    expect job_ids(staff.planner.get("/sheets/{sheets.int_at("items.0.id")}"))
      == [contested, own[winner]]
  })
}

test "when two planners change a sheet at once, neither's work is lost unnoticed" {
  with_shop(staff => {
    planners = [staff.planner, hire("bo", "planner")]
    jobs = [staff.add_job(100, 0), staff.add_job(200, 0)]
    _ = gang(4, []).save(staff.planner)
    replies = tasks.map_index(2, i => regang(1, 1, [(jobs[i], 1)]).save(planners[i]))
    expect replies.map(reply => reply.status()).sorted() == [200, 409]
    expect replies.any(reply => reply.body == staff.planner.get("/sheets/1").body)
  })
}

test "two planners who fill at once share out the waiting jobs" {
  with_shop(staff => {
    _ = staff.add_jobs([500; 6], 0)
    planners = [staff.planner, hire("bo", "planner")]
    replies = tasks.map_index(2, i => gang(4, [], fill_to_run: 500).save(planners[i]))
    expect replies.all(reply => reply.status() == 201)

    sheets =
      replies.map(reply => (job_ids(reply), per_job(reply, "slots"), reply.int_at("run_length")))
    expect sheets.sorted() == [([1, 2, 3, 4], [1, 1, 1, 1], 500), ([5, 6], [2, 2], 250)]
  })
}

test "when a limit is lowered just as a plan relies on it, only one of them is saved" {
  with_shop(staff => {
    (small, large) = (staff.add_job(100, 50), staff.add_job(130, 0))
    first = each(0, 1)
    statuses = tasks.map_index(2, i => {
      if i == first {
        return gang(2, [(small, 1), (large, 1)]).save(staff.planner).status()
      }

      staff.sales.patch("/customers/1", `{"overrun_limit":0}`).status()
    })

    expect (statuses[first], statuses[1 - first]) is (201, 409) | (422, 200)
  })
}

test "when look-alikes are sent at once, one is added as it was typed" {
  set_time_limit(5m)
  with_server(() => {
    path = each("/inks", "/papers")
    (admins, names) = ([admin(), hire("eve", "admin")], ["Pantone 185 C", "pantone 185c"])
    added = simulate(only: [], () => tasks.map_index(2, i => adds_name(admins[i], path, names[i])))
    expect added[0] != added[1]
    expect listed_names(path) == [if added[0] { names[0] } else { names[1] }]
  })
}

// ## Against the plain model
//
// The answers, and what's saved, have to be what the model gives for one request and then the
// other.

// Sheet 1 has job 1, and sheet 2 has job 2. Job 3 is waiting, and would fit on either.
const wanted = 3

fn seen(id: Int) -> Seen { Seen { id, version: 1 } }

// On sheet 1, the job gets two extra copies.
fn add_to_first() -> Request { :replan(seen(1), Plan { jobs: [(1, 1), (wanted, 1)] }) }
fn add_to_second() -> Request { :replan(seen(2), Plan { jobs: [(2, 1), (wanted, 1)] }) }
fn add_to_new() -> Request { :plan(Setup {}, Plan { jobs: [(wanted, 1)] }) }

fn fill_new() -> Request { :plan(Setup {}, Plan { jobs: [], fill_to_run: 12 }) }

fn fill_first() -> Request {
  :replan(seen(1), Plan { jobs: [(1, none)], fill_to_run: 12 })
}

// Sheet 1 would then give job 1 two extra copies.
fn reduce_placed() -> Request { :correct(1, Correction { quantity: 10 }) }

// Sheet 1 would then give the waiting job one copy more than its limit allows.
fn reduce_wanted() -> Request { :correct(wanted, Correction { quantity: 6 }) }

// Each request comes from different people. They have idempotency keys, so they can try again.
data Race { teams: [Shop; 2], requests: [Request; 2], before: Model }

fn with_race(requests: [Request; 2], scene: fn(Race)) {
  with_shop(staff => {
    orders = [12, 10, 10].map(quantity => Order { customer: 1, quantity })
    var before = model.set_up(staff, [5], orders)
    for job_id in [1, 2] {
      expect before.follow(staff, :plan(Setup {}, Plan { jobs: [(job_id, 1)] })) == 201
    }

    others = Shop { sales: hire("al", "sales"), planner: hire("bo", "planner") }
    scene(Race { teams: [staff.with_key("k"), others.with_key("k")], requests, before })
  })
}

fn Race.run(self) -> List<Reply> { tasks.map_index(2, i => model.send(@teams[i], @requests[i])) }

fn Race.expect_one_at_a_time(self, replies: [Reply]) {
  given = replies.map(reply => model.answer_in(reply))
  possible = [0, 1].map(first => {
    var plain = copy @before, answers = copy given
    for i in [first, 1 - first] { answers[i] = plain.answer(@requests[i], given[i]) }
    (answers, plain.view())
  })

  expect possible.has((given, model.look_at(@teams[0])))
}

fn Race.expect_one_winner(self, replies: [Reply]) {
  expect replies.count(reply => reply.status() < 300) == 1
  @expect_one_at_a_time(replies)
}

test "when planners add a job to two sheets at once, one gets it and the other sheet is unchanged" {
  set_time_limit(5m)
  with_race([add_to_first(), each(add_to_second(), add_to_new())], race => {
    race.expect_one_winner(simulate(only: [], () => race.run()))
  })
}

test "a job that's canceled just as it's planned is either on the sheet or gone" {
  set_time_limit(5m)
  with_race([each(add_to_first(), add_to_new()), :cancel(wanted)], race => {
    race.expect_one_winner(simulate(only: [], () => race.run()))
  })
}

test "whatever fails while a sheet's new plan races another or a cancel, one of them is saved" {
  set_time_limit(5m)
  with_race([add_to_first(), each(add_to_second(), :cancel(wanted))], race => {
    _ = simulate(() => race.run())

    // Either may have had no reply, so both try again.
    race.expect_one_winner(race.run())
  })
}

test "when two planners fill at once, both are accepted and one gets the waiting job" {
  set_time_limit(5m)
  with_race([fill_new(), each(fill_new(), fill_first())], race => {
    replies = simulate(only: [], () => race.run())
    expect replies.all(reply => reply.status() < 300)
    race.expect_one_at_a_time(replies)
  })
}

test "a correction that races a plan or a lower limit is saved only if that isn't" {
  set_time_limit(5m)
  requests: [Request; 2] =
    each([reduce_wanted(), add_to_first()], [reduce_placed(), :set_limit(1, 1)])
  with_race(requests, race => race.expect_one_winner(simulate(only: [], () => race.run())))
}

test "a correction that races the printing or another correction ends as it would in turn" {
  set_time_limit(5m)
  other: Request = each(:print(seen(1)), :correct(1, Correction { title: "Tags" }))
  with_race([reduce_placed(), other], race => {
    race.expect_one_at_a_time(simulate(only: [], () => race.run()))
  })
}

fn any_change() -> Request {
  each(
    add_to_first(),
    add_to_second(),
    add_to_new(),
    fill_new(),
    fill_first(),
    :replan(seen(1), Plan { jobs: [] }),
    :replan(seen(1), Plan { jobs: [(1, 1), (2, 1)] }),
    :replan(seen(2), Plan { jobs: [(1, 1)] }),
    :print(seen(1)),
    :discard(seen(1)),
    :set_limit(1, 1),
    :cancel(1),
    :cancel(wanted),
    reduce_placed(),
    reduce_wanted(),
  )
}

test "any two changes at once end as they would one at a time" {
  set_time_limit(5m)
  with_race([any_change(), any_change()], race => race.expect_one_at_a_time(race.run()))
}
