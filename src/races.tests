// Sends two requests at once. Their answers, and what's saved, have to be what the plain model
// gives for one of them and then the other.
import keys
import tasks
import server/scenarios { Reply }
import ./model { Correction, Model, Order, Plan, Request, Seen }
import ./shop { Setup, Shop }

with scenarios
with Keys, keys.KeyChecks = shop.secrets()

// Sheet 1 has job 1, and sheet 2 has job 2. Job 3 is waiting, and would fit on either.
const wanted = 3

fn seen(id: Int) -> Seen { Seen { id, version: 1 } }

// On sheet 1, the job gets two extra copies.
fn add_to_first() -> Request { :replan(seen(1), Plan { jobs: [(1, 1), (wanted, 1)] }) }
fn add_to_second() -> Request { :replan(seen(2), Plan { jobs: [(2, 1), (wanted, 1)] }) }
fn add_to_new() -> Request { :plan(Setup {}, Plan { jobs: [(wanted, 1)] }) }

fn fill_new() -> Request { :plan(Setup {}, Plan { jobs: [], fill_to_run: 12 }) }

fn fill_first() -> Request {
  :replan(seen(1), Plan { jobs: [(1, none)], fill_to_run: 12 })
}

// Sheet 1 would then give job 1 two extra copies.
fn reduce_placed() -> Request { :correct(1, Correction { quantity: 10 }) }

// Sheet 1 would then give the waiting job one copy more than its limit allows.
fn reduce_wanted() -> Request { :correct(wanted, Correction { quantity: 6 }) }

// Each request comes from different people. They have idempotency keys, so they can try again.
data Race { teams: [Shop; 2], requests: [Request; 2], before: Model }

fn with_race(requests: [Request; 2], scene: fn(Race)) {
  shop.with_shop(staff => {
    orders = [12, 10, 10].map(quantity => Order { customer: 1, quantity })
    var before = model.set_up(staff, [5], orders)
    for job_id in [1, 2] {
      expect before.follow(staff, :plan(Setup {}, Plan { jobs: [(job_id, 1)] })) == 201
    }

    others = Shop { sales: shop.hire("al", "sales"), planner: shop.hire("bo", "planner") }
    scene(Race { teams: [staff.with_key("k"), others.with_key("k")], requests, before })
  })
}

fn Race.run(self) -> List<Reply> { tasks.map_index(2, i => model.send(@teams[i], @requests[i])) }

fn Race.expect_one_at_a_time(self, replies: [Reply]) {
  given = replies.map(reply => model.answer_in(reply))
  possible = [0, 1].map(first => {
    var plain = copy @before, answers = copy given
    for i in [first, 1 - first] { answers[i] = plain.answer(@requests[i], given[i]) }
    (answers, plain.view())
  })

  expect possible.has((given, model.look_at(@teams[0])))
}

fn Race.expect_one_winner(self, replies: [Reply]) {
  expect replies.count(reply => reply.status() < 300) == 1
  @expect_one_at_a_time(replies)
}

test "when planners add a job to two sheets at once, one gets it and the other sheet is unchanged" {
  set_time_limit(5m)
  with_race([add_to_first(), each(add_to_second(), add_to_new())], race => {
    race.expect_one_winner(simulate(only: [], () => race.run()))
  })
}

test "a job that's canceled just as it's planned is either on the sheet or gone" {
  set_time_limit(5m)
  with_race([each(add_to_first(), add_to_new()), :cancel(wanted)], race => {
    race.expect_one_winner(simulate(only: [], () => race.run()))
  })
}

test "whatever fails while a sheet's new plan races another or a cancel, one of them is saved" {
  set_time_limit(5m)
  with_race([add_to_first(), each(add_to_second(), :cancel(wanted))], race => {
    _ = simulate(() => race.run())

    // Either may have had no reply, so both try again.
    race.expect_one_winner(race.run())
  })
}

test "when two planners fill at once, both are accepted and one gets the waiting job" {
  set_time_limit(5m)
  with_race([fill_new(), each(fill_new(), fill_first())], race => {
    replies = simulate(only: [], () => race.run())
    expect replies.all(reply => reply.status() < 300)
    race.expect_one_at_a_time(replies)
  })
}

test "a correction that races a plan or a lower limit is saved only if that isn't" {
  set_time_limit(5m)
  requests: [Request; 2] =
    each([reduce_wanted(), add_to_first()], [reduce_placed(), :set_limit(1, 1)])
  with_race(requests, race => race.expect_one_winner(simulate(only: [], () => race.run())))
}

test "a correction that races the printing or another correction ends as it would in turn" {
  set_time_limit(5m)
  other: Request = each(:print(seen(1)), :correct(1, Correction { title: "Tags" }))
  with_race([reduce_placed(), other], race => {
    race.expect_one_at_a_time(simulate(only: [], () => race.run()))
  })
}

fn any_change() -> Request {
  each(
    add_to_first(),
    add_to_second(),
    add_to_new(),
    fill_new(),
    fill_first(),
    :replan(seen(1), Plan { jobs: [] }),
    :replan(seen(1), Plan { jobs: [(1, 1), (2, 1)] }),
    :replan(seen(2), Plan { jobs: [(1, 1)] }),
    :print(seen(1)),
    :discard(seen(1)),
    :set_limit(1, 1),
    :cancel(1),
    :cancel(wanted),
    reduce_placed(),
    reduce_wanted(),
  )
}

test "any two changes at once end as they would one at a time" {
  set_time_limit(5m)
  with_race([any_change(), any_change()], race => race.expect_one_at_a_time(race.run()))
}
