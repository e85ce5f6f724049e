// Runs generated requests on the server and on the plain model in model.tests, and compares the two
// after each one.
import keys
import server/scenarios
import ./drawn { Actions, Limit, Orders }
import ./model { Order, Plan, Request, Seen }
import ./shop { Setup }

with scenarios
with Keys, keys.KeyChecks = shop.secrets()

test "the server agrees with a plain model" (orders: Orders, limit: Limit, actions: Actions) {
  set_time_limit(120s)
  shop.with_shop(staff => {
    var plain = model.set_up(staff, [12, limit], orders.all())
    for action in actions {
      _ = plain.follow(staff, action.request(orders, plain))
      expect model.look_at(staff) == plain.view()
    }
  })
}

// Generated requests seldom go this deep.
test "a printed sheet reads the same after its limit is lowered and its neighbors change" {
  shop.with_shop(staff => {
    orders = [9, 12, 12].map(quantity => Order { customer: 1, quantity })
    var plain = model.set_up(staff, [3], orders)
    steps: List<(Request, Int)> = [
      (:plan(Setup {}, Plan { jobs: [(2, 1), (1, 1)], percent: 7.69 }), 201),
      (:plan(Setup {}, Plan { jobs: [(3, 1)], percent: 7.7 }), 201),
      (:set_limit(1, 2), 409),
      (:print(Seen { id: 1, version: 1 }), 200),
      (:set_limit(1, 0), 200),
      (:cancel(1), 409),
      (:replan(Seen { id: 2, version: 1 }, Plan { jobs: [(2, 1)] }), 409),
      (:discard(Seen { id: 1, version: 2 }), 409),
      (:discard(Seen { id: 2, version: 1 }), 204),
      (:cancel(3), 204),
      (:plan(Setup {}, Plan { jobs: [(3, 1)] }), 400),
    ]

    for (request, status) in steps {
      expect plain.follow(staff, request) == status
      expect model.look_at(staff) == plain.view()
    }
  })
}
