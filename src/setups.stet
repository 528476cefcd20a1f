// The route that answers an estimator: how could we cut this order?
import error
import json { Json }
import server/db { Tx }
import server/http
import server/row_ids { Id }
import server/verbs { Verbs }
import ./access { Cutters, Employee, Machines, Orders }
import ./cutters { Cutter }
import ./machines { Machine }
import ./mounts { Mount }
import ./orders { Order }
import ./planning { PerMachine, Setup, Shop }
import ./trains { Train, Wheel }
import ./wheels

pub fn add_routes(edit router: http.Router<Text>) {
  // In the largest shop, a search takes seconds, which is past a request's usual CPU limit.
  router.with(http.Options { slow: :cut }, group => {
    group.read("GET /orders/:id/setups", find_setups)
  })
}

data Wanted is http.Query { per_machine: PerMachine = 10 }

data SetupView {
  machine_id: Id<Machines>,
  machine: Text,
  machine_is_free: Bool,
  cutter_id: Id<Cutters>,
  cutter: Text,
  cutter_is_free: Bool,
  wheels: Train,
}

data Found { total: Int, setups: List<SetupView> }

// `waiting_would_do` tells an estimator not to turn the order down, or buy a wheel, just because
// the shop is busy.
data Missing { teeth: Wheel, owned: Int, in_use: Int, waiting_would_do: Bool, setup: SetupView }
data Lacking { waiting_would_do: Bool }

type Answer = setups(Found) | missing_wheel(Missing) | no_cutter | no_machine | no_wheels(Lacking)
Answer is Json { tag = :member("outcome") }

// The search runs after the snapshot has ended, so that it holds up neither a connection to the
// database nor other requests.
fn find_setups(_: Employee, request: http.Request, id: Id<Orders>, wanted: Wanted) -> Answer {
  (order, shop, mounted) = db.snapshot(tx => load(edit tx, id))
  request.compute(() => answer(order, shop, mounted, wanted.per_machine))
}

fn load(edit tx: Tx, id: Id<Orders>) -> (Order, Shop, List<Mount>) {
  order = error.found(tx.find<Order>(access.orders(), id))

  // The plan has the first cutter that matches, so the free ones go first.
  of_its_size = tx.all<Cutter>("""
    select * from {access.cutters()} where module_mm = {order.module_mm}
    order by exists (select 1 from {access.mounts()} where mount.cutter_id = cutter.id), id
    """)

  shop = Shop {
    cutters: of_its_size,
    machines: tx.all<Machine>("select * from {access.machines()} order by id"),
    shelf: wheels.load_shelf(edit tx),
  }

  (order, shop, mounts.load_all(edit tx))
}

fn answer(order: Order, shop: Shop, mounted: [Mount], limit: PerMachine) -> Answer {
  match planning.plan(order, shop, limit) {
    :setups(listing) => :setups(Found {
      total: listing.total,
      setups: listing.setups.map(setup => view(setup, mounted)),
    })
    :missing_wheel(miss) => :missing_wheel(Missing {
      teeth: miss.wheel,
      owned: shop.shelf.owned.get(miss.wheel) else 0,
      in_use: shop.shelf.in_use(miss.wheel),
      waiting_would_do: planning.owns_wheels_for(order, shop),
      setup: view(miss.setup, mounted),
    })
    :no_cutter => :no_cutter
    :no_machine => :no_machine
    :no_wheels => :no_wheels(Lacking { waiting_would_do: planning.owns_wheels_for(order, shop) })
  }
}

fn view(setup: Setup, mounted: [Mount]) -> SetupView {
  SetupView {
    machine_id: setup.machine.id,
    machine: setup.machine.name,
    machine_is_free: mounted.all(mount => mount.machine_id != setup.machine.id),
    cutter_id: setup.cutter.id,
    cutter: setup.cutter.name,
    cutter_is_free: mounted.all(mount => mount.cutter_id != setup.cutter.id),
    wheels: setup.train,
  }
}
