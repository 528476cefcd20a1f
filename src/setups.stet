// The route that answers an estimator: how could we cut this order?
import error
import json { Json }
import server/db { Tx }
import server/http
import server/row_ids { Id }
import server/verbs { Verbs }
import ./access { Cutters, Employee, Machines, Orders }
import ./cutters { Cutter }
import ./machines { Machine }
import ./mounts { Mount }
import ./orders { Order }
import ./planning { PerMachine, Plan, Setup, Shop }
import ./shelf { Shelf }
import ./trains { Train, Wheel }
import ./wheels

pub fn add_routes(edit router: http.Router<Text>) {
  router.read("GET /orders/:id/setups", find_setups)
}

data Wanted is http.Query { per_machine: PerMachine = 10 }

data SetupView {
  machine_id: Id<Machines>,
  machine: Text,
  machine_is_free: Bool,
  cutter_id: Id<Cutters>,
  cutter: Text,
  cutter_is_free: Bool,
  wheels: Train,
}

data Found { total: Int, setups: List<SetupView> }
data Missing { teeth: Wheel, owned: Int, in_use: Int, setup: SetupView }

type Answer = setups(Found) | missing_wheel(Missing) | no_cutter | no_machine | no_wheels
Answer is Json { tag = :member("outcome") }

// The search runs after the snapshot has ended, so that it holds up neither a connection to the
// database nor other requests.
fn find_setups(_: Employee, request: http.Request, id: Id<Orders>, wanted: Wanted) -> Answer {
  (order, shop, mounted) = db.snapshot(tx => load(edit tx, id))
  plan = request.compute(() => planning.plan(order, shop, wanted.per_machine))
  answer(plan, shop.shelf, mounted)
}

fn load(edit tx: Tx, id: Id<Orders>) -> (Order, Shop, List<Mount>) {
  order = error.found(tx.find<Order>(access.orders(), id))

  // The plan has the first cutter that matches, so the free ones go first.
  of_its_size = tx.all<Cutter>("""
    select * from {access.cutters()} where module_mm = {order.module_mm}
    order by exists (select 1 from {access.mounts()} where mount.cutter_id = cutter.id), id
    """)

  shop = Shop {
    cutters: of_its_size,
    machines: tx.all<Machine>("select * from {access.machines()} order by id"),
    shelf: wheels.load_shelf(edit tx),
  }

  (order, shop, mounts.load_all(edit tx))
}

fn answer(plan: Plan, stock: Shelf, mounted: [Mount]) -> Answer {
  match plan {
    :setups(listing) => :setups(Found {
      total: listing.total,
      setups: listing.setups.map(setup => view(setup, mounted)),
    })
    :missing_wheel(miss) => :missing_wheel(Missing {
      teeth: miss.wheel,
      owned: stock.owned.get(miss.wheel) else 0,
      in_use: stock.in_use(miss.wheel),
      setup: view(miss.setup, mounted),
    })
    :no_cutter => :no_cutter
    :no_machine => :no_machine
    :no_wheels => :no_wheels
  }
}

fn view(setup: Setup, mounted: [Mount]) -> SetupView {
  SetupView {
    machine_id: setup.machine.id,
    machine: setup.machine.name,
    machine_is_free: mounted.all(mount => mount.machine_id != setup.machine.id),
    cutter_id: setup.cutter.id,
    cutter: setup.cutter.name,
    cutter_is_free: mounted.all(mount => mount.cutter_id != setup.cutter.id),
    wheels: setup.train,
  }
}
