// The route that answers an estimator: how could we cut this order?
import json { Json }
import server/db { Tx }
import server/http
import server/row_ids { Id }
import server/verbs { Verbs }
import ./access { Bearer, Cutters, Employee, Machines, Orders }
import ./cutters { Cutter }
import ./judging { Setup }
import ./listings { PerMachine }
import ./machines { Machine, MachineRow }
import ./mounts
import ./orders { Order }
import ./planning { Shop }
import ./rules
import ./trains { Train, Wheel }
import ./wheels

pub fn add_routes(edit router: http.Router<Bearer>) {
  // In the largest shop, a search takes seconds, which is past a request's usual CPU limit.
  router.with(http.Options { slow: :cut }, group => {
    group.read("GET /orders/:id/setups", find_setups)
  })
}

data Wanted is http.Query { per_machine: PerMachine = 10 }

type HelixDegrees = Decimal(6)

data SetupView {
  machine_id: Id<Machines>,
  machine: Text,
  machine_is_free: Bool,
  cutter_id: Id<Cutters>,
  cutter: Text,
  cutter_is_free: Bool,
  wheels: Train,
  differential_wheels: Train?,
  helix_degrees: HelixDegrees?,
}

data Found { total: Int, setups: List<SetupView> }

// `waiting_would_do` tells an estimator not to turn the order down, or buy a wheel, just because
// the shop is busy.
data Missing { teeth: Wheel, owned: Int, in_use: Int, waiting_would_do: Bool, setup: SetupView }
data Lacking { waiting_would_do: Bool }

type Answer = setups(Found) | missing_wheel(Missing) | no_cutter | no_machine | no_wheels(Lacking)
Answer is Json { tag = :member("outcome") }

// The search runs after the snapshot has ended, so that it holds up neither a connection to the
// database nor other requests.
fn find_setups(_: Employee, request: http.Request, id: Id<Orders>, wanted: Wanted) -> Answer {
  // The reply is the proved answer, for this order and this limit.
  claim before answer(order, shop, limit) {
    limit == wanted.per_machine
      and any load(_, asked) returned loaded { asked == id and identical(loaded, (order, shop)) }
  }

  claim if succeeds { answer returned result }

  (order, shop) = db.snapshot(tx => load(edit tx, id))
  request.compute(() => answer(order, shop, wanted.per_machine))
}

fn load(edit tx: Tx, id: Id<Orders>) -> (Order, Shop) {
  order = orders.load(edit tx, id)

  // The plan has the first cutter that matches, so the free ones go first.
  of_its_size = tx.all<Cutter>("""
    select * from {access.cutters()} where module_mm = {order.module_mm}
    order by exists (select 1 from {access.mounts()} where mount.cutter_id = cutter.id), id
    """)

  current = mounts.load_all(edit tx)
  shop = Shop {
    cutters: of_its_size,
    machines: tx.all<MachineRow>("select * from {access.machines()} order by id")
      .map(MachineRow.machine),
    shelf: wheels.load_shelf(edit tx, current),
    mounts: current,
  }

  (order, shop)
}

// These claims carry those of planning.plan through to the fields that an estimator reads.
fn answer(order: Order, shop: Shop, limit: PerMachine) -> Answer {
  claim (result is :setups(_)) == rules.can_cut(order, shop)
  claim (result is :missing_wheel(_))
    == (not rules.can_cut(order, shop) and rules.one_wheel_would_do(order, shop))
  claim (result is :no_wheels(_)) == rules.lacks_wheels(order, shop)
  claim (result is :no_cutter) == not rules.has_cutter(order, shop)
  claim (result is :no_machine)
    == (rules.has_cutter(order, shop) and not rules.has_machine(order, shop))

  claim if result is :setups(found) {
    every shown in found.setups {
      any setup: Setup {
        shows(shown, setup, order, shop)
          and rules.suits(setup, order, shop)
          and rules.is_on_shelf(setup.gearing, shop.shelf)
          and rules.is_nearest(setup.gearing, order, setup.machine, shop.shelf)
      }
    }
  }

  claim if result is :setups(found) {
    usable = rules.machines_for(order, shop)
    found.setups.map(line_of) == rules.lines(order, usable, shop.shelf, limit)
      and found.total == rules.total(order, usable, shop.shelf)
  }

  claim if result is :missing_wheel(missing) {
    any setup: Setup {
      shows(missing.setup, setup, order, shop)
        and rules.suits(setup, order, shop)
        and rules.lacks_only(missing.teeth, setup.gearing, shop.shelf)
        and rules.is_nearest_miss(missing.teeth, setup.gearing, order, setup.machine, shop.shelf)
    }
  }

  // Nothing is offered that would scrap the blank by its helix.
  claim if result is :setups(found) {
    every shown in found.setups { is_acceptable(shown, order) }
  }

  claim if result is :missing_wheel(missing) { is_acceptable(missing.setup, order) }

  claim if result is :missing_wheel(missing) {
    missing.owned == (shop.shelf.owned.get(missing.teeth) else 0)
      and missing.in_use == shop.shelf.mounted.sum(train => rules.copies_used(missing.teeth, train))
  }

  claim if result is :missing_wheel(_) | :no_wheels(_) {
    says_to_wait(result) == rules.owns_wheels(order, shop)
  }

  // Nobody is sent to buy a wheel if waiting for one would do, or told to wait in an idle shop.
  claim every wheel: Wheel, setup: Setup {
    if result is :missing_wheel(missing)
        and rules.suits(setup, order, shop)
        and rules.lacks_only(wheel, setup.gearing, shop.shelf) {
      rules.is_as_handy(missing.teeth, wheel, shop.shelf)
    }
  }

  claim if result is :missing_wheel(missing) and missing.in_use > 0 { missing.waiting_would_do }
  claim if shop.shelf.mounted.is_empty() { not says_to_wait(result) }

  // Which wheel is named, and with which setup, where several would do.
  claim every wheel: Wheel, setup: Setup {
    if result is :missing_wheel(missing)
        and rules.has_distinct_ids(shop.machines)
        and rules.suits(setup, order, shop)
        and rules.lacks_only(wheel, setup.gearing, shop.shelf) {
      rules.precedence(missing.teeth, missing.setup.machine_id, missing.setup.wheels, shop)
        <= rules.precedence(wheel, setup.machine.id, setup.gearing.index, shop)
    }
  }

  // Nobody is told to buy a wheel for a busy machine when one wheel would do on a free one.
  claim every wheel: Wheel, setup: Setup {
    if result is :missing_wheel(missing)
        and rules.suits(setup, order, shop)
        and rules.lacks_only(wheel, setup.gearing, shop.shelf)
        and not rules.is_busy(setup.machine.id, shop) {
      missing.in_use > 0 or missing.setup.machine_is_free
    }
  }

  proof rules.an_idle_shop_cuts_with_what_it_owns(order, shop)
  match planning.plan(order, shop, limit) {
    :setups(listing) => :setups(Found {
      total: listing.total,
      setups: listing.setups.map(setup => view(setup, order, shop)),
    })
    :missing_wheel(miss) => {
      proof rules.a_busy_wheel_comes_back(miss.wheel, miss.setup, order, shop)
      :missing_wheel(Missing {
        teeth: miss.wheel,
        owned: shop.shelf.owned.get(miss.wheel) else 0,
        in_use: shop.shelf.in_use(miss.wheel),
        waiting_would_do: planning.owns_wheels_for(order, shop),
        setup: view(miss.setup, order, shop),
      })
    }
    :no_cutter => :no_cutter
    :no_machine => :no_machine
    :no_wheels => :no_wheels(Lacking { waiting_would_do: planning.owns_wheels_for(order, shop) })
  }
}

fn view(setup: Setup, order: Order, shop: Shop) -> SetupView {
  claim shows(result, setup, order, shop)

  SetupView {
    machine_id: setup.machine.id,
    machine: setup.machine.name,
    machine_is_free: not shop.is_busy(setup.machine),
    cutter_id: setup.cutter.id,
    cutter: setup.cutter.name,
    cutter_is_free: shop.mounts.all(mount => mount.cutter_id != setup.cutter.id),
    wheels: setup.gearing.index,
    differential_wheels: setup.gearing.differential,
    helix_degrees: setup.helix_angle(order).map(angle => HelixDegrees.units(angle)),
  }
}

spec fn shows(shown: SetupView, setup: Setup, order: Order, shop: Shop) -> Bool {
  (shown.machine_id, shown.machine) == (setup.machine.id, setup.machine.name)
    and (shown.cutter_id, shown.cutter) == (setup.cutter.id, setup.cutter.name)
    and shown.wheels == setup.gearing.index
    and shown.differential_wheels == setup.gearing.differential
    and shows_angle(shown, order, setup.machine)
    and shown.machine_is_free != rules.is_busy(shown.machine_id, shop)
    and shown.cutter_is_free != (any mount in shop.mounts { mount.cutter_id == shown.cutter_id })
}

spec fn shows_angle(shown: SetupView, order: Order, machine: Machine) -> Bool {
  train = shown.differential_wheels else return shown.helix_degrees is none
  if rules.goal_of(order, machine) is some(goal) and rules.cuts_helix(train, goal) {
    shown.helix_degrees is some(degrees) and degrees.units == rules.angle_cut(train, goal)
  }
}

// A spur is shown with no helix, and a helical gear with one that the customer would accept.
spec fn is_acceptable(shown: SetupView, order: Order) -> Bool {
  helix = order.helix else return shown.helix_degrees is none and shown.differential_wheels is none
  shown.differential_wheels is not none
    and shown.helix_degrees is some(degrees)
    and (degrees.units - 100 * helix.degrees.units).abs() <= 100 * helix.tolerance_degrees.units
}

spec fn line_of(shown: SetupView) -> rules.Line {
  rules.Line { machine_id: shown.machine_id, rank: rules.rank(shown.wheels) }
}

spec fn says_to_wait(reply: Answer) -> Bool {
  match reply {
    :missing_wheel(missing) => missing.waiting_would_do
    :no_wheels(lacking) => lacking.waiting_would_do
    :setups(_) | :no_cutter | :no_machine => false
  }
}
