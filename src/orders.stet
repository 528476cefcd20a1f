// The gears that customers have ordered. An order can be corrected, so long as every setup that's
// mounted for it stays right.
import error
import json { Json }
import sql { Row }
import server/db { Page, Tx }
import server/http { Created }
import server/row
import server/row_ids { Id }
import server/verbs { Verbs }
import ./access { Bearer, Employee, Estimator, Orders }
import ./angles
import ./fields { Angle, Diameter, Millimeters, Module, Paging }
import ./helices { Degrees, Hand, Helix, Tolerance }
import ./judging { Setup }
import ./mounts
import ./names { Name }
import ./refusals
import ./rules
import ./trains { ToothCount }

pub fn add_routes(edit router: http.Router<Bearer>) {
  router.read("GET /orders", list_orders)
  router.query("GET /orders/:id", show_order)
  router.change("POST /orders", add_order)
  router.change("PUT /orders/:id", correct_order)
  router.change("DELETE /orders/:id", remove_order)
}

pub data Order is Json {
  id: Id<Orders>,
  customer: Name?,
  teeth: ToothCount,
  module_mm: Module,
  angle_degrees: Angle,

  // As it was entered. A new order's is at least the pitch diameter, but an old one's may be less.
  diameter_mm: Diameter,
  helix: Helix? = none,
}

// A row can't hold an optional record, so a helix is stored as columns that are all null, or none
// of them.
data Columns is Row {
  customer: Name?,
  teeth: ToothCount,
  module_mm: Module,
  angle_degrees: Angle,
  diameter_mm: Diameter,
  helix_degrees: Degrees?,
  helix_hand: Hand?,
  helix_tolerance_degrees: Tolerance?,
}

fn Columns.helix(self) -> Helix? {
  Helix {
    degrees: try @helix_degrees,
    hand: try @helix_hand,
    tolerance_degrees: try @helix_tolerance_degrees,
  }
}

data OrderRow is Row { id: Id<Orders>, columns: Columns }

fn OrderRow.order(self) -> Order {
  Columns { customer, teeth, module_mm, angle_degrees, diameter_mm, .. } = @columns
  helix = @columns.helix()
  Order { id: @id, customer, teeth, module_mm, angle_degrees, diameter_mm, helix }
}

fn load_row(edit tx: Tx, id: Id<Orders>) -> OrderRow {
  error.found(tx.find<OrderRow>(access.orders(), id))
}

pub fn load(edit tx: Tx, id: Id<Orders>) -> Order { load_row(edit tx, id).order() }

// No blank for these teeth can be smaller.
pub fn pitch_diameter(teeth: ToothCount, module_mm: Module) -> Millimeters {
  Millimeters.units(module_mm.units) * teeth
}

// A helix spreads the teeth by 1 / cos. The result is rounded to the nearest.
fn least_diameter(teeth: ToothCount, module_mm: Module, helix: Helix?) -> Millimeters {
  straight = pitch_diameter(teeth, module_mm)
  cosine = i128(angles.cosine((helix else return straight).angle()))
  Millimeters.units(Size((i128(straight.units) * angles.one + cosine / 2) / cosine))
}

fn list_orders(_: Employee, paging: Paging) -> Page<Order> {
  page = db.page<OrderRow>(access.orders(), "id", paging.page())
  Page { items: page.items.map(OrderRow.order), next: page.next }
}

fn show_order(_: Employee, edit tx: Tx, id: Id<Orders>) -> Order { load(edit tx, id) }

data NewOrder is Json {
  customer: Name? = none,
  teeth: ToothCount,
  module_mm: Module,
  angle_degrees: Angle = 20,  // The standard tooth, in DIN 867.
  diameter_mm: Diameter,
  helix: Helix? = none,
}

fn NewOrder.columns(self) -> Columns {
  Columns {
    customer: @customer,
    teeth: @teeth,
    module_mm: @module_mm,
    angle_degrees: @angle_degrees,
    diameter_mm: @diameter_mm,
    helix_degrees: @helix?.degrees,
    helix_hand: @helix?.hand,
    helix_tolerance_degrees: @helix?.tolerance_degrees,
  }
}

fn check_diameter(new: NewOrder) {
  claim if succeeds { new.diameter_mm.units >= new.teeth * new.module_mm.units }

  least = least_diameter(new.teeth, new.module_mm, new.helix)
  if new.diameter_mm < least {
    too_small = if new.helix is none {
      error.bad_request("must be at least {least} mm, the tooth count times the module")
    } else {
      error.bad_request("must be at least {least} mm, teeth times module over the helix's cosine")
    }

    fail error.with_field(too_small, "diameter_mm")
  }
}

fn add_order(estimator: Estimator, edit tx: Tx, new: NewOrder) -> Created<Order> {
  claim if succeeds { new.diameter_mm.units >= new.teeth * new.module_mm.units }

  check_diameter(new)
  columns = new.columns()
  tx.insert(access.orders_for_estimator(estimator), columns)

  // An insert by record returns nothing, so this asks for the id that it was given.
  id = row.required(tx.one<Id<Orders>>("select currval('gear_order_id_seq')"))
  Created(OrderRow { id, columns }.order())
}

fn correct_order(estimator: Estimator, edit tx: Tx, id: Id<Orders>, new: NewOrder) -> Order {
  claim if succeeds { new.diameter_mm.units >= new.teeth * new.module_mm.units }

  // What's saved is the whole body, under the order's own number, and the reply shows it.
  claim before save(after: saved) { saved.order() == as_sent(id, new) }
  claim if succeeds { save returned _ and result == as_sent(id, new) }

  // No machine is left set up for a gear that's no longer the one ordered.
  claim before save(after: saved) {
    any mounts.load_setups(_, asked) returned setups {
      asked == id and every (_, setup) in setups { rules.is_right(setup, saved.order()) }
    }
  }

  // Nor is one left set for the other hand, which its wheels don't show.
  claim before save(before: stored, after: saved) {
    load_row(_, id) returned stored and any mounts.load_setups(_, asked) returned setups {
      asked == id and (setups.is_empty() or saved.columns.helix_hand == stored.columns.helix_hand)
    }
  }

  // A mount that would still be right stops nothing.
  claim save called
    or not (any load_row(_, _) returned stored {
      any mounts.load_setups(_, _) returned setups {
        every (_, setup) in setups { stays_right(setup, stored, as_sent(id, new)) }
      }
    })

  // The mount that a refusal names really is in the way, and is on the machine that it names.
  claim before refusals.in_the_way(_, named, machine_name) {
    any load_row(_, _) returned stored {
      any mounts.load_setups(_, _) returned setups {
        any (mount, setup) in setups {
          mount.id == named
            and not stays_right(setup, stored, as_sent(id, new))
            and any mounts.load_machine(_, asked) returned machine {
              asked == mount.machine_id and machine.name == machine_name
            }
        }
      }
    }
  }

  check_diameter(new)
  before = load_row(edit tx, id)
  after = OrderRow { id, columns: new.columns() }
  corrected = after.order()

  // Such a setup would scrap the blank, and only the toolroom may take it off.
  changes_hand = after.columns.helix_hand != before.columns.helix_hand
  spoiled = mounts.load_setups(edit tx, id)
    .filter(((_, setup)) => changes_hand or judging.mismatch(setup, corrected) is not none)
  mounts.refuse_if_any(edit tx, :order, spoiled.map(((mount, _)) => mount))

  save(estimator, edit tx, before, after)
  corrected
}

fn save(estimator: Estimator, edit tx: Tx, before: OrderRow, after: OrderRow) {
  tx.save(access.orders_for_estimator(estimator), before, after)
}

spec fn as_sent(id: Id<Orders>, new: NewOrder) -> Order {
  NewOrder { customer, teeth, module_mm, angle_degrees, diameter_mm, helix } = new
  Order { id, customer, teeth, module_mm, angle_degrees, diameter_mm, helix }
}

spec fn stays_right(setup: Setup, stored: OrderRow, corrected: Order) -> Bool {
  rules.is_right(setup, corrected) and stored.columns.helix_hand == corrected.helix?.hand
}

fn remove_order(estimator: Estimator, edit tx: Tx, id: Id<Orders>) {
  in_the_way = mounts.load_all(edit tx).filter(mount => mount.order_id == id)
  mounts.refuse_if_any(edit tx, :order, in_the_way)
  tx.must_change("delete from {access.orders_for_estimator(estimator)} where id = {id}")
}
