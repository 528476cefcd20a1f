// The gears that customers have ordered. An order never changes, so a setup that's right for it
// stays right.
import error
import json { Json }
import sql { Row }
import server/db { Page, Tx }
import server/http { Created }
import server/row
import server/row_ids { Id }
import server/verbs { Verbs }
import ./access { Employee, Orders }
import ./fields { Angle, Diameter, Millimeters, Module, Name, Paging }
import ./trains { ToothCount }

pub fn add_routes(edit router: http.Router<Text>) {
  router.read("GET /orders", list_orders)
  router.query("GET /orders/:id", show_order)
  router.change("POST /orders", add_order)
  router.change("DELETE /orders/:id", remove_order)
}

pub data Order is Json, Row {
  id: Id<Orders>,
  customer: Name?,
  teeth: ToothCount,
  module_mm: Module,
  angle_degrees: Angle,

  // As it was entered. A new order's is at least the pitch diameter, but an old one's may be less.
  diameter_mm: Diameter,
}

// No blank for these teeth can be smaller.
pub fn pitch_diameter(teeth: ToothCount, module_mm: Module) -> Millimeters {
  Millimeters.units(module_mm.units) * teeth
}

fn list_orders(_: Employee, paging: Paging) -> Page<Order> {
  db.page<Order>(access.orders(), "id", paging.page())
}

fn show_order(_: Employee, edit tx: Tx, id: Id<Orders>) -> Order {
  error.found(tx.find<Order>(access.orders(), id))
}

data NewOrder is Json {
  customer: Name? = none,
  teeth: ToothCount,
  module_mm: Module,
  angle_degrees: Angle = 20,  // The standard tooth, in DIN 867.
  diameter_mm: Diameter,
}

fn add_order(employee: Employee, edit tx: Tx, new: NewOrder) -> Created<Order> {
  claim if succeeds { new.diameter_mm.units >= new.teeth * new.module_mm.units }

  least = pitch_diameter(new.teeth, new.module_mm)
  if new.diameter_mm < least {
    too_small = error.bad_request("must be at least {least} mm, the tooth count times the module")
    fail error.with_field(too_small, "diameter_mm")
  }

  Created(row.required(tx.execute_one<Order>("""
    insert into {access.orders_for_employee(employee)}
      (customer, teeth, module_mm, angle_degrees, diameter_mm)
    values ({new.customer}, {new.teeth}, {new.module_mm}, {new.angle_degrees}, {new.diameter_mm})
    returning *
    """)))
}

fn remove_order(employee: Employee, edit tx: Tx, id: Id<Orders>) {
  tx.must_change("delete from {access.orders_for_employee(employee)} where id = {id}")
}
