// Judges one setup: whether it would cut an order, and if not, why.
import error { Sentence }
import ./angles { Microdegrees }
import ./cutters { Cutter }
import ./helices { Goal }
import ./machines { Machine }
import ./orders { Order }
import ./rules
import ./shelf { Shelf }
import ./trains { Gearing }

pub data Setup { machine: Machine, cutter: Cutter, gearing: Gearing }

pub fn matches(cutter: Cutter, order: Order) -> Bool {
  cutter.module_mm == order.module_mm and cutter.angle_degrees == order.angle_degrees
}

fn is_large_enough(machine: Machine, order: Order) -> Bool {
  order.diameter_mm <= machine.max_diameter_mm
    and orders.pitch_diameter(order.teeth, order.module_mm) <= machine.max_diameter_mm
    and order.module_mm <= machine.max_module_mm
}

pub fn takes(machine: Machine, order: Order) -> Bool {
  is_large_enough(machine, order) and not lacks_differential(machine, order)
}

fn lacks_differential(machine: Machine, order: Order) -> Bool {
  order.helix is not none and machine.differential is none
}

pub fn goal_for(order: Order, machine: Machine) -> Goal? {
  claim result == rules.goal_of(order, machine)

  (helix, differential) = (try order.helix, try machine.differential)
  Goal { helix, module_mm: order.module_mm, differential }
}

pub fn Setup.helix_angle(self, order: Order) -> Microdegrees? {
  (try goal_for(order, @machine)).angle_cut(try @gearing.differential)
}

pub table Fault   | code: Sentence    | message: Sentence {
  wrong_cutter    | "wrong_cutter"    | "The cutter's tooth size or angle isn't the order's."
  gear_too_large  | "gear_too_large"  | "The machine can't take that blank or tooth size."
  no_differential | "no_differential" | "The machine has no differential, so it can't cut a helix."
  wrong_ratio     | "wrong_ratio"     | "The wheels don't give the ratio exactly."
  wrong_helix     | "wrong_helix"     | "The differential wheels miss the helix's tolerance."
  no_clearance    | "no_clearance"    | "The wheels don't fit the machine."
  wheels_not_free | "wheels_not_free" | "There aren't enough free copies of those wheels."
}

// Says what's wrong with a setup that someone proposes, if anything is.
pub fn fault(setup: Setup, order: Order, stock: Shelf) -> Fault? {
  claim (result is none)
    == (rules.is_right(setup, order) and rules.is_on_shelf(setup.gearing, stock))

  if mismatch(setup, order) is some(found) { return found }
  if stock.shortage(setup.gearing) is not :nothing { return :wheels_not_free }
  none
}

// Says why a setup wouldn't cut the order, wherever its wheels are now.
pub fn mismatch(setup: Setup, order: Order) -> Fault? {
  claim (result is none) == rules.is_right(setup, order)

  if not matches(setup.cutter, order) { return :wrong_cutter }
  if not is_large_enough(setup.machine, order) { return :gear_too_large }
  if lacks_differential(setup.machine, order) { return :no_differential }
  if not setup.gearing.index.cuts(order.teeth, setup.machine.constant) { return :wrong_ratio }
  match (goal_for(order, setup.machine), setup.gearing.differential) {
    (none, none) => {}
    (some(goal), some(train)) if goal.is_met_by(train) => {
      if not train.fits(goal.differential.clearance) { return :no_clearance }
    }
    else => return :wrong_helix
  }

  if not setup.gearing.index.fits(setup.machine.clearance) { return :no_clearance }
  none
}
