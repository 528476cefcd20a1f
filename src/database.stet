// The tables. `stet test` checks every statement in the program against them.
import server/db
import server/db_rules
import server/idempotency_sql

pub type Migrations {}

// At startup the server runs any of these that it hasn't run before. To change a table, add a step
// at the end, and never edit one that has run.
pub Migrations is db.Schema {
  steps = [
    // Another app has another id, so neither starts on the other's database. Only change it if you
    // copy this project to begin a new app.
    db.app_id("0303b4279af0297b"),
    idempotency_sql.create_table,
    db.step(
      "create_account",
      """
        create table account (
          id bigserial primary key,
          name text not null,
          role text not null,
          token_hash bytea unique);
        insert into account (name, role) values ('admin', 'admin')
        """,
    ),
    db.step(
      "create_wheel",
      """
        create table wheel (
          teeth integer primary key check (teeth > 0),
          copies integer not null check (copies > 0))
        """,
    ),
    db.step(
      "create_cutter",
      """
        create table cutter (
          id bigserial primary key,
          name text not null unique,
          module_mm numeric(7, 4) not null check (module_mm > 0),
          angle_degrees numeric(6, 4) not null check (angle_degrees > 0));
        create index cutter_by_tooth on cutter (module_mm, angle_degrees)
        """,
    ),
    db.step(
      "create_machine",
      """
        create table machine (
          id bigserial primary key,
          name text not null unique,
          constant_numerator integer not null check (constant_numerator > 0),
          constant_denominator integer not null check (constant_denominator > 0),
          min_wheel integer not null,
          max_wheel integer not null check (max_wheel >= min_wheel),
          min_first_pair integer not null,
          max_first_pair integer not null check (max_first_pair >= min_first_pair),
          min_second_pair integer not null,
          max_second_pair integer not null check (max_second_pair >= min_second_pair),
          shaft_margin integer not null,
          max_diameter_mm numeric(9, 4) not null,
          max_module_mm numeric(7, 4) not null)
        """,
    ),
    db.step(
      "create_gear_order",
      """
        create table gear_order (
          id bigserial primary key,
          customer text,
          teeth integer not null check (teeth > 0),
          module_mm numeric(7, 4) not null check (module_mm > 0),
          angle_degrees numeric(6, 4) not null check (angle_degrees > 0),
          diameter_mm numeric(9, 4) not null check (diameter_mm > 0))
        """,
    ),
    db.step(
      "create_mount",
      """
        create table mount (
          id bigserial primary key,
          order_id bigint not null references gear_order,
          machine_id bigint not null unique references machine,
          cutter_id bigint not null unique references cutter,
          a integer not null references wheel,
          b integer not null references wheel,
          c integer not null references wheel,
          d integer not null references wheel);
        create index on mount (order_id);
        create index on mount (a);
        create index on mount (b);
        create index on mount (c);
        create index on mount (d)
        """,
    ),
    db_rules.always(
      "mounted_wheels_are_owned",
      "wheel",
      """
        copies >= (select count(*) from mount where a = wheel.teeth)
          + (select count(*) from mount where b = wheel.teeth)
          + (select count(*) from mount where c = wheel.teeth)
          + (select count(*) from mount where d = wheel.teeth)
        """,
      message: "More copies of that wheel would be on machines than the shop owns.",
    ),
    db_rules.on_update(
      "mounted_machine_is_fixed",
      "machine",
      "not exists (select 1 from mount where machine_id = new.id)",
      message: "Take the setup off that machine before you change its record.",
    ),

    // No request can break this today. It's for a later route that writes or edits one of these
    // rows without asking judging.mismatch.
    db_rules.always(
      "mount_suits_its_order",
      "mount",
      """
        exists (select 1 from gear_order, machine, cutter
          where gear_order.id = mount.order_id
            and machine.id = mount.machine_id
            and cutter.id = mount.cutter_id
            and cutter.module_mm = gear_order.module_mm
            and cutter.angle_degrees = gear_order.angle_degrees
            and gear_order.diameter_mm <= machine.max_diameter_mm
            and gear_order.module_mm <= machine.max_module_mm
            and mount.a::bigint * mount.c * machine.constant_denominator * gear_order.teeth
              = mount.b::bigint * mount.d * machine.constant_numerator
            and least(mount.a, mount.b, mount.c, mount.d) >= machine.min_wheel
            and greatest(mount.a, mount.b, mount.c, mount.d) <= machine.max_wheel
            and mount.a + mount.b between machine.min_first_pair and machine.max_first_pair
            and mount.c + mount.d between machine.min_second_pair and machine.max_second_pair
            and mount.a + mount.b >= mount.c + machine.shaft_margin
            and mount.c + mount.d >= mount.b + machine.shaft_margin)
        """,
    ),

    // A stored token for that account would go on working after ADMIN_TOKEN was changed.
    db.step(
      "first_admin_has_no_stored_token",
      """
        update account set token_hash = null where id = 1;
        alter table account add constraint first_admin_has_no_stored_token
          check (id <> 1 or token_hash is null)
        """,
    ).ignorable(),

    // Orders and mounts that were stored before these three steps may break them, and have to stay.
    // So each judges only what's written from now on, and the constraint must never be validated.
    db.step(
      "diameter_holds_the_teeth",
      """
        alter table gear_order add constraint diameter_holds_the_teeth
          check (diameter_mm >= teeth * module_mm) not valid
        """,
    ),
    db_rules.on_insert(
      "new_mount_takes_the_teeth",
      "mount",
      """
        (select teeth * module_mm from gear_order where id = new.order_id)
          <= (select max_diameter_mm from machine where id = new.machine_id)
        """,
    ),
    db_rules.on_update(
      "moved_mount_takes_the_teeth",
      "mount",
      """
        (new.order_id = old.order_id and new.machine_id = old.machine_id)
          or (select teeth * module_mm from gear_order where id = new.order_id)
            <= (select max_diameter_mm from machine where id = new.machine_id)
        """,
    ),
    db.step(
      "add_machine_differential",
      """
        alter table machine
          add differential_numerator integer check (differential_numerator > 0),
          add differential_denominator integer check (differential_denominator > 0),
          add differential_min_wheel integer,
          add differential_max_wheel integer,
          add differential_min_first_pair integer,
          add differential_max_first_pair integer,
          add differential_min_second_pair integer,
          add differential_max_second_pair integer,
          add differential_shaft_margin integer,
          add constraint differential_limits_are_in_order check (
            differential_max_wheel >= differential_min_wheel
              and differential_max_first_pair >= differential_min_first_pair
              and differential_max_second_pair >= differential_min_second_pair),
          add constraint differential_is_whole check (
            num_nulls(differential_numerator, differential_denominator,
              differential_min_wheel, differential_max_wheel,
              differential_min_first_pair, differential_max_first_pair,
              differential_min_second_pair, differential_max_second_pair,
              differential_shaft_margin) in (0, 9))
        """,
    ),

    // An older build would offer a helical order as a spur. The least diameter is rounded, and the
    // check allows a hair more than that, so that its floats never refuse what the program accepts.
    db.step(
      "add_order_helix",
      """
        alter table gear_order
          add helix_degrees numeric(6, 4) check (helix_degrees between 1 and 60),
          add helix_hand text check (helix_hand in ('left', 'right')),
          add helix_tolerance_degrees numeric(5, 4)
            check (helix_tolerance_degrees between 0.0001 and 0.05),
          add constraint helix_is_whole
            check (num_nulls(helix_degrees, helix_hand, helix_tolerance_degrees) in (0, 3)),
          add constraint diameter_holds_the_helix
            check (diameter_mm + 0.00005001 >= teeth * module_mm / cosd(helix_degrees))
        """,
    ).block_rollback(),

    // An older build would offer a differential's wheels while they're mounted.
    db.step(
      "add_mount_differential",
      """
        alter table mount
          add differential_a integer references wheel,
          add differential_b integer references wheel,
          add differential_c integer references wheel,
          add differential_d integer references wheel,
          add constraint differential_train_is_whole check (
            num_nulls(differential_a, differential_b, differential_c, differential_d) in (0, 4));
        create index on mount (differential_a);
        create index on mount (differential_b);
        create index on mount (differential_c);
        create index on mount (differential_d)
        """,
    ).block_rollback(),
    db_rules.always(
      "both_trains_are_owned",
      "wheel",
      """
        copies >= (select count(*) from mount where a = wheel.teeth)
          + (select count(*) from mount where b = wheel.teeth)
          + (select count(*) from mount where c = wheel.teeth)
          + (select count(*) from mount where d = wheel.teeth)
          + (select count(*) from mount where differential_a = wheel.teeth)
          + (select count(*) from mount where differential_b = wheel.teeth)
          + (select count(*) from mount where differential_c = wheel.teeth)
          + (select count(*) from mount where differential_d = wheel.teeth)
        """,
      message: "More copies of that wheel would be on machines than the shop owns.",
    ),
    db_rules.drop("mounted_wheels_are_owned"),

    // Like mount_suits_its_order, this is for a later route. The angle is rounded to six places,
    // and the rule allows a hair more than that, so that its floats never refuse what the program
    // offers.
    db_rules.always(
      "mount_cuts_its_helix",
      "mount",
      """
        exists (select 1 from gear_order, machine
          where gear_order.id = mount.order_id
            and machine.id = mount.machine_id
            and (gear_order.helix_degrees is null) = (mount.differential_a is null)
            and (mount.differential_a is null or (
              mount.differential_a::float8 / mount.differential_b
                  * mount.differential_c / mount.differential_d * gear_order.module_mm
                  * machine.differential_denominator / machine.differential_numerator
                between sind(gear_order.helix_degrees
                    - gear_order.helix_tolerance_degrees - 0.0000005001)
                  and sind(gear_order.helix_degrees
                    + gear_order.helix_tolerance_degrees + 0.0000005001)
              and least(mount.differential_a, mount.differential_b,
                mount.differential_c, mount.differential_d) >= machine.differential_min_wheel
              and greatest(mount.differential_a, mount.differential_b,
                mount.differential_c, mount.differential_d) <= machine.differential_max_wheel
              and mount.differential_a + mount.differential_b between
                machine.differential_min_first_pair and machine.differential_max_first_pair
              and mount.differential_c + mount.differential_d between
                machine.differential_min_second_pair and machine.differential_max_second_pair
              and mount.differential_a + mount.differential_b
                >= mount.differential_c + machine.differential_shaft_margin
              and mount.differential_c + mount.differential_d
                >= mount.differential_b + machine.differential_shaft_margin)))
        """,
    ),

    // This too is for a later route. A mount doesn't record the hand that its machine was set for.
    db_rules.on_update(
      "mounted_order_keeps_its_hand",
      "gear_order",
      """
        new.helix_hand is not distinct from old.helix_hand
          or not exists (select 1 from mount where order_id = new.id)
        """,
    ),
  ]
}
