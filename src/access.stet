// Who is calling, and what they may change. Everyone in the shop reads the same rows. A statement
// takes each table from one of these functions, so a handler can't write without the right role.
// tokens.stet has the locks that keep a token from ending in the middle of a change.

part tokens

import error
import json { Json }
import keys
import sql { Row }
import server/auth
import server/db { Tx }
import server/http { SignedIn }
import server/row
import server/row_ids
import server/tables
import server/verbs

// ## Callers

// In order of rank, since the library knows a role by its number. Each may do all that those
// before it may.
pub type Role = estimator | toolroom | admin
pub Role is Json
pub Role is Row

// Whose token a request came with. ADMIN_TOKEN isn't stored, so it has no hash.
pub type Bearer { account_id: Int, token_hash: [u8; 32]? }

// Their token worked when the request began. That's enough for a read, but not for a write.
pub type Employee = SignedIn<Bearer>

// Their role is at least this one. In a change, their token also works until that has ended, so
// every function below that lets a table be written takes one of these.
pub check Admitted<least> {}

pub type Estimator = Admitted<0>
pub type Toolroom = Admitted<1>
pub type Admin = Admitted<2>
expect Role.all == [:estimator, :toolroom, :admin]

pub Admitted<least> is verbs.Caller<Bearer> {
  role = least
  checks = ["token"]

  fn admit(take by: Employee, _given: (), edit tx: Tx) -> Admitted<least> {
    if by.id.token_hash is some(hash) { hold_token(edit tx, by.id.account_id, hash) }
    Admitted {}
  }
}

// The first migration adds this account, and its only token is ADMIN_TOKEN.
pub const first_admin_id = 1

data TokenOwner is Row { id: Int, role: Role }

// The admin's token is a setting. Every other is stored, as its hash.
pub fn sign_in(request: http.SignInRequest, admin_token: keys.Key) -> auth.SignIn<Bearer> {
  proof = auth.verify_key("ADMIN_TOKEN", request.bearer(), admin_token) catch e {
    return auth.key_unavailable(e)
  }

  if proof is not none {
    first_admin = Bearer { account_id: first_admin_id, token_hash: none }
    return auth.by_proof_lookup_with_id(
      proof,
      _ => :found(first_admin, Int(Role.admin)),
      Bearer.account,
    )
  }

  auth.by_hash_with_id(request.bearer(), find_bearer, Bearer.account)
}

fn find_bearer(take hash: [u8; 32]) -> auth.LookupResult<Bearer> {
  owner = Accounts.whole().find_by_token<TokenOwner>("token_hash", hash) else return :unknown
  :found(Bearer { account_id: owner.id, token_hash: hash }, Int(owner.role))
}

fn Bearer.account(self) -> Text { "{@account_id}" }

// ## Tables

pub type Accounts {}
Accounts is tables.Shared { name = "account" }

pub fn accounts_for_admin(_: Admin) -> sql.Writable<Accounts, sql.Everyone> { Accounts.rows() }

pub type Wheels {}
Wheels is tables.Shared { name = "wheel" }

pub fn wheels() -> sql.Rows<Wheels> { Wheels.rows().read_only() }

pub fn wheels_for_toolroom(_: Toolroom) -> sql.Writable<Wheels, sql.Everyone> { Wheels.rows() }

pub type Cutters {}

Cutters is tables.Shared {
  name = "cutter"
  fixed = ["module_mm", "angle_degrees"]
}

pub Cutters is row_ids.Table {
  Key = Int
  fn column() -> row_ids.Column { Cutters.whole().ids_in("id") }
}

pub fn cutters() -> sql.Rows<Cutters> { Cutters.rows().read_only() }

pub fn cutters_for_toolroom(_: Toolroom) -> sql.Writable<Cutters, sql.Everyone> { Cutters.rows() }

pub type Machines {}
Machines is tables.Shared { name = "machine" }

pub Machines is row_ids.Table {
  Key = Int
  fn column() -> row_ids.Column { Machines.whole().ids_in("id") }
}

pub fn machines() -> sql.Rows<Machines> { Machines.rows().read_only() }

pub fn machines_for_toolroom(_: Toolroom) -> sql.Writable<Machines, sql.Everyone> {
  Machines.rows()
}

pub type Orders {}
Orders is tables.Shared { name = "gear_order" }

pub Orders is row_ids.Table {
  Key = Int
  fn column() -> row_ids.Column { Orders.whole().ids_in("id") }
}

pub fn orders() -> sql.Rows<Orders> { Orders.rows().read_only() }

pub fn orders_for_estimator(_: Estimator) -> sql.Writable<Orders, sql.Everyone> { Orders.rows() }

pub type Mounts {}
Mounts is tables.Shared { name = "mount" }

pub Mounts is row_ids.Table {
  Key = Int
  fn column() -> row_ids.Column { Mounts.whole().ids_in("id") }
}

pub fn mounts() -> sql.Rows<Mounts> { Mounts.rows().read_only() }

pub fn mounts_for_toolroom(_: Toolroom) -> sql.Writable<Mounts, sql.Everyone> { Mounts.rows() }
