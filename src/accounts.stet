// The admin adds accounts, and hands out their tokens.
import error
import json { Json }
import sql { Row }
import server/auth
import server/db { Page, Tx }
import server/http { Created }
import server/row
import server/verbs { Verbs }
import ./access { Admin, Bearer, Role }
import ./fields { Paging }
import ./names { Name }

pub fn add_routes(edit router: http.Router<Bearer>) {
  router.read("GET /accounts", list_accounts)
  router.change("POST /accounts", add_account)

  // A token is never stored, so a retry can't be sent the same one. It gets a new one. And a repeat
  // that only got the first reply would leave a newer token working.
  router.change("POST /accounts/:id/token", replace_token, key: :ignored)
  router.change("DELETE /accounts/:id/token", revoke_token, key: :ignored)
}

data Account is Json, Row { id: Int, name: Name, role: Role }

fn list_accounts(admin: Admin, paging: Paging) -> Page<Account> {
  db.page<Account>(access.accounts_for_admin(admin), "id", paging.page())
}

data NewAccount is Json { name: Name, role: Role }
data Added is Json, Row { id: Int }

fn add_account(admin: Admin, edit tx: Tx, new: NewAccount) -> Created<Added> {
  names.check_not_blank(new.name)
  Created(row.required(tx.execute_one<Added>("""
    insert into {access.accounts_for_admin(admin)} (name, role) values ({new.name}, {new.role})
    returning *
    """)))
}

fn replace_token(admin: Admin, edit tx: Tx, id: Int) -> http.Response {
  token = auth.new_token()
  set_token(admin, edit tx, id, token.hash)
  http.json_with_token(201, "token", token)
}

fn revoke_token(admin: Admin, edit tx: Tx, id: Int) { set_token(admin, edit tx, id, none) }

// The account's last token stops working.
fn set_token(admin: Admin, edit tx: Tx, id: Int, hash: [u8; 32]?) {
  // No request can end ADMIN_TOKEN, so none may seem to.
  if id == access.first_admin_id {
    fail error.conflict(
      "That account's token is ADMIN_TOKEN. To end it, restart the server with another.",
      code: "token_is_a_setting",
    )
  }

  access.set_token_hash(admin, edit tx, id, hash)
}
