// Keeps a token from ending while a change is being saved under it, on any copy of the server. So
// once the admin is told that it has ended, it changes nothing more.
//
// That takes two locks for each account. Its holder's changes share both, and ending its token
// needs both alone. Each side takes them in this order, and keeps them until its transaction ends:
//
// 1. The account's queue, which is an advisory lock. It gives the admin a turn, by making later
//    changes wait behind him. The row's lock lets those go first, so with only that, a steady
//    stream of them could keep a token from ever ending.
// 2. The account's row. It makes a change see that its token has ended. A transaction reads the
//    database as it was before any wait in the queue, so a plain read could still find the token,
//    and commit after the admin had been answered. Locking a row that has changed since then starts
//    the transaction again.
part of access

// Any number would do that no other advisory lock has.
const token_queue = 771_020_270

// The holder's side. Fails if the token has ended, and otherwise keeps it from ending.
fn hold_token(edit tx: Tx, id: Int, hash: [u8; 32]) {
  match join_queue(edit tx, id) {
    :change => share_row(edit tx, id, hash)

    // A read is admitted in a snapshot, which can't lock a row. So is a body that's too large.
    :snapshot => {}
  }
}

type Transaction = change | snapshot

// Takes the first lock, shared. To save a trip to the database, the same statement asks which kind
// of transaction this is.
fn join_queue(edit tx: Tx, id: Int) -> Transaction {
  is_read_only = row.required(tx.one<Bool>("""
    select current_setting('transaction_read_only')::boolean
    from pg_advisory_xact_lock_shared({token_queue}::int, hashint8({id}))
    """))

  if is_read_only { :snapshot } else { :change }
}

// Takes the second lock, shared, or fails if the row no longer has this token.
fn share_row(edit tx: Tx, id: Int, hash: [u8; 32]) {
  locked = tx.one<Int>(
    "select id from {Accounts.rows()} where id = {id} and token_hash = {hash} for share"
  )

  if locked is none { fail error.new(401, "That token was ended or replaced.") }
}

// The admin's side. Waits for the account's changes that are under way, and then ends or replaces
// its token. The update takes the second lock, and fails with 404 if there's no such account.
pub fn set_token_hash(admin: Admin, edit tx: Tx, id: Int, hash: [u8; 32]?) {
  tx.execute("select pg_advisory_xact_lock({token_queue}::int, hashint8({id}))")
  tx.must_change("update {accounts_for_admin(admin)} set token_hash = {hash} where id = {id}")
}
