// Postgres ends a transaction that sends nothing for 3 s, so that a lost one soon frees its locks.
// But comparing many books takes longer, so a transaction asks for more as it loads them.
import sql { Row }
import server/db { Tx }
import ./access { Editable, Entries }

// Allows a second for each list that these entries are in, which is about ten times what the
// costliest list needs. That's a total and isn't added, since a later call names the year's own
// lists again.
pub fn allow_for_lists(edit tx: Tx, rows: Editable<Entries>) {
  lengthen(edit tx, """
    select 3 + count(*) as at_least, 0 as extra
    from (select distinct year, publisher_id from {rows}) lists
    """)
}

// Allows a second for each 100,000 marks of decided years. They're compared together with the lists
// that are already loaded, so their time is added.
pub fn allow_for_marks(edit tx: Tx, count: Int) {
  seconds = count / 100_000
  if seconds > 0 {
    lengthen(edit tx, "select 0 as at_least, {seconds} as extra")
  }
}

data Seconds is Row { at_least: Int, extra: Int }

// The new limit lasts until the transaction ends.
fn lengthen(edit tx: Tx, wanted: sql.Rows<Seconds>) {
  _ = tx.one<Text?>("""
    select set_config(
      'idle_in_transaction_session_timeout',
      greatest(
        extract(epoch from current_setting('idle_in_transaction_session_timeout')::interval)::bigint,
        at_least) + extra || 's',
      true)
    from {wanted}
    """)
}
