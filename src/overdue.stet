// Frees the locks of a copy of the server that has frozen in the middle of a change.
//
// Postgres' own timeout only ends a transaction that's idle. One that's stuck sending rows to a
// frozen copy, or waiting for the rest of its statements, would last until the copy woke up. So
// every copy watches for those, and ends them.
import tasks
import server/db { Tx }

// A copy that's running gives up on a request after this long, but lets a commit finish.
pub const time_limit = 30s
const time_to_commit = 3s

const check_every = 5s

// The key of an advisory lock that every change shares, so it never makes one wait. It tells their
// transactions from migrations, backups and people's own, which may rightly take longer.
const change_key = 0x6361_7074

// Call this before waiting for a lock. The transaction is then ended if it's ever overdue.
pub fn watch(edit tx: Tx) {
  tx.execute("select pg_advisory_xact_lock_shared({change_key})")
}

pub fn keep_ending() {
  while tasks.sleep(check_every) is :woke {
    ended = tasks.limit_waits(5s, () => end_older_than(time_limit + time_to_commit)) catch e {
      Log.line("couldn't look for overdue changes: {e}")
      continue
    }

    if ended > 0 {
      Log.line("ended {ended} overdue changes, so a copy may have frozen")
    }
  }
}

// Postgres rolls each one back, unless it has committed. Returns how many there were.
pub fn end_older_than(limit: Duration) -> Int {
  // The time is this statement's own start, since a test's `now()` isn't by `xact_start`'s clock.
  db.execute("""
    select pg_terminate_backend(pid) from pg_locks join pg_stat_activity using (pid)
    where locktype = 'advisory' and (classid, objid, objsubid) = (0, {change_key}::bigint, 1)
      and datname = current_database() and pg_has_role(usesysid, 'usage')
      and xact_start + {limit}
        < (select query_start from pg_stat_activity where pid = pg_backend_pid())
    """)
}
