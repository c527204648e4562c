// Anyone may propose a merge, a split or a disguise. Nothing changes until an editor accepts it.
import error
import json { Json }
import sql { Row }
import server/db { Page, Tx }
import server/http { Created, SignedIn }
import server/owned
import server/row
import server/verbs { Verbs }
import /src/access { Editor }
import /src/core/changes { Change }
import /src/overdue
import /src/store { Saved }
import ./previews { Paging, Preview }
import ./refusals

pub fn add_routes(edit router: http.Router<Text>) {
  // A split may list nearly all of a series' captions.
  router.with(http.Options { cpu: store.series_cpu, max_body: 4 << 20 }, group => {
    group.change("POST /series/:series_id/proposals", propose)
  })

  router.with(http.Options { cpu: store.series_cpu }, group => {
    group.query("GET /series/:series_id/proposals", list_proposals)
    group.query("GET /series/:series_id/proposals/:id/preview", show_preview)
    group.change("POST /series/:series_id/proposals/:id/accept", accept)
    group.change("POST /series/:series_id/proposals/:id/reject", reject)
  })
}

type Status = open | accepted | rejected
Status is Json
Status is Row

data Proposal is Row { id: Int, status: Status, change: json.AsText<Change> }

fn Proposal.open_change(self) -> Change {
  if @status is not :open {
    fail error.conflict("It has already been decided.", code: "decided")
  }

  @change.value
}

data Added is Json, Row { id: Int }

fn propose(caller: SignedIn<Text>, edit tx: Tx, series_id: Int, change: Change) -> Created<Added> {
  // It's tried at once, so that a mistake goes back to the one who made it.
  locked = store.lock(edit tx, caller, series_id)
  _ = refusals.explained(() => change.applied_to(locked.series))

  Created(row.required(tx.execute_one<Added>("""
    insert into {access.proposals_of(series_id)} (series_id, change, proposed_by)
    values ({series_id}, {json.AsText(change)}, {access.account_id(caller)}) returning id
    """)))
}

data Summary is Row {
  id: Int,
  status: Status,
  change: json.AsText<json.Tree>,
  proposed_by: Int,
  decided_by: Int?,
}

Summary is Json { writes_null = true }

data Filter is http.Query { status: Status? = none }

// A split's list of captions can be very long, so it's left out.
fn list_proposals(
  caller: SignedIn<Text>,
  edit tx: Tx,
  series_id: Int,
  filter: Filter,
  paging: owned.Wanted<100>,
) -> Page<Summary> {
  head = store.find(edit tx, caller, series_id)
  var rows: sql.Rows<Summary> = """
    select id, status, change - 'captions' as change, proposed_by, decided_by
    from {access.proposals_of(head.id)}
    """
  if filter.status is some(status) { rows = rows.where("status = {status}") }
  tx.page<Summary>(rows, "id", paging.page())
}

// This is worked out afresh, in the same way as `accept` does it, so the two agree as long as the
// revision is the same.
fn show_preview(
  caller: SignedIn<Text>,
  edit tx: Tx,
  series_id: Int,
  id: Int,
  paging: Paging,
) -> Preview {
  claim before previews.page(_, shown, was, now, first, limit) {
    last store.load(_, shown) returned loaded
      and identical(was, loaded)
      and last Proposal.open_change returned proposed
      and identical(now, proposed.applied_to(was))
      and last previews.start_of_page(shown, paging) returned first
      and limit == paging.limit
  }

  head = store.find(edit tx, caller, series_id)
  change = error.found(tx.find<Proposal>(access.proposals_of(head.id), id)).open_change()
  before = store.load(edit tx, head)

  // A bad or stale cursor is refused after the other rules, but before an unsafe alias.
  outcome = refusals.outcome_of(() => change.applied_to(before))
  start = previews.start_of_page(head, paging)
  previews.page(edit tx, head, before, outcome.series(), start, paging.limit)
}

// The revision of the series that the editor previewed.
data Seen is Json { revision: Int }

fn accept(editor: Editor, edit tx: Tx, series_id: Int, id: Int, seen: Seen) -> Saved {
  // What's saved is the proposal, applied to the revision that the editor previewed.
  claim before store.save(_, _, current, saved) {
    current.head.revision == seen.revision
      and last decide(_, _, series_id, id, :accepted) returned proposed
      and identical(saved, proposed.applied_to(current.series))
  }

  claim if succeeds { store.save returned _ }
  claim store.save_edit never called and store.save_episode never called
  claim store.save_palette never called

  locked = store.lock(edit tx, editor.caller, series_id)
  change = decide(edit tx, editor, series_id, id, :accepted)
  previews.check_revision(locked.head, seen.revision)
  after = refusals.explained(() => change.applied_to(locked.series))
  store.save(edit tx, editor.caller, locked, after)
}

fn reject(editor: Editor, edit tx: Tx, series_id: Int, id: Int) {
  overdue.watch(edit tx)  // An accept would wait for this proposal, with the series locked.
  _ = decide(edit tx, editor, series_id, id, :rejected)
}

// Closes an open proposal, and returns what it proposed.
fn decide(edit tx: Tx, editor: Editor, series_id: Int, id: Int, status: Status) -> Change {
  proposals = access.proposals_of(series_id)
  change = error.found(tx.find_for_update<Proposal>(proposals, id)).open_change()
  tx.must_change("""
    update {proposals} set status = {status}, decided_by = {access.account_id(editor.caller)}
    where id = {id}
    """)
  change
}
