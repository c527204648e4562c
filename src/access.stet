// Who is calling, and which rows they may reach. A statement takes each table from here.

import json { Json }
import keys
import sql { Row }
import server/auth
import server/http { SignedIn, Staff }
import server/tables
import server/verbs

// ## Callers

// In order of rank, since the library knows a role by its number.
pub type Role = captioner | editor | staff
pub Role is Json
pub Role is Row

// An editor, or staff.
pub type Editor = verbs.HasRole<Text, editor_rank>
const editor_rank = 1
expect Int(Role.editor) == editor_rank

// The first migration adds this account, which is staff.
const admin_id: Str = "1"

data TokenOwner is Row { id: Int, role: Role }

// The admin's token is a setting. Every other is stored, as its hash.
pub fn sign_in(request: http.SignInRequest, admin_token: keys.Key) -> auth.SignIn<Text> {
  proof = auth.verify_key("ADMIN_TOKEN", request.bearer(), admin_token) catch e {
    return auth.key_unavailable(e)
  }

  if proof is not none {
    return auth.by_proof_lookup(proof, _ => :found(copy admin_id, Int(Role.staff)))
  }

  auth.by_hash(request.bearer(), hash => {
    owner = Accounts.whole().find_by_token<TokenOwner>("token_hash", hash) else return :unknown
    :found("{owner.id}", Int(owner.role))
  })
}

pub fn account_id(caller: SignedIn<Text>) -> Int {
  caller.id.to_int() else panic("sign_in only gives out numbers")
}

// ## Tables
// The service is for one team, so everyone who is signed in reaches every series.

pub type Accounts {}

Accounts is tables.OfMember {
  name = "account"
  member_column = "id"
}

pub type SeriesTable {}
SeriesTable is tables.Shared { name = "series" }

pub type Speakers {}
Speakers is tables.Shared { name = "speaker" }

pub type Captions {}
Captions is tables.Shared { name = "caption" }

pub type Episodes {}
Episodes is tables.Shared { name = "episode" }

pub type Proposals {}
Proposals is tables.Shared { name = "proposal" }

pub fn accounts_for_staff(staff: Staff<Text>) -> sql.Writable<Accounts, sql.Everyone> {
  Accounts.whole().for_staff(staff)
}

pub fn all_series(_: SignedIn<Text>) -> sql.Writable<SeriesTable, sql.Everyone> {
  SeriesTable.rows()
}

pub fn speakers_of(series_id: Int) -> sql.Writable<Speakers, sql.Everyone> {
  Speakers.rows().restrict_to("series_id = {series_id}")
}

pub fn captions_of(series_id: Int) -> sql.Writable<Captions, sql.Everyone> {
  Captions.rows().restrict_to("series_id = {series_id}")
}

pub fn episodes_of(series_id: Int) -> sql.Writable<Episodes, sql.Everyone> {
  Episodes.rows().restrict_to("series_id = {series_id}")
}

pub fn proposals_of(series_id: Int) -> sql.Writable<Proposals, sql.Everyone> {
  Proposals.rows().restrict_to("series_id = {series_id}")
}

// ## Postgres' own views and functions

// These find and end changes that are overdue. They reach none of our rows.
pub const system_names =
  tables.views_and_functions(["pg_locks", "pg_stat_activity", "pg_terminate_backend"])

pub fn allow_system_names() { tables.any_views_and_functions() }
