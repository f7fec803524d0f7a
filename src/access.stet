// Who is calling, and which rows they may reach. A statement takes each table from one of these
// functions, and those that allow a write ask for the caller who may make it, except at startup.

import json { Json }
import keys
import sql { Row }
import server/auth
import server/http { SignedIn, Staff }
import server/row_ids { Id }
import server/tables
import server/verbs

// ## Callers
// In order of rank, since the library knows a role by its number.
pub type Role = producer | librarian | admin
pub Role is Json
pub Role is Row

// A librarian or an admin. The admins are the library's `Staff`.
pub type Librarian = verbs.HasRole<Text, 1>

// The first migration adds this account, which is an admin.
const admin_id: Str = "1"

data TokenOwner is Row { id: Int, role: Role }

// The admin's token is a setting. Every other is stored, as its hash.
pub fn sign_in(request: http.SignInRequest, admin_token: keys.Key) -> auth.SignIn<Text> {
  proof = auth.verify_key("ADMIN_TOKEN", request.bearer(), admin_token) catch e {
    return auth.key_unavailable(e)
  }

  if proof is not none {
    return auth.by_proof_lookup(proof, _ => :found(copy admin_id, Int(Role.admin)))
  }

  auth.by_hash(request.bearer(), hash => {
    owner = Accounts.whole().find_by_token<TokenOwner>("token_hash", hash) else return :unknown
    :found("{owner.id}", Int(owner.role))
  })
}

// ## Tables
pub type Accounts {}

Accounts is tables.OfMember {
  name = "account"
  member_column = "id"
}

// The station's own tables. Everyone who is signed in may read them.

pub type Songs {}
Songs is tables.Shared { name = "song" }

// This allows an `Id<Songs>`, which a change needs in order to reply with a row's text.
pub Songs is row_ids.Table {
  Key = Int
  fn column() -> row_ids.Column { Songs.whole().ids_in("id") }
}

pub type Edits {}
Edits is tables.Shared { name = "edit" }

pub Edits is row_ids.Table {
  Key = Int
  fn column() -> row_ids.Column { Edits.whole().ids_in("id") }
}

pub type Plays {}
Plays is tables.Shared { name = "play" }

pub type Bookings {}
Bookings is tables.Shared { name = "booking" }

pub type Policies {}
Policies is tables.Shared { name = "policy" }

pub fn accounts_for_staff(staff: Staff<Text>) -> sql.Writable<Accounts, sql.Everyone> {
  Accounts.whole().for_staff(staff)
}

pub fn songs() -> sql.Rows<Songs> { Songs.rows().read_only() }
pub fn songs_to_change(_: Librarian) -> sql.Writable<Songs, sql.Everyone> { Songs.rows() }
pub fn songs_at_startup() -> sql.Writable<Songs, sql.Everyone> { Songs.rows() }

pub fn edits() -> sql.Rows<Edits> { Edits.rows().read_only() }
pub fn edits_to_change(_: Librarian) -> sql.Writable<Edits, sql.Everyone> { Edits.rows() }

pub fn plays() -> sql.Rows<Plays> { Plays.rows().read_only() }
pub fn plays_to_change(_: SignedIn<Text>) -> sql.Writable<Plays, sql.Everyone> { Plays.rows() }

pub fn bookings() -> sql.Rows<Bookings> { Bookings.rows().read_only() }

pub fn bookings_to_change(_: SignedIn<Text>) -> sql.Writable<Bookings, sql.Everyone> {
  Bookings.rows()
}

pub fn policy() -> sql.Rows<Policies> { Policies.rows().read_only() }
pub fn policy_to_change(_: Staff<Text>) -> sql.Writable<Policies, sql.Everyone> { Policies.rows() }
