// Who is calling, and which rows they may reach. A statement takes each table from one of these
// functions, so a handler can't forget the check.

import keys
import sql
import server/auth
import server/http { Staff }
import server/tables

// ## Callers

// In order of rank, since the library knows a role by its number.
pub type Role = publisher | judge | admin

pub type Admin = Staff<Text>

// The id of whoever has ADMIN_TOKEN.
const first_admin_id: Str = "admin"

pub fn sign_in(request: http.SignInRequest, admin_token: keys.Key) -> auth.SignIn<Text> {
  proof = auth.verify_key("ADMIN_TOKEN", request.bearer(), admin_token) catch e {
    return auth.key_unavailable(e)
  }

  auth.by_proof_lookup(proof, _ => :found(copy first_admin_id, Int(Role.admin)))
}

// ## The register
// Anyone who is signed in may read these, and only an administrator may change them.

pub type Editable<T> = sql.Writable<T, sql.Everyone>

pub type Publishers {}
Publishers is tables.Shared { name = "publisher" }
pub fn edit_publishers(_: Admin) -> Editable<Publishers> { Publishers.rows() }
