// Who is calling, and which rows they may reach. A statement takes each table from one of these
// functions, so a handler can't forget whose the rows are.

import json { Json }
import keys
import sql { Row }
import server/auth
import server/http { Staff }
import server/tables
import server/verbs

// ## Callers

// The library knows a role by its position here, which is its rank.
pub type Role = family | mover | officer
pub Role is Json
pub Role is Row

const officer_rank = 2
expect officer_rank == Int(Role.officer)

// The admin hands out tokens, and has no account. Officers can't do that, since whoever has a
// family's token can sign for its deliveries.
pub const admin_rank = officer_rank + 1

pub type Admin = Staff<Text>
pub type OfficerOrAdmin = verbs.HasRole<Text, officer_rank>

data TokenOwner is Row { id: Int, role: Role }

// The admin's token is a setting. Every other is stored, as its hash.
pub fn sign_in(request: http.SignInRequest, admin_token: keys.Key) -> auth.SignIn<Text> {
  proof = auth.verify_key("ADMIN_TOKEN", request.bearer(), admin_token) catch e {
    return auth.key_unavailable(e)
  }

  if proof is not none {
    return auth.by_proof_lookup(proof, _ => :found("admin", admin_rank))
  }

  auth.by_hash(request.bearer(), hash => {
    owner = Accounts.whole().find_by_token<TokenOwner>("token_hash", hash) else return :unknown
    :found("{owner.id}", Int(owner.role))
  })
}

// ## Accounts

pub type Accounts {}

Accounts is tables.Shared {
  name = "account"
  fixed = ["role"]
}

pub data Account is Json, Row { id: Int, name: Text, role: Role }

pub fn accounts(_: Admin) -> sql.Writable<Accounts, sql.Everyone> { Accounts.rows() }

pub fn directory(_: OfficerOrAdmin) -> sql.Rows<Account> {
  "select id, name, role from {Accounts.rows()}"
}
