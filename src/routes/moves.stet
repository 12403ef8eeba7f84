// A move is one set of orders: a family, its weight allowance and its claim period.
import error
import json { Json }
import server/db { Page, Tx }
import server/http { Created }
import server/row
import server/verbs { Verbs }
import /src/access { FamilyOrOfficer, Officer }
import /src/core/item { ClaimDays, Pounds }
import /src/records { Move }
import /src/wire { Paging }

pub fn add_routes(edit router: http.Router<Text>) {
  router.read("GET /moves", list_moves)
  router.change("POST /moves", open_move)
  router.change("PATCH /moves/:id", amend_move)
}

fn list_moves(caller: FamilyOrOfficer, paging: Paging) -> Page<Move> {
  db.page<Move>(access.moves(caller.user), "id", paging.page())
}

data NewMove is Json { family_id: Int, allowance_lb: Pounds, claim_days: ClaimDays = 180 }

fn open_move(officer: Officer, edit tx: Tx, new: NewMove) -> Created<Move> {
  access.check_role(edit tx, officer, new.family_id, :family)
  Created(row.required(tx.execute_one<Move>("""
    insert into {access.moves(officer.user)} (family_id, allowance_lb, claim_days)
    values ({new.family_id}, {new.allowance_lb}, {new.claim_days}) returning *
    """)))
}

data Terms is Json { allowance_lb: Pounds, claim_days: ClaimDays }

fn amend_move(officer: Officer, edit tx: Tx, id: Int, patch: http.Patch<Terms>) -> Move {
  moves = access.moves(officer.user)
  before = error.found(tx.find<Move>(moves, id))
  terms =
    patch.applied_to(Terms { allowance_lb: before.allowance_lb, claim_days: before.claim_days })
  after = Move { ..before, allowance_lb: terms.allowance_lb, claim_days: terms.claim_days }
  tx.save(moves, before, after)
  after
}
