// An account is a company, a puppeteer or a student. Staff add them, and hand out their tokens.
import error
import json { Json }
import server/auth
import server/db { Page, Tx }
import server/http { Created, Staff }
import server/row
import server/verbs { Verbs }
import ./access { Caller, Member, MemberId, Role }
import ./inputs { Name, Paging }

pub fn add_routes(edit router: http.Router<MemberId>) {
  router.read("GET /me", show_caller)
  router.read("GET /accounts", list_members)
  router.change("POST /accounts", add_account)

  // A token is never stored, so a retry can't be sent the same one. It gets a new one.
  router.change("POST /accounts/:id/token", replace_token, key: :ignored)
}

fn show_caller(caller: Caller) -> Member {
  error.found(db.find<Member>(access.members(), caller.id))
}

fn list_members(_: Caller, paging: Paging) -> Page<Member> {
  db.page<Member>(access.members(), "id", paging.page())
}

data NewAccount is Json { name: Name, role: Role = :member }

fn add_account(staff: Staff<MemberId>, edit tx: Tx, new: NewAccount) -> Created<Member> {
  Created(row.required(tx.execute_one<Member>("""
    insert into {access.accounts_for_staff(staff)} (name, role) values ({new.name}, {new.role})
    returning *
    """)))
}

// The account's last token stops working. `must_change` fails with 404 if no row matches.
fn replace_token(staff: Staff<MemberId>, edit tx: Tx, id: MemberId) -> http.Response {
  token = auth.new_token()
  tx.must_change(
    "update {access.accounts_for_staff(staff)} set token_hash = {token.hash} where id = {id}"
  )
  http.json_with_token(201, "token", token)
}
