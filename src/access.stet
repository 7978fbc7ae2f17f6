// Who is calling, and which rows they may reach. A statement can't name a table, and has to take it
// from one of these functions.

import json { Json }
import keys
import sql { Row }
import server/auth
import server/http { SignedIn, Staff }
import server/row_ids { Id }
import server/tables

// ## Callers

pub type MemberId = Id<Accounts>
pub type Caller = SignedIn<MemberId>

// In order of rank, since the library knows a role by its number.
pub type Role = member | staff
pub Role is Json
pub Role is Row

// The first migration adds this account, which is staff.
const admin_id = MemberId(1)

data TokenOwner is Row { id: MemberId, role: Role }

// The admin's token is a setting. Every other is stored, as its hash.
pub fn sign_in(request: http.SignInRequest, admin_token: keys.Key) -> auth.SignIn<MemberId> {
  proof = auth.verify_key("ADMIN_TOKEN", request.bearer(), admin_token) catch e {
    return auth.key_unavailable(e)
  }

  if proof is not none {
    return auth.by_proof_lookup_with_id(proof, _ => :found(admin_id, Int(Role.staff)), id_text)
  }

  auth.by_hash_with_id(request.bearer(), hash => {
    owner = Accounts.whole().find_by_token<TokenOwner>("token_hash", hash) else return :unknown
    :found(owner.id, Int(owner.role))
  }, id_text)
}

fn id_text(id: MemberId) -> Text { "{id.value}" }

// ## Accounts

pub type Accounts {}

// What any member may know of another, so that they can lend to them.
pub data Member is Json, Row { id: MemberId, name: Text }

Accounts is tables.Unowned {
  name = "account"
  Public = Member
}

pub Accounts is row_ids.Table {
  Key = Int
  fn column() -> row_ids.Column { Accounts.whole().ids_in("id") }
}

pub fn members() -> sql.Rows<Member> { Accounts.readable() }

pub fn accounts_for_staff(staff: Staff<MemberId>) -> sql.Writable<Accounts, sql.Everyone> {
  Accounts.whole().for_staff(staff)
}

// ## Sets and figures

pub type SetId = Id<Sets>
pub type Sets {}

Sets is tables.Shared {
  name = "puppet_set"
  fixed = ["owner_id"]
}

pub Sets is row_ids.Table {
  Key = Int
  fn column() -> row_ids.Column { Sets.whole().ids_in("id") }
}

pub fn own_sets(caller: Caller) -> sql.Writable<Sets, sql.Everyone> {
  Sets.rows().restrict_to("owner_id = {caller.id}")
}

pub type FigureId = Id<Figures>
pub type Figures {}

Figures is tables.Shared {
  name = "figure"
  fixed = ["set_id", "owner_id"]
}

pub Figures is row_ids.Table {
  Key = Int
  fn column() -> row_ids.Column { Figures.whole().ids_in("id") }
}

pub fn own_figures(caller: Caller) -> sql.Writable<Figures, sql.Everyone> {
  Figures.rows().restrict_to("owner_id = {caller.id}")
}

// The caller's own figures, and those that were ever promised to them.
pub fn figures(caller: Caller) -> sql.Rows<Figures> {
  Figures.rows().read_only().where("""
    owner_id = {caller.id} or exists (
      select 1 from {loan_figures(caller)} lent where lent.figure_id = figure.id)
    """)
}

// ## Loans

pub type LoanId = Id<Loans>
pub type Loans {}

Loans is tables.Shared {
  name = "loan"
  fixed = ["set_id", "parent_id", "lender_ids", "lender_id", "borrower_id"]
}

pub Loans is row_ids.Table {
  Key = Int
  fn column() -> row_ids.Column { Loans.whole().ids_in("id") }
}

// A loan is seen by its borrower, and by every lender between them and the owner.
pub fn loans(caller: Caller) -> sql.Writable<Loans, sql.Everyone> {
  Loans.rows().where("borrower_id = {caller.id} or lender_ids @> array[{caller.id}]")
}

// The caller's loans to others, and all that come from those.
pub fn loans_below(caller: Caller) -> sql.Rows<Loans> {
  Loans.rows().where("lender_ids @> array[{caller.id}]").read_only()
}

pub fn loans_made(caller: Caller) -> sql.Writable<Loans, sql.Everyone> {
  Loans.rows().restrict_to("lender_id = {caller.id}")
}

pub type LoanFigures {}

LoanFigures is tables.Shared {
  name = "loan_figure"
  fixed = ["loan_id", "figure_id", "lender_id"]
}

pub fn loan_figures(caller: Caller) -> sql.Rows<LoanFigures> {
  seen_loan_figures(caller).read_only()
}

// main.stet says which functions may call this.
pub fn writable_loan_figures(caller: Caller) -> sql.Writable<LoanFigures, sql.Everyone> {
  seen_loan_figures(caller)
}

fn seen_loan_figures(caller: Caller) -> sql.Writable<LoanFigures, sql.Everyone> {
  LoanFigures.rows().restrict_to("loan_id in (select seen.id from {loans(caller)} seen)")
}

// A chain runs through loans that its later borrowers can't see. package.stet says who may call
// these two.
pub fn all_loans() -> sql.Rows<Loans> { Loans.rows().read_only() }
pub fn all_loan_figures() -> sql.Rows<LoanFigures> { LoanFigures.rows().read_only() }

pub type HandoverId = Id<Handovers>
pub type Handovers {}
Handovers is tables.Shared { name = "handover" }

pub Handovers is row_ids.Table {
  Key = Int
  fn column() -> row_ids.Column { Handovers.whole().ids_in("id") }
}

pub fn handovers(caller: Caller) -> sql.Writable<Handovers, sql.Everyone> {
  Handovers.rows().restrict_to("loan_id in (select seen.id from {loans(caller)} seen)")
}

// ## Performances

pub type PerformanceId = Id<Performances>
pub type Performances {}

Performances is tables.Shared {
  name = "performance"
  fixed = ["member_id"]
}

pub Performances is row_ids.Table {
  Key = Int
  fn column() -> row_ids.Column { Performances.whole().ids_in("id") }
}

pub fn own_performances(caller: Caller) -> sql.Writable<Performances, sql.Everyone> {
  Performances.rows().restrict_to("member_id = {caller.id}")
}

pub type PerformanceFigures {}
PerformanceFigures is tables.Shared { name = "performance_figure" }

pub fn own_performance_figures(caller: Caller) -> sql.Writable<PerformanceFigures, sql.Everyone> {
  PerformanceFigures.rows()
    .restrict_to("performance_id in (select own.id from {own_performances(caller)} own)")
}

// Plans and clashes read the borrowers' calendars, and a deadline reads the lenders'. package.stet
// says who may call these two.
pub fn all_performances() -> sql.Rows<Performances> { Performances.rows().read_only() }

pub fn all_performance_figures() -> sql.Rows<PerformanceFigures> {
  PerformanceFigures.rows().read_only()
}
