// A lending service for shadow puppet companies. Any number of copies can share the database.
//
// - Each module that `add_routes` names has the routes of one feature.
// - The rules are functions with claims. Those that need no database are in conditions and terms
//   (what a loan may ask), custody and moves (who holds a figure), and deadlines (a chain's days).
// - Other rules are beside the statements that feed them, in dues (what recalls ask of a loan),
//   receipts (whether a return is final), plans (what's spoiled, and what's late), performances
//   (their problems), loans (how they may change) and handovers (when it's too late to send).
// - database has the tables, access says who may reach their rows, and ledger reads the loans.
// - days, inputs, filters and repeats are small helpers that the rest share.

import cores
import keys
import settings
import system
import server/config
import server/db { Db, Tx }
import server/http
import ./access { MemberId, Role }
import ./accounts
import ./clashes
import ./database
import ./handovers
import ./ledger
import ./loans
import ./performances
import ./plans
import ./recalls
import ./sets

// A figure's stage in a loan is only written by promising it, moving it or canceling it.
claim never uses access.writable_loan_figures except [
  loans.lend,
  handovers.save_move,
  handovers.cancel_promises,
]

// On any route, only a loan's lender can say that a figure has set out or is back, and only its
// borrower that they have it or have sent it home.
claim before handovers.save_move(_, caller, move) inside db.change {
  any ledger.find(_, _, id) returned loan {
    id == move.loan_id
      and caller.id
        == if move.stage is :outbound | :returned | :promised {
          loan.lender_id
        } else {
          loan.borrower_id
        }
  }
}

// On any route, figures are only sent out while every one of them can be back in time.
claim before handovers.save_move(_, _, move) inside db.change {
  move.stage != :outbound or any ledger.find(_, _, id) returned loan {
    id == move.loan_id and handovers.can_all_be_back(loan, move.figure_ids, move.since)
  }
}

// On any route, a lender's receipt promises a figure again just if it has a break to resume from.
claim before handovers.save_move(_, _, move) inside db.change {
  move.stage.is_away() or any ledger.find(_, _, id) returned loan {
    id == move.loan_id and handovers.follows_breaks(loan, move)
  }
}

fn add_routes(edit router: http.Router<MemberId>) {
  accounts.add_routes(edit router)
  sets.add_routes(edit router)
  loans.add_routes(edit router)
  handovers.add_routes(edit router)
  performances.add_routes(edit router)
  plans.add_routes(edit router)
  clashes.add_routes(edit router)
  recalls.add_routes(edit router)
  router.health("/healthz", () => true)
}

// HOSTS lists the names that the server answers to, and DATABASE_URL names the database.
fn main() {
  system.private_file_modes()  // so that this machine's other users can't read what it saves
  host = settings.host("HOST") else "127.0.0.1"
  port = settings.port("PORT") else 8080
  admin_token = Keys.get("ADMIN_TOKEN") else fail config.invalid("ADMIN_TOKEN", "it isn't set")
  if not keys.has_min_size(admin_token, 16) {
    fail config.invalid("ADMIN_TOKEN", "it's under 16 bytes, so it could be guessed")
  }

  // The largest body is a full set's names.
  http_config = http.Config { max_body: 1 << 20, staff_role: Int(Role.staff) }

  // Check the settings first, since a migration can't be undone.
  http_config.validate(host)

  // Transactions behave as if they ran one at a time, across all copies of the server. So what a
  // handler has checked is still true when it commits.
  var opened = db.open_from_settings(db.all_serializable())
  opened.migrate<database.Migrations>()

  // Up to four cores serve requests. They share what's created above, and the database's
  // connections. Each has its own copy of anything that's created inside this call.
  cores.each(config.core_count(port), _ => {
    with Db = opened {
      http.serve(
        host,
        port,
        http_config,
        request => access.sign_in(request, admin_token),
        http.json_errors,
        add_routes,
      )
    }
  })
}
