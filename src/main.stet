// Plans gang runs: several customers' print jobs side by side on one press sheet. Any number of
// copies of this server can share the database. database.stet has the tables, tokens.stet signs
// callers in, and access.stet says who may do what. NOTES.md lists the rules that must always hold.

import cores
import settings
import system
import server/config
import server/db { Db }
import server/http
import server/tables
import ./access { Role }
import ./accounts
import ./admin_token
import ./candidates
import ./catalog
import ./customers
import ./database
import ./health
import ./jobs
import ./planning
import ./plans
import ./refusals
import ./sheet_changes
import ./sheet_rows
import ./sheets
import ./tokens

// These hold for every route, including any that's added later.

// Whichever caller it takes, a handler gets no table until the token has passed its second check.
claim before tables.Shared.rows() inside http.run_route { access.check_token returned _ }
claim before access.accounts(_) inside http.run_route { access.check_token returned _ }

// Jobs are only put on a sheet by a plan that was accepted in the same transaction, with its run.
claim never uses access.jobs_to_place except [sheet_changes.save_plan, sheet_changes.release_jobs]

claim before sheet_changes.save_plan(_, _, sheet, plan) inside db.change {
  any plans.run_length(judged, placements) returned run_length {
    judged == sheet and placements == plan.placements and run_length == plan.run_length
  }
}

// A correction is only saved by the route that checks it against the job's sheet.
claim never uses access.save_correction except [jobs.correct_job]

// Unless it has added one, no transaction changes a sheet or places a job until it has found a
// sheet unprinted, and has checked that sheet's version.
claim never uses access.sheets_to_add except [sheets.add_sheet]

claim before access.sheets_to_change(_) inside db.change {
  access.sheets_to_add called or any sheet_rows.check_version(sheet, _) returned _ {
    sheet_rows.find_unprinted returned sheet
  }
}

claim before access.jobs_to_place(_) inside db.change {
  access.sheets_to_add called or any sheet_rows.check_version(sheet, _) returned _ {
    sheet_rows.find_unprinted returned sheet
  }
}

// A plan's jobs are only looked up as it's worked out, so a route's own checks come before that.
claim never uses planning.pair_up except [planning.work_out]

// A new plan makes a new version, so nobody can print or replace a plan that they haven't seen.
claim before sheet_changes.save_plan(_, _, sheet, _) inside db.change {
  access.sheets_to_add called or any sheet_changes.start_next_version(_, _, current) returned _ {
    current.id.value == sheet.id
      and sheet_rows.find_unprinted returned current
      and sheet_rows.check_version(current, _) returned _
  }
}

fn add_routes(edit router: http.Router<tokens.Token>) {
  // Nobody gets in without a token.
  claim before http.Router.adds(_, route, _) {
    route.entry is :credential | :staff or route.text == "GET /healthz"
  }

  accounts.add_routes(edit router)
  catalog.add_routes(edit router)
  customers.add_routes(edit router)
  jobs.add_routes(edit router)
  sheets.add_routes(edit router)
  candidates.add_routes(edit router)
  router.health("/healthz", health.is_reachable)
}

// HOSTS lists the names that the server answers to, and DATABASE_URL names the database.
pub fn main() {
  system.private_file_modes()  // so that this machine's other users can't read what it saves
  host = settings.host("HOST") else "127.0.0.1"
  port = settings.port("PORT") else 8080
  root = admin_token.from_settings()

  // The largest body is a plan with a job in each of 1,000 slots.
  http_config = http.Config { max_body: 262_144, staff_role: Int(Role.admin) }

  // Check the settings first, since a migration can't be undone.
  http_config.validate(host)

  // Transactions behave as if they ran one at a time, across all copies of the server. So what a
  // handler has checked is still true when it commits.
  var opened = db.open_from_settings(db.all_serializable())
  opened.migrate<database.Migrations>()
  with Db = opened { tokens.seal_old_tokens(root) }

  // The health check needs the database's address, to open a connection of its own.
  for_health = settings.give(opened.for_background())

  // The cores share what's created above, and the database's connections.
  cores.each(config.core_count(port), _ => {
    with Db = opened, settings.Given = for_health {
      http.serve(
        host,
        port,
        http_config,
        request => tokens.sign_in(request, root),
        refusals.respond,
        add_routes,
      )
    }
  })
}
