// The Scam Sightings Board. routes/ has the API, state.stet has the data, and access.stet says who
// may do what. NOTES.md lists what must always hold, and README.md says what checks each of those.

import cores
import settings
import system
import server/auth
import server/config
import server/http
import server/members
import server/private_rows
import server/saved_state
import ./access
import ./board
import ./routes/accounts
import ./routes/campaigns
import ./routes/employees
import ./routes/harmless
import ./routes/lookups
import ./routes/refusals
import ./routes/reports
import ./routes/sites
import ./routes/verdicts
import ./routes/warnings
import ./state { database, drop_inherited_legitimate_verdicts }

// A saved message can only be read through this one function, whose claim says for whom.
claim never uses private_rows.read_as except [access.Viewer.read_submission]

// The same goes for its details. Anyone else only gets those that `Board.shared_details` returns.
// `Board.suggestions` gives their domains, and is only for the analysts' route. A lookup can only
// confirm a detail that its caller typed.
claim never uses board.Report.private_details except [access.Viewer.read_details]

// The library's wording of a refusal is never sent as it is.
claim never uses http.coded_errors except [refusals.respond]

fn add_routes(edit router: http.Router<Text>) {
  accounts.add_routes(edit router)
  employees.add_routes(edit router)
  reports.add_routes(edit router)
  lookups.add_routes(edit router)
  campaigns.add_routes(edit router)
  verdicts.add_routes(edit router)
  warnings.add_routes(edit router)
  harmless.add_routes(edit router)
  sites.add_routes(edit router)
  router.health("/healthz", () => true)
}

fn sign_in(request: http.SignInRequest) -> auth.SignIn<Text> {
  members.identify_caller(request, database.members())
}

// HOSTS lists the names that the server answers to, and DATA is the folder for its data.
fn main() {
  system.private_file_modes()  // so that this machine's other users can't read what it saves
  host = settings.host("HOST") else "127.0.0.1"
  port = settings.port("PORT") else 8080

  http_config = http.Config {
    max_body: 1_000_000,    // This fits the longest message, even if JSON escapes all of it.
    logged_params: ["id"],  // The log shows each write's :id, so it mustn't be a secret.
  }

  // Check the settings first, since opening the data may upgrade it, and that can't be undone.
  http_config.validate(host)
  with saved_state.Store = database.open() {
    drop_inherited_legitimate_verdicts()
    employees.add_first_admin()

    // Up to four cores serve requests. They share what's provided above, and each has its own
    // copy of anything that's created inside this call.
    cores.each(config.core_count(port), _ => {
      http.serve(
        host,
        port,
        http_config,
        sign_in,
        refusals.respond,
        add_routes,
        store: database.upkeep(),
      )
    })
  }
}
