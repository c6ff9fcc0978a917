// A sailing federation's handicap list. Clubs send in results, the committee drafts and publishes
// each year's numbers, and anyone can fetch them.
//
// NOTES.md lists the rules that must always hold. `State.rules` in rules.stet holds every change to
// those that are about saved data. Others, such as how far one club can sway an estimate, are only
// tested, and README.md says which.

import cores
import semaphore
import settings
import system
import server/auth
import server/config
import server/http
import server/members
import server/saved_state
import ./access
import ./accounts
import ./boats
import ./clubs
import ./committee
import ./races
import ./exclusions
import ./drafts
import ./previews
import ./breakdowns
import ./lists
import ./publishing
import ./corrections
import ./withdrawals
import ./renumbering { Renumbering }
import ./state { database }

fn add_routes(edit router: http.Router<Text>) {
  accounts.add_routes(edit router)
  boats.add_routes(edit router)
  clubs.add_routes(edit router)
  committee.add_routes(edit router)
  races.add_routes(edit router)
  exclusions.add_routes(edit router)
  drafts.add_routes(edit router)
  previews.add_routes(edit router)
  breakdowns.add_routes(edit router)
  lists.add_routes(edit router)
  publishing.add_routes(edit router)
  corrections.add_routes(edit router)
  withdrawals.add_routes(edit router)
  router.health("/healthz", () => true)
}

fn sign_in(request: http.SignInRequest) -> auth.SignIn<Text> {
  members.identify_caller(request, database.members())
}

// HOSTS lists the names that the server answers to, and DATA is the folder for its data.
pub fn main() {
  system.private_file_modes()  // so that this machine's other users can't read what it saves
  host = settings.host("HOST") else "127.0.0.1"
  port = settings.port("PORT") else 8080
  limit = drafts.YearlyLimit { percent: settings.int("YEARLY_LIMIT_PERCENT", 1, 100) else 2 }
  admin = committee.NamedAdmin { name: settings.text("ADMIN_NAME").map(name => "{name}") }

  http_config = http.Config { max_body: 65_536, staff_role: access.committee_role }

  // Check the settings first, since opening the data may upgrade it, and that can't be undone.
  http_config.validate(host)
  with saved_state.Store = database.open(),
      settings.Given = settings.give(limit),
      settings.Given = settings.give(admin),
      Renumbering = semaphore.Semaphore.new(1) {
    members.add_admin_from_env("ADMIN_NAME", "ADMIN_PASSWORD", database, access.admin_role)

    // Up to four cores serve requests. They share what's provided above, and each has its own
    // copy of anything that's created inside this call.
    cores.each(config.core_count(port), _ => {
      http.serve(
        host,
        port,
        http_config,
        sign_in,
        http.coded_errors,
        add_routes,
        store: database.upkeep(),
      )
    })
  }
}
