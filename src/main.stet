// A service in which members earn moderation privileges from their reputation in a topic tree.
// NOTES.md lists the rules that must always hold, and README.md says what checks each of them.

import cores
import settings
import system
import server/auth
import server/config
import server/http
import server/members
import server/saved_state
import ./access
import ./admin_reset
import ./member_names { EarlierNames }
import ./review_jobs
import ./routes/account_routes
import ./routes/clearance_routes
import ./routes/correction_routes
import ./routes/proposal_routes
import ./routes/question_routes
import ./routes/reputation_routes
import ./routes/review_routes
import ./routes/ring_routes
import ./routes/ruling_routes
import ./routes/topic_routes
import ./routes/vote_routes
import ./state { database }

fn add_routes(edit router: http.Router<Text>) {
  account_routes.add_routes(edit router)
  topic_routes.add_routes(edit router)
  question_routes.add_routes(edit router)
  vote_routes.add_routes(edit router)
  reputation_routes.add_routes(edit router)
  proposal_routes.add_routes(edit router)
  correction_routes.add_routes(edit router)
  review_routes.add_routes(edit router)
  router.background(() => review_jobs.run())
  ruling_routes.add_routes(edit router)
  ring_routes.add_routes(edit router)
  clearance_routes.add_routes(edit router)
  router.health("/healthz", () => true)
}

fn sign_in(request: http.SignInRequest) -> auth.SignIn<Text> {
  members.identify_caller(request, database.members())
}

fn main() {
  system.private_file_modes()
  host = settings.host("HOST") else "127.0.0.1"
  port = settings.port("PORT") else 8080
  http_config = http.Config {
    max_body: 256 << 10,  // The longest text fits, even if every character is escaped.
    staff_role: access.moderator_role,
    logged_params: ["id"],
  }

  // Check the settings first, since opening the data may upgrade it, and that can't be undone.
  http_config.validate(host)
  wanted_reset = admin_reset.from_settings()
  with saved_state.Store = database.open() {
    if wanted_reset is some(reset) {
      reset.carry_out()
    } else {
      members.add_admin_from_env("ADMIN_NAME", "ADMIN_PASSWORD", database, role: access.admin_role)
    }

    with settings.Given = settings.give(EarlierNames(database.members().list().items)) {
      cores.each(config.core_count(port), _ => {
        http.serve(
          host,
          port,
          http_config,
          sign_in,
          http.coded_errors,
          add_routes,
          store: database.upkeep(),
        )
      })
    }
  }
}
