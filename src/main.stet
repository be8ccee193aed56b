// A server where airport designers edit one model, and learn whose changes hide the runways from
// the control tower. NOTES.md has the rules that must always hold.

import cores
import logging
import settings
import system
import server/auth
import server/config
import server/http
import server/members
import server/saved_state
import ./accounts
import ./edits
import ./state { database, Designer }
import ./team
import ./views

fn add_routes(edit router: http.Router<Text>) {
  accounts.add_routes(edit router)
  team.add_routes(edit router)
  edits.add_routes(edit router)
  views.add_routes(edit router)
  router.health("/healthz", () => true)
}

fn sign_in(request: http.SignInRequest) -> auth.SignIn<Text> {
  members.identify_caller(request, database.members())
}

fn add_lead_from_settings() {
  // Early accounts may be named by an email address, which `by_name` wouldn't find.
  if settings.text("LEAD_NAME") is some(name) and database.members().any_by_name(name) is not none {
    logging.warn(
      "LEAD_PASSWORD changed nothing, since an account already has the name in LEAD_NAME. To replace a lead, start with a new name, and take the old one off the team"
    )
  }

  members.add_admin_from_env_with("LEAD_NAME", "LEAD_PASSWORD", database, (draft, lead) => {
    draft.state.team.insert(lead.id, Designer { name: lead.name, role: :lead })
  })

  if database.state().team.size() == 0 {
    fail settings.invalid("LEAD_NAME", "is needed at the first start, along with LEAD_PASSWORD")
  }
}

fn main() {
  system.private_file_modes()  // so that this machine's other users can't read what it saves
  host = settings.host("HOST") else "127.0.0.1"
  port = settings.port("PORT") else 8080
  http_config = http.Config { max_body: 65_536, logged_params: ["id"] }

  // Check the settings first, since opening the data may upgrade it, and that can't be undone.
  http_config.validate(host)
  with saved_state.Store = database.open() {
    add_lead_from_settings()
    cores.each(config.core_count(port), _ => {
      http.serve(
        host,
        port,
        http_config,
        sign_in,
        http.coded_errors,
        add_routes,
        store: database.upkeep(),
      )
    })
  }
}
