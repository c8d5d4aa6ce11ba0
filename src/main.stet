// A service that reviews a dilution refrigerator's cooldown recipes, and keeps the safe ones for
// the operators. NOTES.md lists the rules that must always hold.

import cores
import settings
import system
import server/attachments
import server/auth
import server/config
import server/http
import server/saved_state
import ./archive
import ./handover { Handover }
import ./harms  // No code calls it, but this makes its claims part of the program.
import ./routes
import ./state { database }

// Only `archive.save` stores a pair of files, and it takes only an upload that was accepted.
claim never uses attachments.create_many except [archive.save]

// Nothing else changes the store, so nothing can make up a review from files that are already
// there. `attend` is the library's upkeep.
claim never uses saved_state.Store except [
  archive.save,
  saved_state.Database.read,
  saved_state.Database.state,
  saved_state.Database.upload_folder,
  saved_state.Database.open,
  saved_state.Database.attend,
]

// Nothing else writes or removes a file, so a review's files can't be changed behind its back.
claim never uses files except [
  files.read,
  archive.save,
  saved_state.Database.open,
  saved_state.Database.attend,
  system.private_file_modes,
]

fn add_routes(edit router: http.Router<()>) {
  routes.add_routes(edit router)
  router.health("/healthz", () => true)
}

fn main() {
  claim before serve(quota) { quota == archive.quota }

  serve(archive.quota)
}

// HOSTS lists the names that the server answers to, and DATA is the folder for its data. The quota
// is a parameter so that a test can fill a small one.
fn serve(quota: attachments.Options) {
  system.private_file_modes()  // so that this machine's other users can't read what it saves
  host = settings.host("HOST") else "127.0.0.1"
  port = settings.port("PORT") else 8080
  http_config = http.Config { max_body: 65_536 }

  // Check the settings first, since opening the data may upgrade it, and that can't be undone.
  http_config.validate(host)
  with saved_state.Store = database.open(saved_state.Options { files: quota }),
      Handover = handover.Desk.new() {
    cores.each(config.core_count(port), _ => {
      http.serve(
        host,
        port,
        http_config,
        auth.no_sign_in,
        http.coded_errors,
        add_routes,
        store: database.upkeep(),
      )
    })
  }
}
