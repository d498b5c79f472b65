// An HTTP service that keeps a studio's raw recordings untouched, and serves any track as one
// continuous file. NOTES.md lists the rules that must always hold.

import cores
import io
import settings
import system
import server/auth
import server/config
import server/http
import server/members
import server/saved_state
import ./access { Role }
import ./accounts
import ./clear_out
import ./deliveries
import ./held_space
import ./recordings
import ./riddims
import ./sample_files/receiver
import ./sample_files/recovery
import ./sample_files/removal
import ./songs
import ./state { database }
import ./takes
import ./tracks

// Apart from the store, only these functions change a file, and each claims what it may do.
claim never uses files except [
  files.read,
  saved_state.Store,
  saved_state.Database.open,
  saved_state.Database.attend,
  io.make_folders,
  held_space.give_up,
  held_space.hold,
  receiver.receive,
  receiver.save_checksums,
  recovery.remove_unfinished_checksums,
  recovery.remove_part,
  recovery.forget_upload,
  removal.unlink,
  removal.forget,
]

// Only `unlink` removes a file that arrived in full, and only if it has the mark that these ask
// for.
claim never uses removal.unlink except [
  removal.remove_abandoned,
  removal.remove_deleted,
  removal.remove_all_deleted,
]

// Each of these routes claims when it may call its function.
claim never uses removal.remove_abandoned except [recordings.upload]
claim never uses removal.remove_deleted except [recordings.delete]

// These don't look at a file's mark, so only a start may use them.
claim never uses recovery.remove_part except [recovery.recover]
claim never uses recovery.forget_upload except [recovery.recover]

fn add_routes(edit router: http.Router<Text>) {
  accounts.add_routes(edit router)
  riddims.add_routes(edit router)
  recordings.add_routes(edit router)
  songs.add_routes(edit router)
  takes.add_routes(edit router)
  tracks.add_routes(edit router)
  deliveries.add_routes(edit router)
  clear_out.add_routes(edit router)
  router.background(() => held_space.keep_topped_up())
  router.health("/healthz", () => true)
}

fn sign_in(request: http.SignInRequest) -> auth.SignIn<Text> {
  members.identify_caller(request, database.members())
}

fn main() {
  system.private_file_modes()  // so that this machine's other users can't read what it saves
  host = settings.host("HOST") else "127.0.0.1"
  port = settings.port("PORT") else 8080
  http_config = http.Config { max_body: 65_536, logged_params: ["id"] }
  timeline_limit = recordings.TimelineLimit.from_env()

  // Check the settings first, since opening the data may upgrade it, and that can't be undone.
  http_config.validate(host)
  held_space.give_up()
  with saved_state.Store = database.open(), settings.Given = settings.give(timeline_limit) {
    members.add_admin_from_env("MANAGER_NAME", "MANAGER_PASSWORD", database, Role.manager.level)
    recovery.recover()
    held_space.take_back()
    cores.each(config.core_count(port), _ => {
      http.serve(
        host,
        port,
        http_config,
        sign_in,
        http.coded_errors,
        add_routes,
        store: database.upkeep(),
      )
    })
  }
}
