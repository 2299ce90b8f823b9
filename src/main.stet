// Starts the server, which embeds the built page. Its settings are HOST, PORT, HOSTS, DATA,
// STET_BEHIND_PROXY, ADMIN_EMAIL, ADMIN_PASSWORD and those in mail_settings.stet.

import calls
import cores
import settings
import system
import server/backend
import server/built_page
import server/compression
import server/config
import server/earlier_pages
import server/http
import server/saved_state
import ../share/stacking { TowerLimits }
import ./cartons
import ./history
import ./kinds
import ./people
import ./records
import ./routes
import ./state { database }
import ./versions

// Whichever mutation records a change to something that was saved, it has first checked what its
// caller was looking at. The match has no `else`, so a new kind of event needs its own answer.
claim before history.record(_, _, carton_id, event, _) {
  match event {
    :carton_recorded(_) | :pattern_added(_) | :kind_added(_) => true
    :carton_corrected(was, now) => any calls.Edit<records.CartonDetails>.over(
      _, saved, _,
    ) returned typed {
      saved == was and typed == now
    }
    :kind_corrected(was, now) => any calls.Edit<records.KindDetails>.over(
      _, saved, _,
    ) returned typed {
      saved == was and typed == now
    }
    :kind_retired(name) | :kind_brought_back(name) => any kinds.kind_as_seen(_, _) returned kind {
      kind.details.name == name
    }
    :limits_set(_, _) => false
    :limits_changed(was, now) => any calls.Edit<TowerLimits?>.over(_, saved, _) returned typed {
      saved == was and typed == now
    }
    :pattern_edited(name) => any calls.Edit<records.PatternDetails>.over(_, _, _) returned typed {
      typed.name == name
    }
    :pattern_approved(name) | :pattern_sent_back(name, _) => {
      any versions.pattern_as_seen(_, _) returned pattern {
        pattern.carton_id == carton_id and pattern.details.name == name
      }
    }
    :pattern_deleted(_) => calls.Seen<versions.Versions>.check_unchanged returned _
    :carton_deleted => any calls.Seen<cartons.ShownCarton>.check_unchanged(_, saved, _) returned _ {
      saved.id == carton_id
    }
  }
}

// What a caller saw comes from the caller, and the server never makes it up.
claim never uses calls.Seen.of
claim never uses calls.Edit.of

fn main() {
  system.private_file_modes()  // so that this machine's other users can't read what it saves
  host = settings.host("HOST") else "127.0.0.1"
  port = settings.port("PORT") else 8080
  routes.config().validate(host)  // so that a bad setting stops it before it upgrades the data
  var page = built_page.load()
  with saved_state.Store = database.open(state.store_options) {
    // After a deploy, a returning visitor then downloads only what has changed in the scripts.
    earlier_pages.remember(edit page, database.upload_folder().path)
    kinds.inherit_old_pallet()
    people.add_first_admin()

    // Up to four cores serve requests. They share what's provided above, and each has its own
    // copy of anything that's created inside this call (stet doc SERVICE.cores).
    cores.each(config.core_count(port), _ => {
      http.serve(
        host,
        port,
        routes.config(),
        routes.identify,
        backend.error_response,
        store: database.upkeep(),
        router => {
          routes.add(edit router)

          router.public_page("GET /*", page)
          router.health("/healthz", () => true)
        },
        order: compression.Gzipped(),
      )
    })
  }
}
