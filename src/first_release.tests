// A scene that starts on data as the first release saved it. Today's server can't write such rows.
import time
import server/members { PasswordHash }
import server/rules
import server/saved_state { Tx }
import server/scenarios { TestClient, main_host, start }
import server/store
import ../share/stages { Stage }
import ./account { signed_in }
import ./main as program
import ./rows { Count, Counter, InCount, Name, Placement, Whereabouts, Zone }
import ./state

data FirstCheckIn { whereabouts: Whereabouts, sent_at: Moment }

data FirstState {
  names: store.Table<Text, Name> = store.Table(),
  counts: store.Table<Text, Count> = store.Table(),
  zones: store.Table<InCount, Zone> = store.Table(),
  counters: store.Table<InCount, Counter> = store.Table(),
  placements: store.Table<InCount, Placement> = store.Table(),
  check_ins: store.Table<InCount, FirstCheckIn> = store.Table(),
}

FirstState is store.Tables

FirstState is saved_state.Stored {
  keeps_members = true
  keeps_jobs = true

  fn rules(_before: FirstState, _after: FirstState, edit _tx: Tx) {}
}

const database = saved_state.Database<FirstState>.new()

pub const winter = "winter"

// Returns their key in the count.
fn FirstState.add_person(edit self, edit tx: Tx, name: Name, password: PasswordHash) -> InCount {
  email = "{name}@example.com"
  id = members.add_account(edit tx, email, password, database).id
  members.confirm_address(edit tx, id, email, members.allowed_by_app(), database)
  @names.insert(id, name)
  (winter, id)
}

// Ann and Ed count North Park, though Ed hasn't accepted his invitation. Cy is a decoy at "Steps".
// That zone has a twin, where Bo is the counter and Di the decoy. If the night has started,
// Cy checked in an hour ago, and Di is home.
fn FirstState.add_count(edit self, edit tx: Tx, stage: Stage, password: PasswordHash) {
  @counts.insert(winter, Count { name: "Winter", night: time.date(tx.now), briefing: "", stage })
  @zones.insert((winter, "park"), Zone { name: "North Park", route: "" })
  ann = @add_person(edit tx, "ann", password)
  ed = @add_person(edit tx, "ed", members.no_password())
  for key in [ann, ed] { @counters.insert(key, Counter { zone_id: "park" }) }
  cy = @add_person(edit tx, "cy", password)
  @placements.insert(cy, Placement { zone_id: "park", spot: "Steps" })

  @zones.insert((winter, "twin"), Zone { name: "North  Park", route: "" })
  (bo, di) = (@add_person(edit tx, "bo", password), @add_person(edit tx, "di", password))
  @counters.insert(bo, Counter { zone_id: "twin" })
  @placements.insert(di, Placement { zone_id: "twin", spot: "Pier" })

  if stage is :planning { return }
  @check_ins.insert(cy, FirstCheckIn { whereabouts: :at_spot, sent_at: tx.now - 1h })
  @check_ins.insert(di, FirstCheckIn { whereabouts: :home, sent_at: tx.now })
}

// Starts today's server on that count, and gives the scene its admin.
pub fn play_upgraded(stage: Stage, scene: fn(TestClient)) {
  settings = program.scene_settings()
  scenarios.run(program.main, autostart: false, settings: settings.map(it => it[..]), () => {
    main_host().run_function(() => {
      with saved_state.Store = database.open_in("data", state.store_options) {
        password = members.hash_password("a-password", database)
        database.change(rules.no_caller(), (db, tx) => db.add_count(edit tx, stage, password))
        database.close()
      }
    })

    start([])
    scene(signed_in("admin"))
  })
}
