// two_worlds tries every pair of a scene's ids and words on each query that has two inputs, but
// only if all those queries together come to at most 6,000 calls. In a larger scene, the lists of
// free volunteers and a roster's preview each fit, but not both. So such a scene is played on a
// server that has no rosters, and again on one that has no lists of volunteers.
import server/backend
import server/built_page
import server/compression
import server/http
import server/saved_state
import server/scenarios { served_routes }
import server/two_worlds { Worlds }
import ./main as program
import ./people
import ./routes
import ./state { database }
import ./volunteers

// The files that have those queries.
type LeftOut = rosters | volunteers

// This serves what main.stet does, apart from that file's routes. Only a function of this name
// starts afresh in each world, with new rate limits.
fn main() {
  left_out = LeftOut.from_name(Env.get("LEFT_OUT") else "") else panic("play_without sets it")
  page = built_page.load()
  with saved_state.Store = database.open(state.store_options) {
    people.add_first_admin()
    http.serve(
      "127.0.0.1",
      scenarios.port,
      routes.config(),
      routes.identify,
      backend.error_response,
      store: database.upkeep(),
      router => {
        routes.add_basics(edit router)
        match left_out {
          :rosters => volunteers.add_routes(edit router)
          :volunteers => routes.add_rosters(edit router)
        }

        router.public_page("GET /*", page)
        router.health("/healthz", () => true)
      },
      order: compression.Gzipped(),
    )
  }
}

fn play_without(left_out: LeftOut, scene: fn()) {
  settings = program.scene_settings() + ["LEFT_OUT={left_out.name}"]
  scenarios.run(main, settings: settings.map(it => it[..]), scene)
}

// Use this in place of `two_worlds.run`. The scene can call those routes with `post_call`.
pub fn run_in_parts(scene: concurrent fn(edit Worlds)) {
  left_out = each(LeftOut.all)
  two_worlds.run(steps => play_without(left_out, steps), scene)
}

test "a partial server has every route of the real one, but for one file's" with scenarios {
  left_out = each(LeftOut.all)
  var real = List<(Text, Text)>(), partial = List<(Text, Text)>()
  program.play(() => { real = served_routes() })
  play_without(left_out, () => { partial = served_routes() })
  rest = real.filter(route => not route.1.starts_with("/_calls/{left_out.name}/"))
  expect rest.size < real.size and partial.sorted() == rest.sorted()
}
