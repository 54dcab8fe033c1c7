// two_worlds tries every pair of a scene's ids and words on each query that has two inputs, but
// only if all those queries together come to at most 6,000 calls. In a larger scene, the lists of
// free volunteers and a roster's preview each fit, but not both. So such a scene is played on a
// server that has no rosters, and again on one that has no lists of volunteers.
import server/scenarios
import server/two_worlds { Worlds }
import ./main as program
import ./routes { TextRoutes }

// Only a function of this name starts afresh in each world, with new rate limits.
fn main() {
  program.serve(left_out: TextRoutes.from_name(Env.get("LEFT_OUT") else ""))
}

fn play_without(left_out: TextRoutes, scene: fn()) {
  settings = program.scene_settings() + ["LEFT_OUT={left_out.name}"]
  scenarios.run(main, settings: settings.map(it => it[..]), scene)
}

// Use this in place of `two_worlds.run`. The scene can call those routes with `post_call`.
pub fn run_in_parts(scene: concurrent fn(edit Worlds)) {
  left_out = each(TextRoutes.all)
  two_worlds.run(steps => play_without(left_out, steps), scene)
}
