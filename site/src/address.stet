// Which night is being played. The address says.
import router
import ./rules/night { Seed, last_seed, seed_from }
import ./save

live linked_seed = seed_from(router.query("night") else "")
pub live seed = @linked_seed else save.kept.latest

// The address always names the night, so that it can be shared, and so that playing a different
// night in another tab doesn't change this one.
task name_the_night {
  run while @linked_seed is none

  router.replace("?night={@seed}")
}

pub fn visit(chosen: Seed) { router.push("?night={chosen}") }

pub fn visit_another() { visit((@seed + Random.below(last_seed - 1)) % last_seed + 1) }
