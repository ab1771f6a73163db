// Runs the first seeds of each random trial that has a stack limit, apart from the one that
// untouched_trial.stet runs.

import ../tests/trials { Trial }

fn main() -> u8 {
  u8(
    not Trial.all
      .filter(trial => trial.has_limit() and trial != :untouched)
      .all(trial => trial.passes(0, seed_count(trial)))
  )
}

table seed_count(trial: Trial) -> Size {
  :cramped => 10_000
  :limited => 500
  else     => 1500
}
