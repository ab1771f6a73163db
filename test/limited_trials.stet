// Runs the first seeds of each random trial that has a stack limit.

import ../tests/trials { Trial }

fn main() -> u8 {
  u8(
    not Trial.all
      .filter(trial => trial.has_limit())
      .all(trial => trial.passes(0, seed_count(trial)))
  )
}

table seed_count(trial: Trial) -> Size {
  :cramped               => 10_000
  :limited or :untouched => 500
  else                   => 1500
}
