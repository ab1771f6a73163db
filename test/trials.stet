// Runs the first seeds of each random trial that has no stack limit. slow/soak.stet runs more.

import ../tests/trials { Trial }

fn main() -> u8 {
  for trial in Trial.all.filter(trial => not trial.has_limit()) {
    if not trial.passes(0, if trial is :nested | :placement { 1500 } else { 10_000 }) { return 1 }
  }

  0
}
