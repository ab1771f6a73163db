// Runs the first seeds of each random trial. slow/soak.stet runs more.

import ../tests/trials { Trial }

fn main() -> u8 {
  u8(
    not Trial.all.all(
      trial => trial.passes(
        0,
        if trial is :nested | :placement | :cramped_placement { 1500 } else { 10_000 },
      )
    )
  )
}
