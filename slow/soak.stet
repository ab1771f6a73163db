// Runs far more random trials than the gate has time for.
//
//   stet build slow/soak.stet -o tmp/soak
//   tmp/soak                    runs each trial, on as many seeds as tests/trials.stet gives it
//   tmp/soak walk 5000000 1000  runs one trial, on 1,000 seeds from 5,000,000

import ../tests/trials { Trial }

fn main() -> u8 {
  arguments = Env.args()
  if arguments.is_empty() {
    return u8(not Trial.all.all(trial => trial.passes(0, trial.soak_seeds)))
  }

  if arguments is [name, first, count]
      and Trial.from_name(name.utf8_lossy()) is some(trial)
      and first.parse_digits(10) is some(first_seed)
      and count.parse_digits(10) is some(seed_count) {
    return u8(not trial.passes(first_seed, seed_count))
  }

  Log.line("usage: soak [TRIAL FIRST_SEED COUNT]")
  2
}
