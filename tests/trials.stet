// Random trials of the whole generator, for scripts to run in bulk. A seed decides all of a trial,
// so one that fails can be run again by itself.

import random
import tasks
import ./nested_trials
import ./straight_trials
import ./trial_checks { Broken }

// The scripts in test/ run side by side, so the trials are shared out to keep each under a minute.
pub type Script = straight | nested | untouched

// Each trial has the script that runs it, and counts of seeds for that and for slow/soak.stet.
pub table Trial     | script: Script | script_seeds: Size | soak_seeds: Size {
  program           | :straight      | 10_000             | 1_000_000
  walk              | :straight      | 10_000             | 1_000_000
  plan              | :straight      | 10_000             | 1_000_000
  cramped           | :straight      | 10_000             | 1_000_000
  fallback          | :straight      | 10_000             | 1_000_000
  nested            | :nested        | 1500               | 1_000_000
  placement         | :nested        | 1500               | 1_000_000
  cramped_placement | :nested        | 1500               | 1_000_000
  limited           | :nested        | 500                | 50_000
  untouched         | :untouched     | 200                | 50_000
}

// Returns whether all of a script's trials pass.
pub fn Script.passes(self) -> Bool {
  Trial.all.filter(trial => trial.script == self).all(trial => trial.passes(0, trial.script_seeds))
}

// Returns whether the trial passes for all the seeds, and logs the first for which it doesn't.
pub fn Trial.passes(self, first_seed: Size, count: Size) -> Bool {
  // A trial takes milliseconds, so the limit only stops one that would never end.
  limits = tasks.Limits { cpu: :total(30s) }
  for seed in first_seed..first_seed + count {
    tasks.isolated(limits: limits, () => @run(seed)) catch e {
      reason = match e {
        Broken(broken) => broken.reason
        tasks.StopReport(report) => "{report}"
      }

      Log.line("the {@name} trial fails for seed {seed}: {reason}")
      return false
    }
  }

  true
}

fn Trial.run(self, seed: Size) fails Broken {
  var rng = random.new(seed)

  // Values sink out of reach most often on a cramped machine.
  reach = rng.between(1, if rng.chance(0.8) { 4 } else { 16 })
  size = rng.below(if rng.chance(0.9) { 12 } else { 60 })
  match self {
    :program => straight_trials.compile(edit rng, size, reach)
    :walk => straight_trials.walk(edit rng, size, reach)
    :plan => straight_trials.draw_plans(edit rng, size, reach)
    :cramped => straight_trials.draw_cramped_plans(edit rng, size, reach)
    :fallback => straight_trials.fall_back(edit rng, size, reach)
    :nested => nested_trials.compile(edit rng, size, reach)
    :placement => nested_trials.draw_placements(edit rng, size, reach)
    :cramped_placement => nested_trials.draw_cramped_placements(edit rng, size, reach)
    :limited => nested_trials.compile_limited(edit rng, size, reach)
    :untouched => nested_trials.compile_above_others(edit rng, size, reach)
  }
}
