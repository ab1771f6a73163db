// Random trials of the whole generator, for scripts to run in bulk. A seed decides all of a trial,
// so one that fails can be run again by itself.

import random
import tasks
import ./nested_trials
import ./straight_trials
import ./trial_checks { Broken }

pub type Trial =
  | program  // Compiles a program.
  | walk  // Emits each plan on a random walk, including those that the optimizer wouldn't keep.
  | plan  // Emits plans that are drawn whole, however far they are from any first guess.
  | cramped  // Emits such plans with little room on the stack.
  | fallback  // Writes the code that `compile` would fall back on, whether or not it would need to.
  | nested  // Compiles a program with branches and loops.
  | placement  // Writes the code for such a program with its values in any places.
  | cramped_placement  // Does that within a stack limit.
  | limited  // Compiles a program with a stack limit.
  | untouched  // Does that above inputs that it leaves alone.

pub fn Trial.has_limit(self) -> Bool {
  self is :cramped | :cramped_placement | :limited | :untouched
}

// Returns whether the trial passes for all the seeds, and logs the first for which it doesn't.
pub fn Trial.passes(self, first_seed: Size, count: Size) -> Bool {
  // A trial takes milliseconds, so the limit only stops one that would never end.
  limits = tasks.Limits { cpu: :total(30s) }
  for seed in first_seed..first_seed + count {
    tasks.isolated(limits: limits, () => @run(seed)) catch e {
      reason = match e {
        Broken(broken) => broken.reason
        tasks.StopReport(report) => "{report}"
      }

      Log.line("the {@name} trial fails for seed {seed}: {reason}")
      return false
    }
  }

  true
}

fn Trial.run(self, seed: Size) fails Broken {
  var rng = random.new(seed)

  // Values sink out of reach most often on a cramped machine.
  reach = rng.between(1, if rng.chance(0.8) { 4 } else { 16 })
  size = rng.below(if rng.chance(0.9) { 12 } else { 60 })
  match self {
    :program => straight_trials.compile(edit rng, size, reach)
    :walk => straight_trials.walk(edit rng, size, reach)
    :plan => straight_trials.draw_plans(edit rng, size, reach)
    :cramped => straight_trials.draw_cramped_plans(edit rng, size, reach)
    :fallback => straight_trials.fall_back(edit rng, size, reach)
    :nested => nested_trials.compile(edit rng, size, reach)
    :placement => nested_trials.draw_placements(edit rng, size, reach)
    :cramped_placement => nested_trials.draw_cramped_placements(edit rng, size, reach)
    :limited => nested_trials.compile_limited(edit rng, size, reach)
    :untouched => nested_trials.compile_above_others(edit rng, size, reach)
  }
}
