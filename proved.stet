// Joins the claims on `compile` to those on `Machine.run`. Nothing calls this but the prover.

import ./src/evaluation { is_outcome }
import ./src/machine as machines { host_calls }
import ./stackgen { Action, Block, Effort, Machine }

// A proof has to hold whatever a port answers, so this stands for any host. It answers none if the
// host fails.
pub port AnyHost {
  call(action: Action, operands: [i32]) -> i32?
}

pub data HostFailed {}

// Compiling a block and running its bytes makes the same calls, and leaves the same stack, as
// running the block as it was written. That only fails if the block doesn't fit, or the host fails.
pub fn compile_and_run(block: Block, machine: Machine, effort: Effort, inputs: [i32]) -> List<i32> {
  require inputs.size == block.input_count
  claim if succeeds { is_outcome(block, inputs, host_calls(), result) }
  claim if fails {
    block.reach_needed() > machine.reach or machines.call_host failed _
  }

  code = stackgen.compile(block, machine, effort)
  stack = machine.run(code.bytes, inputs, ask_any_host) catch e {
    proof evaluation.every_run_is_covered(block, inputs, host_calls(), code.local_count)
    fail e
  }

  proof evaluation.every_run_is_covered(block, inputs, host_calls(), code.local_count)
  stack
}

fn ask_any_host(action: Action, operands: [i32]) -> i32 fails HostFailed {
  AnyHost.call(action, operands) else fail HostFailed {}
}
