// Joins the claims on `compile` to those on `Machine.run`. Nothing calls this but the prover.

import ./src/evaluation { are_first_calls, is_outcome }
import ./src/machine as machines { host_calls }
import ./src/meaning { Call }
import ./stackgen { Action, Block, Effort, Machine }

// A proof has to hold whatever a port answers, so this stands for any host. It answers none if the
// host fails.
pub port AnyHost {
  call(action: Action, operands: [i32]) -> i32?
}

pub data HostFailed {}

spec fn answered_calls() -> List<Call> {
  AnyHost.call.calls.flat_map(each => if each.result is some(some(answer)) {
    [Call { action: each.args.action, operands: each.args.operands, answer }]
  } else {
    []
  })
}

// Compiling a block and running its bytes makes the same calls, and leaves the same stack, as
// running the block as it was written. That only fails if the block doesn't fit, or the host fails.
pub fn compile_and_run(block: Block, machine: Machine, effort: Effort, inputs: [i32]) -> List<i32> {
  require inputs.size == block.input_count
  claim if succeeds { is_outcome(block, inputs, host_calls(), result) }
  claim if fails {
    block.reach_needed() > machine.reach or machines.call_host failed _
  }

  // Even a run that's cut short has only made the block's first calls, in order.
  claim are_first_calls(block, inputs, host_calls())

  // These are about what the host itself sees. It gets just those calls, and if one fails, the run
  // fails with no further call.
  claim answered_calls() == host_calls()
  claim fails == (block.reach_needed() > machine.reach or AnyHost.call returned none)
  claim before AnyHost.call(_, _) { AnyHost.call never returned none }

  code = stackgen.compile(block, machine, effort)
  stack = machine.run(code.bytes, inputs, ask_any_host) catch e {
    proof evaluation.every_run_is_covered(block, inputs, host_calls(), code.local_count)
    fail e
  }

  proof evaluation.every_run_is_covered(block, inputs, host_calls(), code.local_count)
  stack
}

fn ask_any_host(action: Action, operands: [i32]) -> i32 fails HostFailed {
  AnyHost.call(action, operands) else fail HostFailed {}
}
