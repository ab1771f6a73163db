// Joins the claims on `compile` to those on `Machine.run`. Nothing calls this but the prover.

import ./src/block as blocks { chart_of }
import ./src/evaluation
import ./src/machine as machines { host_calls }
import ./src/meaning { Call, Host, Outcome }
import ./stackgen { Action, Block, Effort, Machine, StackLimit }

// A proof has to hold whatever a port answers, so this stands for any host. It answers none if the
// host fails.
pub port AnyHost {
  call(action: Action, operands: [i32]) -> i32?
}

pub data HostFailed {}

spec fn answered_calls() -> List<Call> {
  AnyHost.call.calls.flat_map(each => if each.result is some(some(answer)) {
    [Call { action: each.args.action, operands: each.args.operands, answer }]
  } else {
    []
  })
}

// A host that gives the answers that the real one has given.
spec fn same_host() -> Host { Host { answers: host_calls().map(call => call.answer) } }

spec fn as_written(block: Block, inputs: [i32], jump_limit: Int) -> Outcome {
  evaluation.run(chart_of(block), inputs, jump_limit, same_host())
}

// Compiling a block and running its bytes makes the same calls, and leaves the same stack, as
// running the block as it was written. That only fails if the block doesn't fit, the host fails, or
// the block's loops make more passes than the limit on jumps.
pub fn compile_and_run(
  block: Block,
  machine: Machine,
  effort: Effort,
  stack_limit: StackLimit?,
  inputs: [i32],
  jump_limit: Size,
) -> List<i32> {
  require inputs.size == block.input_count
  spec fits = block.reach_needed() <= machine.reach
    and not (stack_limit is some(most) and block.depth_needed() > most)
  claim if succeeds {
    as_written(block, inputs, jump_limit).ending is :finished(stack) and result == stack
  }

  claim if fits and not machines.call_host failed _ {
    host_calls() == as_written(block, inputs, jump_limit).calls
  }

  claim if fails {
    not fits
      or machines.call_host failed _
      or as_written(block, inputs, jump_limit).ending is :out_of_jumps
  }

  // Even a run that's cut short has only made the block's first calls, in order.
  claim host_calls().is_prefix_of(as_written(block, inputs, jump_limit).calls)

  // These are about what the host itself sees. It gets just those calls, and if one fails, the run
  // fails with no further call.
  claim answered_calls() == host_calls()
  claim fails
    == (not fits
      or AnyHost.call returned none
      or as_written(block, inputs, jump_limit).ending is :out_of_jumps)
  claim before AnyHost.call(_, _) { AnyHost.call never returned none }

  code = stackgen.compile(block, machine, effort, stack_limit)
  stack = machine.run(code.bytes, inputs, ask_any_host, jump_limit) catch e {
    prove same_host().gave(host_calls(), 0)
    fail e
  }

  prove same_host().gave(host_calls(), 0)
  stack
}

// So the limit on jumps makes no difference to a block without `if` or `while`.
pub proof fn straight_block_finishes(block: Block, inputs: [i32], jump_limit: Int, host: Host) {
  claim if block.is_straight() {
    evaluation.run(chart_of(block), inputs, jump_limit, host).ending is :finished(_)
  }
}

fn ask_any_host(action: Action, operands: [i32]) -> i32 fails HostFailed {
  AnyHost.call(action, operands) else fail HostFailed {}
}
