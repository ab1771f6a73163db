// With no stack limit, a block has to keep its bytes. straight.tests has the digests of blocks
// without `if` or `while`.

import random
import splitmix
import stackgen { Effort, Machine }
import ./nested_draws

fn digest(effort: Effort, program_count: Size, max_size: Size) -> u64 {
  var hash = u64(0)
  for seed in 0..program_count {
    var rng = random.new(seed)
    machine = Machine { reach: rng.between(1, 6) }
    size = rng.below(max_size)
    block = nested_draws.program(edit rng, size, machine.reach).block()
    bytes = stackgen.compile(block, machine, effort).bytes + stackgen.compile_plain(block, machine)
    for byte in bytes { hash = splitmix.mix(hash +% splitmix.increment) ^ u64(byte) }
  }

  hash
}

test "blocks with branches and loops keep their bytes" {
  set_time_limit(120s)
  expect digest(:quick, 200, 40) == 1_614_443_610_624_157_032
  expect digest(:normal, 20, 12) == 15_539_813_073_062_916_545
  expect digest(:thorough, 3, 5) == 7_346_698_911_336_131_518
}
