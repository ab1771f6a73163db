// A block without `if` or `while` has to keep its bytes. The digests were taken before there were
// any jumps.

import random
import splitmix
import stackgen { Effort, Machine }
import ./model

fn digest(effort: Effort, program_count: Size, max_size: Size) -> u64 {
  var hash = u64(0)
  for seed in 0..program_count {
    var rng = random.new(seed)
    machine = Machine { reach: rng.between(1, 6) }
    size = rng.below(max_size)
    block = model.block_of(match seed % 3 {
      0 => model.shuffling_program(edit rng, machine.reach)
      1 => model.random_program(edit rng, size, machine.reach)
      else => model.crowded_program(edit rng, size, machine.reach)
    })

    bytes = stackgen.compile(block, machine, effort).bytes + stackgen.compile_plain(block, machine)
    for byte in bytes { hash = splitmix.mix(hash +% splitmix.increment) ^ u64(byte) }
  }

  hash
}

test "straight-line blocks give the bytes that they always have" {
  set_time_limit(120s)
  expect digest(:quick, 300, 60) == 10_098_477_218_430_462_222
  expect digest(:normal, 30, 15) == 8_037_212_816_978_570_766
  expect digest(:thorough, 3, 6) == 16_985_887_355_739_549_033
}
