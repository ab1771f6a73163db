// Pins the bytes of drawn blocks with no stack limit, so that no change alters them unnoticed.

import random { Rng }
import splitmix
import stackgen { Block, Effort, Machine, Reach }
import ./model
import ./nested_draws

type Family = straight | nested

fn Family.draw(self, edit rng: Rng, seed: Size, size: Size, reach: Reach) -> Block {
  if self is :nested { return nested_draws.program(edit rng, size, reach).block() }
  model.block_of(match seed % 3 {
    0 => model.shuffling_program(edit rng, reach)
    1 => model.random_program(edit rng, size, reach)
    else => model.crowded_program(edit rng, size, reach)
  })
}

fn digest(family: Family, effort: Effort, program_count: Size, max_size: Size) -> u64 {
  var hash = u64(0)
  for seed in 0..program_count {
    var rng = random.new(seed)
    machine = Machine { reach: rng.between(1, 6) }
    size = rng.below(max_size)
    block = family.draw(edit rng, seed, size, machine.reach)
    bytes = stackgen.compile(block, machine, effort).bytes + stackgen.compile_plain(block, machine)
    for byte in bytes { hash = splitmix.mix(hash +% splitmix.increment) ^ u64(byte) }
  }

  hash
}

test "straight-line blocks give the bytes that they always have" {
  set_time_limit(120s)
  expect digest(:straight, :quick, 300, 60) == 10_098_477_218_430_462_222
  expect digest(:straight, :normal, 30, 15) == 8_037_212_816_978_570_766
  expect digest(:straight, :thorough, 3, 6) == 16_985_887_355_739_549_033
}

test "blocks with branches and loops keep their bytes" {
  set_time_limit(120s)
  expect digest(:nested, :quick, 200, 40) == 1_614_443_610_624_157_032
  expect digest(:nested, :normal, 20, 12) == 15_539_813_073_062_916_545
  expect digest(:nested, :thorough, 3, 5) == 7_346_698_911_336_131_518
}
