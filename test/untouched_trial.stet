// Runs the first seeds of the trial of programs above untouched inputs.

import ../tests/trials { Trial }

fn main() -> u8 { u8(not Trial.untouched.passes(0, 200)) }
