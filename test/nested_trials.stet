// Runs the first seeds of the trials of programs with branches and loops.

import ../tests/trials { Script }

fn main() -> u8 { u8(not Script.nested.passes()) }
