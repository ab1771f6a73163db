// Runs the first seeds of the trials of straight-line programs.

import ../tests/trials { Script }

fn main() -> u8 { u8(not Script.straight.passes()) }
