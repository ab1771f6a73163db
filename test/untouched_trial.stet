// Runs the first seeds of the trial of programs above untouched inputs.

import ../tests/trials { Script }

fn main() -> u8 { u8(not Script.untouched.passes()) }
