// Turns calculations on named temporaries into compact bytecode for a stack machine that can reach
// only its top few entries.

pub module

import ./src/operation

pub type Operation = operation.Operation
