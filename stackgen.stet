// Turns calculations on named temporaries into compact bytecode for a stack machine that can reach
// only its top few entries.

pub module

import ./src/instruction
import ./src/machine
import ./src/operation

pub type Reach = instruction.Reach

pub type Depth = instruction.Depth

pub type OperandCount = instruction.OperandCount

pub type Action = instruction.Action
pub type Damaged = instruction.Damaged
pub type Instruction = instruction.Instruction
pub type Operation = operation.Operation
pub type Machine = machine.Machine
pub type Fault = machine.Fault

// Returns the instructions in some bytecode. Each prints as its name, as in "pick 2".
pub fn disassemble(bytes: [u8]) -> List<Instruction> fails Damaged { instruction.decode(bytes) }
