# Notes

## Open questions about the spec
None.

## Rules that must always hold
1. On every path, no instruction reaches deeper than my machine allows, or below my block's inputs.
2. If my block ends, it leaves exactly the stack that I promised: the right values, in order, and nothing else.
3. On every path, just the actions that I wrote happen, with the operands that I gave them, in order.
4. My block is never longer than the plain version that saves every temporary in a local, whatever my stack limit.
5. Any block whose statements fit the machine compiles, even at reach 1, however many values it has alive at once and however deeply it nests. A stack limit refuses it only for having more inputs, more outputs, or more operands in one statement than that allows.
6. I can rely on the stack's depth. It's the same at an instruction by whatever path my code gets there, so no loop can grow it. The greatest depth that I'm told is exact, and is within my stack limit. No bytes can grow the stack past a run's room, and code that this package gave me never overflows.
7. Under a stack limit, inputs that my block doesn't touch cost me only the entries that they take up.
8. A value from a different block is refused, and never taken for another. Two blocks are the same up to a value if they have equally many inputs, and agree in every statement so far, and in every `if`, `else` and `while` begun by then, with its condition and what it carries so far. Promises don't count, and an `if` that ends with no `else` is the same as one whose `else` is empty.

## Other rules
- A calculation is unneeded even if it feeds itself round a loop, and so is an `if` with no action, loop or needed result. An action always runs, even if its result is unused, and a loop is always kept.
- An unneeded statement still counts in `compile_plain` and `plain_size`, and its operands still have to fit the reach and the stack limit. The greatest depth counts only the code that's left.
- Constants and conditions aren't folded and repeated calculations aren't merged, since that's a front end's job. Compiled code may also have instructions that cancel out, such as `swap, swap`.
- Giving a constant a name doesn't give it a local in the plain version. A name that's carried has one, whatever it's given.
- The plain version numbers carried names' locals in the order of the text: a loop's at its `while`, and an `if`'s at its `end`, each in the order that the names are first assigned inside. Every assignment inside counts, even one whose value doesn't outlast an inner `if` or `while`.
- The same block, machine, effort and stack limit always give the same bytes.
- Only a jump that's taken, and whose offset is negative, counts toward a run's limit on jumps. Blocks that are joined share one limit.
- Locals are a block's scratch space, so it may overwrite any below its `local_count`.
- A line ends at LF, CR LF or CR, and at nothing else. A byte order mark at the start is skipped.
- A name is ASCII letters, digits and underscores, and doesn't start with a digit. No word is reserved.
- Any misuse of the builder is a panic. That includes passing the wrong number of operands, ending what isn't open, and promising or compiling while something is.
- A constant belongs to the arm that first asks the builder for it, unless it's already in scope. Using that `Value` after the arm is misuse, and asking for the constant again is fine.
