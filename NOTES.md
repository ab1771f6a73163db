# Notes

## Open questions about the spec
- **Which locals do carried names take in the plain version?** We number locals in the order of the text: a loop's at its `while`, and an `if`'s at its `end`, each in the order that the names are first assigned inside. That only changes the size of a block with more than 256 locals.
- **Is a constant made by the arm that asks the builder for it?** We say yes, unless the block already has that constant in scope. So using that `Value` after the arm is misuse, and asking for the constant again is fine.

## Rules that must always hold
1. On every path, no instruction reaches deeper than my machine allows, or below my block's inputs.
2. If my block ends, it leaves exactly the stack that I promised: the right values, in order, and nothing else.
3. On every path, just the actions that I wrote happen, with the operands that I gave them, in order.
4. My block is never longer than the plain version that saves every temporary in a local.
5. Any block whose statements fit the machine compiles, even at reach 1, however many values it has alive at once and however deeply it nests.
6. By whatever path my code reaches an instruction, the stack is equally deep there, so no loop can grow it.
7. A block without `if` or `while` gives the same bytes as it did before there were any, and what's proved of it stays proved.

## Other rules
- A calculation that nothing needs is left out of the compiled code, even if it feeds itself round a loop. So is an `if` with no action, loop or needed result. The code is no longer than the plain version would be without them. `compile_plain` and `plain_size` still include them.
- An action always runs, even if its result is unused, and a loop is always kept.
- Each remaining statement runs exactly as often as written. Constants and conditions aren't folded and repeated calculations aren't merged, since that's a front end's job.
- A constant isn't a temporary: the plain version pushes it wherever it's used, even if it has a name. A name that's carried has a local, whatever it's given.
- Operands count as reaching. A block with a three-operand statement is refused for a machine that reaches two entries, even if nothing uses the result.
- Only a jump that's taken, and whose offset is negative, counts toward a run's limit. Generated code takes one at the end of each pass. Blocks that are joined share one limit.
- The same block, machine and effort always give the same bytes. More effort never gives longer code.
- Locals are a block's scratch space. On no path does it read one that it hasn't written, and it may overwrite any below its `local_count`.
- A line ends at LF, CR LF or CR, and at nothing else. A byte order mark at the start is skipped.
- A name is ASCII letters, digits and underscores, and doesn't start with a digit. No word is reserved.
- Misusing the builder is a panic. That includes passing the wrong number of operands, using a `Value` outside the arm or loop that made it, ending what isn't open, and promising or compiling while something is.
- A `Value` from another block is misuse too, unless the two blocks are the same up to it, as after a copy. So a block accepts the inputs of another that has equally many.
