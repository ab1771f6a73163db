# Notes

## Open questions about the spec
None.

## Rules that must always hold
1. On every path, no instruction reaches deeper than my machine allows, or below my block's inputs.
2. If my block ends, it leaves exactly the stack that I promised: the right values, in order, and nothing else.
3. On every path, just the actions that I wrote happen, with the operands that I gave them, in order.
4. My block is never longer than the plain version that saves every temporary in a local, whatever my stack limit.
5. Any block whose statements fit the machine compiles, even at reach 1, however many values it has alive at once and however deeply it nests. A stack limit refuses it only for having more inputs, more outputs, or more operands in one statement than that allows.
6. By whatever path my code reaches an instruction, the stack is equally deep there, so no loop can grow it.
7. With no stack limit, a block without `if` or `while` gives the same bytes as it did before there were any, and what's proved of it stays proved.
8. The greatest depth that I'm told is exact, so I can declare it in my font.
9. On no path does my compiled code hold more entries than my stack limit.
10. No bytes can grow my stack past its room, and code that this package gave me never overflows.
11. A value from a different block is refused, and never taken for another.
12. Under a stack limit, entries that my block doesn't touch cost me only the room that they take.

## Other rules
- A calculation that nothing needs is left out of the compiled code, even if it feeds itself round a loop. So is an `if` with no action, loop or needed result. The code is no longer than the plain version would be without them. `compile_plain` and `plain_size` still include them.
- An action always runs, even if its result is unused, and a loop is always kept.
- Each remaining statement runs exactly as often as written. Constants and conditions aren't folded and repeated calculations aren't merged, since that's a front end's job.
- Compiled code may have instructions that cancel out, such as `swap, swap`.
- A constant isn't a temporary: the plain version pushes it wherever it's used, even if it has a name. A name that's carried has a local, whatever it's given.
- The plain version numbers carried names' locals in the order of the text: a loop's at its `while`, and an `if`'s at its `end`, each in the order that the names are first assigned inside. Every assignment inside counts, even one whose value doesn't outlast an inner `if` or `while`.
- Operands count as reaching. A block with a three-operand statement is refused for a machine that reaches two entries, even if nothing uses the result.
- A stack limit counts the operands of unused statements too. The greatest depth counts only the code that's left.
- A stack limit that the code would have met anyway never makes it longer, though it may give other bytes.
- Only a jump that's taken, and whose offset is negative, counts toward a run's limit. Generated code takes one at the end of each pass. Blocks that are joined share one limit.
- The same block, machine, effort and stack limit always give the same bytes. More effort never gives longer code, with or without a stack limit.
- Locals are a block's scratch space. On no path does it read one that it hasn't written, and it may overwrite any below its `local_count`.
- A line ends at LF, CR LF or CR, and at nothing else. A byte order mark at the start is skipped.
- A name is ASCII letters, digits and underscores, and doesn't start with a digit. No word is reserved.
- Misusing the builder is a panic. That includes passing the wrong number of operands, using a `Value` outside the arm or loop that made it, ending what isn't open, and promising or compiling while something is.
- A constant belongs to the arm that first asks the builder for it, unless it's already in scope. Using that `Value` after the arm is misuse, and asking for the constant again is fine.
- A `Value` from another block is misuse too, unless the two blocks are the same up to it, as after a copy. They have to agree in every statement so far, and in every `if`, `else` and `while` begun by then, with its condition and what it carries so far. An `if` that ends with no `else` is the same as one whose `else` is empty. A block accepts the inputs of another that has equally many.
