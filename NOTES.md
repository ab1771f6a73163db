# Notes

## Open questions about the spec
- **Are there jumps between blocks?** The spec names none, so a block is straight-line code and the machine has no jumps. Blocks pass values to each other on the stack, and their bytes can be joined end to end.
- **Is a constant a temporary?** We say no: the plain version pushes a constant wherever it's used, even one that has a name. Saving each in a local would usually make the plain version longer, and flatter the comparison.
- **Do an instruction's operands count as reaching?** We say yes. A block with a three-operand statement is refused for a machine that reaches two entries, even if nothing uses the result.
- **Should a block refuse the inputs of another that has as many?** We say no: it takes them for its own inputs in the same positions. Telling two such blocks apart would need an id from the caller of `Block.new`.

## Rules that must always hold
1. No instruction reaches deeper than my machine allows, or below my block's inputs.
2. My block ends with exactly the stack that I promised: the right values, in order, and nothing else.
3. Each of my actions happens once, with the operands that I gave it, in the order that I wrote.
4. My block is never longer than the plain version that saves every temporary in a local.
5. Any block whose statements fit the machine compiles, however many values it has alive at once.

## Other rules
- A calculation that nothing uses is left out of the compiled code, which is no longer than the plain version would be without it. `compile_plain` and `plain_size` still include it. An action always runs, even if its result is unused.
- Each remaining statement runs exactly once. Constants aren't folded and repeated calculations aren't merged, since that's a front end's job.
- The same block, machine and effort always give the same bytes. More effort never gives longer code.
- Locals are a block's scratch space. It reads none that it hasn't written, and may overwrite any below its `local_count`.
- A line ends at LF, CR LF or CR, and at nothing else. A byte order mark at the start is skipped.
- A name is ASCII letters, digits and underscores, and doesn't start with a digit. No word is reserved.
- Misusing the builder, as by passing the wrong number of operands or a `Value` from another block, is a panic. A `Value` is accepted if the two blocks are the same up to it, as after a copy.
