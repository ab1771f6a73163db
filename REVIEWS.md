# Reviews
Nothing from the two reviews of 2027-01-08 is still open. Both bugs are fixed, a run's stack has a limit, and untouched inputs cost only their room. The owner settled the other three questions with no change.

## 2027-01-08, at 9ce27a4
One small bug, in the plain version's numbering. I found no wrong result, wrong depth, broken limit, panic or slow input. Below, a semicolon stands for a line break.

### Bug: the plain version can number an `if`'s carried names in the wrong order
**Input:** `inputs c; if c; if c; x = 1; end; y = 2; x = 3; else; x = 4; y = 5; end; outputs x y`, given to `compile_plain`.

**Right answer:** `x` has local 1 and `y` has local 2, so the code ends with `load 1, load 2`. NOTES.md says that carried names are numbered "in the order that the names are first assigned inside", and TICKET.md settles that it's the order of the text. `x` is first assigned at line 4, and `y` at line 6.

**What it did:** `y` has local 1 and `x` has local 2, so the code ends with `load 2, load 1`.

The code still runs correctly, but `plain_size` can be wrong where locals' numbers widen. Put 254 lines of `t = neg c` after `inputs c`, and end with `outputs x`. Then `plain_size` is 1299, and should be 1298.

### For the owner to decide
- **Should `machine.run` limit its memory?** The limit on jumps ends every run, but bad bytes can grow the stack until then. 126 bytes of `a0` and then `2d 80` took 490 MB before faulting at the default limit, and a longer loop would take more in proportion. Compiled code can't do this, so it matters to a host that runs other people's fonts. A lower `jump_limit` is its only defense.
- **Should locals be reused between branches?** README.md says that they aren't, and a tight stack limit makes that costly. Take `inputs x y`, then 100 copies of `c = lt x y; if c; x = add x 3; call line_to x y; end`, then `outputs x y`. At reach 4 it needs no locals without a limit, and 45 with a limit of 2, though at most three values are alive. A host that's short of stack may be short of locals too.
- **May a higher limit give longer code?** README.md allows it. It happened for 9 of 884 small random blocks. The worst took 58 bytes at its lowest limit, and 65 with a higher one or none.

### What I tried
- 43,000 random texts, compiled 300,000 times across reaches, efforts and limits, against a separate model written in Python. They had nested branches and loops, rings of renamings, keywords as names, extreme numbers and up to 16 operands. I compared calls, final stacks, depths, refusals and the plain version's instructions, and checked that neither more effort nor a limit that's met anyway made code longer. 55 texts differed, all by the bug above.
- 28 shapes of block at up to 8,000 statements or so, eight of them at 200,000, and 13,000 blocks of repeating patterns, each with and without limits. The slowest compile took 11 seconds. A limit sometimes made compiling take ten times as long or more, where README.md says three or four.
- 200,000 short runs of random bytes through `machine.run`, comparing which are damaged and the stacks that are left.
- Odd text: byte order marks, mixed line endings, `while` in a comment, and signed or oversized numbers.
- A built loop that carries the same value twice, at limits from 2 to the largest Int, alone and joined to itself.

## 2027-01-08, at 04ef0fc
A second review of the same code, mostly through the builder. One small bug, in how the builder catches misuse. When it was used properly, I found no wrong result, broken limit, panic or slow input. The bug above hasn't been fixed yet.

### Bug: the builder accepts some values from a different block
**Input:**

```stet
var first = Block.new(2), second = Block.new(2)
(a, b) = (first.input(0), first.input(1))  // Both blocks may use these.

abs_a = first.compute(:abs, [a])
first.begin_if(a)
chosen = first.end_if([(abs_a, b)])

abs_b = second.compute(:abs, [b])
second.begin_if(a)
second.end_if([(abs_b, a)])
second.promise(chosen)  // This is the first block's value.
```

**Right answer:** a panic at the last line. NOTES.md says that misusing the builder is a panic, and that "a `Value` from another block is misuse too, unless the two blocks are the same up to it". These two differ in their first statement and in what they carry.

**What it did:** `second` compiled without a warning, using its own carried value in place of `chosen`. On [3, 5] it leaves [5], where `chosen` is 3.

It isn't a rare accident. With `OP a a` and `OP a b` in place of the two `abs` statements, 9 of the 18 operations with two operands got through, including `mul`. These got through too:
- A loop's carried value, where one block has `abs a` and then carries `b`, and the other has `abs b` and then carries `a`.
- A `neg b` from inside one block's `if a`, used in a block whose own `neg b` is inside an `if b`, or in no `if` at all.

### For the owner to decide
README.md only promises code that's no longer than the plain version, so I don't count these as bugs.
- **May a nearly full stack cost almost all of the saving?** Take `inputs u1 … u46 a b; if a; b = sub a b; end; outputs u1 … u46 b` at reach 4. Without a limit it has 8 bytes and a depth of 49. With a limit of 48 it has 200 bytes and 43 locals, against a plain size of 211, because it saves and reloads entries that no statement uses. At `:thorough` it has 167 bytes. Yet 9 bytes and one local do the job within that limit: they're what `compile` gives for the block without the `u`s, at a limit of 2. I put 40 such entries beneath 974 small random blocks, each at its lowest limit, and 114 grew by more than 40 bytes. Without a limit, none grew by more than 14.
- **Should instructions that cancel out be removed?** At reach 2 and `:thorough`, `inputs a b c d e; p = neg e; q = add d d; r = sub q p; s = neg r; outputs a b c d p 4 r s` starts with `swap, swap`. It has 16 bytes, or 21 at `:normal`, where 10 would do. At `:normal`, that pair was in 1 of 5,000 small random blocks.

### What I tried
All of it ran in a separate project that added the package with `stet add`. README.md's first example prints what it says there, and `stet release` passes.
- 11,000 random blocks made with the builder, compiled 51,000 times across reaches, efforts and limits. I compared their calls, final stacks and running out of jumps with a Python model, and checked that neither more effort nor a limit that's met anyway made code longer. They had fixed conditions, values carried twice or shuffled, and up to 300 inputs, outputs or carried values. 285 had over 30,000 segments, to crowd values into locals.
- 6,700 such blocks with no limit, against the package as it was before there were limits (1f2d86a). Every instruction was the same.
- Seven shapes nested 100,000 deep, and a loop that rotates 100,000 values, with no limit and with limits of 2 and 48. Each ran as its plain version does. The slowest compile took 26 seconds, on a busy machine.
- 5,700 patterns of wide block, each with 300 values and with 1,200, at `:quick`. None showed time growing with the square of its size.
- 2,800 blocks worked back from random stack code, whose size was therefore known. In total the compiled code was a little shorter than the original, and at worst about twice as long.
- 28 odd or mistaken texts, for their errors and line numbers, and values used outside their arm, loop or block.
