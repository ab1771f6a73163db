# Reviews

## 2027-01-08, at 9ce27a4
One small bug, in the plain version's numbering. I found no wrong result, wrong depth, broken limit, panic or slow input. Below, a semicolon stands for a line break.

### Bug: the plain version can number an `if`'s carried names in the wrong order
**Input:** `inputs c; if c; if c; x = 1; end; y = 2; x = 3; else; x = 4; y = 5; end; outputs x y`, given to `compile_plain`.

**Right answer:** `x` has local 1 and `y` has local 2, so the code ends with `load 1, load 2`. NOTES.md says that carried names are numbered "in the order that the names are first assigned inside", and TICKET.md settles that it's the order of the text. `x` is first assigned at line 4, and `y` at line 6.

**What it did:** `y` has local 1 and `x` has local 2, so the code ends with `load 2, load 1`.

The code still runs correctly, but `plain_size` can be wrong where locals' numbers widen. Put 254 lines of `t = neg c` after `inputs c`, and end with `outputs x`. Then `plain_size` is 1299, and should be 1298.

### For the owner to decide
- **Should `machine.run` limit its memory?** The limit on jumps ends every run, but bad bytes can grow the stack until then. 126 bytes of `a0` and then `2d 80` took 490 MB before faulting at the default limit, and a longer loop would take more in proportion. Compiled code can't do this, so it matters to a host that runs other people's fonts. A lower `jump_limit` is its only defense.
- **Should locals be reused between branches?** README.md says that they aren't, and a tight stack limit makes that costly. Take `inputs x y`, then 100 copies of `c = lt x y; if c; x = add x 3; call line_to x y; end`, then `outputs x y`. At reach 4 it needs no locals without a limit, and 45 with a limit of 2, though at most three values are alive. A host that's short of stack may be short of locals too.
- **May a higher limit give longer code?** README.md allows it. It happened for 9 of 884 small random blocks. The worst took 58 bytes at its lowest limit, and 65 with a higher one or none.

### What I tried
- 43,000 random texts, compiled 300,000 times across reaches, efforts and limits, against a separate model written in Python. They had nested branches and loops, rings of renamings, keywords as names, extreme numbers and up to 16 operands. I compared calls, final stacks, depths, refusals and the plain version's instructions, and checked that neither more effort nor a limit that's met anyway made code longer. 55 texts differed, all by the bug above.
- 28 shapes of block at up to 8,000 statements or so, eight of them at 200,000, and 13,000 blocks of repeating patterns, each with and without limits. The slowest compile took 11 seconds. A limit sometimes made compiling take ten times as long or more, where README.md says three or four.
- 200,000 short runs of random bytes through `machine.run`, comparing which are damaged and the stacks that are left.
- Odd text: byte order marks, mixed line endings, `while` in a comment, and signed or oversized numbers.
- A built loop that carries the same value twice, at limits from 2 to the largest Int, alone and joined to itself.
