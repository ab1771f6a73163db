# stackgen
stackgen is a Stet package that turns calculations on named values into compact bytecode. It's for programs that write small routines into fonts or page templates, where every byte counts. The bytecode runs on an invented stack machine that can reach only its top few entries, and the package includes an interpreter for it.

The simple way to compile for such a machine is to save every input and temporary in a local. That's called the *plain version* here. stackgen keeps values on the stack instead, even across branches and round loops. It orders independent work, swaps operands, and chooses between copying a value, moving it and saving it. Its code is never longer than the plain version, and it tells you the size of both.

## A first example
Add this package to your project with `stet add DIR local/stackgen`, where DIR is this folder. Then save this program as src/main.stet, and run it with `stet run src/main.stet`. It reads a *block* of code from text, compiles it for a machine that reaches two entries, and runs the bytes on the inputs 3 and 4.

```stet
import local/stackgen { Action, Machine }

const source = """
  inputs x y
  xx = mul x x
  yy = mul y y
  total = add xx yy
  is_inside = gt 100 total
  call plot is_inside
  outputs total
  """

fn main() {
  plot = Action { number: 7, operand_count: 1 }
  block = stackgen.parse(source, Map.of_pairs([("plot", plot)]))
  machine = Machine { reach: 2 }
  code = stackgen.compile(block, machine)
  Console.print("{code.bytes.size} bytes in place of {code.plain_size}")
  Console.print("{stackgen.disassemble(code.bytes)}")

  stack = machine.run(code.bytes, [3, 4], (action, operands) => {
    Console.print("action {action.number} with {operands}")
    0
  })

  Console.print("{stack}")
}
```

It prints:

```text
12 bytes in place of 38
[dup, mul, swap, dup, mul, add, dup, push 100, lt, call 7]
action 7 with [1]
[25]
```

demo/main.stet has more examples: a font's block from text, and two of a page template's that are made with the builder. Run it from this folder with `stet run demo/main.stet`.

## Writing a block
A block finds its inputs on the stack, and leaves its outputs in their place. Both are listed bottom first, and there can be more of either than the machine reaches. Its text has one statement on each line, and the operations are listed under [The machine](#the-machine).

| Line | Meaning |
|-|-|
| `inputs a b` | Names the inputs. It's optional, and comes first. |
| `t = sub a 5` | Calculates. An operand is a name or a decimal integer. |
| `u = t` | Gives a value another name. Any name can be assigned again. |
| `call line_to t u` | Performs an action, which is a side effect that the host carries out. |
| `w = call measure t` | Performs an action, and names its result. |
| `if c`, `else`, `end` | Runs the first arm if `c` isn't 0, and otherwise the second, which is optional. Each word has its own line, and `c` is a name or an integer. |
| `while c`, `end` | Repeats while `c` isn't 0, reading it before each pass. Branches and loops nest. |
| `outputs w a` | Promises the final stack. It's optional, and comes last, outside any `if` or `while`. |
| `# text` | Is a comment, to the end of the line. |

A name means the value that it was last given on the path taken. It's a mistake to use one that some path leaves without a value, where either arm may run and a loop may run no times, whatever the condition. An `if` or a `while` *carries* each name that's assigned inside it and has a value after its `end`.

## The calls
| Call | What it does |
|-|-|
| `parse(text, actions)` | Reads a block from text, or fails with the line and the mistake. |
| `Block.new(input_count)` | Starts a block, to build with `input`, `constant`, `compute`, `ask`, `perform` and `promise`, and the calls for branches and loops. |
| `compile(block, machine, effort, stack_limit)` | Returns the `bytes`, the `local_count` and `greatest_depth` that they need, the `plain_size` and `bytes_saved()`. The last two arguments are optional. |
| `compile_plain(block, machine)` | Returns the plain version's bytes. |
| `disassemble(bytes)` | Returns the instructions. |
| `machine.run(bytes, inputs, host, jump_limit)` | Interprets bytecode, and returns the stack that it leaves. It faults rather than jump backward more often than the limit, which is a million by default, or grow the stack past its room (see The machine). |

The effort is `:quick`, `:normal` (the default) or `:thorough`. More effort never gives longer code, with or without a stack limit. At any effort, the calculations and `if`s that nothing needs are left out, and every other statement runs exactly as often as it's written to.

## Building a block without text
The builder has no names. It gives you a `Value` for each result, and you say which values an `if` or a `while` carries. Using any other value outside the arm or loop that made it is a panic. In demo/main.stet, `ruled_table` builds a branch inside a loop.

| Call | What it does |
|-|-|
| `begin_if(condition)`, `begin_else()` | Start the first arm, and the optional second. |
| `end_if(pairs)` | Returns a value for each pair, which is the first if the first arm ran, and otherwise the second. |
| `begin_while(condition, initial)` | Returns the values that the loop carries, for use in it and after it. The condition is `:carried(position)` for one of those, or `:fixed(value)`. |
| `end_while(next)` | Says what each carried value becomes at the end of a pass. |

Using a value from another block is also a panic, unless the two blocks were built in the same way up to that value, as a copy is. The check compares 64-bit hashes, so it misses by chance about once in 2^64 (18 quintillion) such uses. It's for catching mistakes, and someone who set out to fool it could.

## The stack's depth
`greatest_depth` is the number of stack entries to declare in a font: the most that the code holds, at its start or after any instruction. It counts the block's inputs and nothing beneath them, and covers every path, even one that no input takes. The first example's block goes 3 deep. There's no limit by default, but you can ask for fewer entries with a `stack_limit`:

```stet
cramped = stackgen.compile(block, machine, stack_limit: 2)
Console.print("{cramped.bytes.size} bytes, {cramped.greatest_depth} deep")  // 22 bytes, 2 deep
```

A stack limit is 2 or more, and may be less than the reach. One that the code would have met anyway never makes it longer, though it may give other bytes. A higher limit usually gives shorter code, but not always. It has no effect on `compile_plain`, `plain_size` or `machine.run`.

A stack limit only refuses a block that has more inputs, more outputs, or more operands in one statement than it allows. Then `compile` fails with `TooDeep`, which has the `stack_limit`, and the largest of those counts as `depth_needed`. `block.depth_needed()` gives that beforehand. If the reach refuses the block too, the failure is `TooManyOperands`.

### Untouched inputs
A block may work on top of a nearly full stack, and just hand on the entries beneath. An input is *untouched* if it's named only once more, at the same position in the outputs, and all inputs beneath it are untouched too. In a block with `inputs u v a`, `t = neg a` and `outputs u v t`, both `u` and `v` are untouched.

Under a stack limit, those inputs cost only the entries that they take up. The code is no longer than for the block without them, at the same effort and with the limit lowered by their number. That goes for as many of them as leave a limit of 2 or more that each statement's operands still fit. `greatest_depth` still counts them.

## The machine
A machine's *reach* is from 1 to 16. No instruction can get at an entry below that many, even as an operand. Depth 0 is the top, and numbers after an opcode are little-endian.

| Opcode | Instruction | Effect |
|-|-|-|
| `00`+depth | `pick` | Copies an entry to the top. `pick 0` prints as `dup`. |
| `10`+depth | `roll` | Moves an entry to the top. `roll 1` prints as `swap`. |
| `20` | `drop` | Pops the top. |
| `21` `22` `23` | `push` | Pushes the signed number in the next 1, 2 or 4 bytes. |
| `24` `25` `26` | `load` | Pushes a local, whose number is in the next 1, 2 or 4 bytes. |
| `27` `28` `29` | `store` | Pops the top into a local, numbered in the same way. |
| `2a` `2b` `2c` | `tee` | Copies the top into a local, numbered in the same way. |
| `2d` `2e` `2f` | `jump` | Jumps by the signed offset in the next 1, 2 or 4 bytes, which counts bytes from the jump's end. |
| `30` to `32` | `neg abs invert` | Replaces one operand with the result. |
| `33` to `44` | `add sub mul div rem min max bit_and bit_or bit_xor shl shr eq ne lt le gt ge` | Replaces two operands, of which the second is on top. |
| `45` | `select` | Replaces three operands with the third if the first is 0, and otherwise the second. |
| `46` `47` `48` | `jump_if_zero` | Pops the top, and jumps in the same way if it's 0. |
| `49` `4a` `4b` | `jump_if_not_zero` | Pops the top, and jumps if it isn't 0. |
| `50` to `71` | `call` | Performs the action whose number is in the next byte. The opcode is `50`, plus twice the count of operands, plus 1 if there's a result. |
| `80` to `ff` | `push` | Pushes a number from -32 to 95. |

A jump has to land on an instruction or exactly at the code's end. Otherwise the bytes are damaged, and nothing runs. Compiled blocks can be joined end to end.

A run's *room* is its number of inputs, plus the number of instructions in its code, plus 65,536. An instruction that would leave more entries than that on the stack doesn't run, and performs no action. The run ends with the fault "instruction N would overflow the stack", unless that instruction has another fault too, which is given instead. Compiled and plain code never overflow, however large, alone or joined.

Values are signed 32-bit integers, and arithmetic wraps. `div` rounds toward zero. Dividing by zero gives 0, with the dividend as the remainder. A shift uses the low five bits of its count, and `shr` keeps the sign. A comparison gives 1 or 0.

## The plain version
The plain version is the size to beat. It stores the inputs, then fetches the operands of each statement, runs it and stores its result, and then fetches the outputs. A constant is pushed where it's used. Each carried name has one further local, and to *fill* those is to fetch all their values and then store them all.
- An `if` is: fetch `c`, `jump_if_zero`, the first arm, fill, `jump`, the second arm, fill. The `jump` is omitted if it would skip nothing.
- A `while` is: fill, fetch `c`, `jump_if_zero` out, the body, fill, `jump` back to that fetch.

## How short and how fast
The code isn't always the shortest possible. On 400 tiny straight-line blocks, it's as short as an exhaustive search finds for 90% of them, and within 2% in total. On the tests' random straight-line programs it's a little under half the plain size, though some of that comes from leaving out calculations that nothing uses.

These times are for compiling with a reach of 4 and up to two operands in a statement. bench/main.stet measures them.

| Block | 30 statements at `:quick` | 30 statements at `:normal` | A million statements |
|-|-|-|-|
| Straight-line | about 0.1 ms | 1 to 20 ms | 2 to 20 seconds, depending on their shape, and about 350 MB at most |
| With a branch or a loop every few statements | under 1 ms | 10 to 30 ms | 15 to 20 seconds, and up to 1 GB |

- `:thorough` searches 20 to 50 times as long as `:normal`. The search's work is capped, so it gains little on thousands of statements.
- Time and memory grow with the operands too. With eight in an average statement and a reach of 16, a million straight-line statements take about twice the memory.
- A stack limit can make compiling take three or four times as long, and occasionally ten.

## What's proved and what's tested
The proofs start from a block that's already built, and take two things on trust. Both are only tested:
- That the block is the one that you wrote. That rests on the parser, on which names it carries and in what order, and on how the builder records an `if` or a `while`.
- The arithmetic, each operation's count of operands, and which opcode from `30` to `45` it has.

**Proved,** for every call that ends without a panic:
- The builder records each constant, calculation, action and promise as it was given, and changes no earlier statement.
- A block is refused exactly when a statement has more operands than the machine reaches, or the block has more inputs, more outputs or more operands in one statement than its stack limit. If the reach refuses it, the failure is `TooManyOperands`. A `TooDeep` gives the limit, and the largest of those three counts.
- `greatest_depth` is exact: some path through the bytes holds that many entries, and none holds more. That includes paths that no input takes.
- The plain version has the instructions described above and no others, and numbers its locals with no gaps (src/plain_meaning.stet). How many bytes its jumps take is only tested.
- A block is never longer than that version, and `plain_size` is that version's length, whatever the stack limit.
- `local_count` is one more than the highest local that the code names, or 0 if it names none.
- Instructions are encoded as the table of opcodes says, each in its shortest form, and `disassemble` either reads them back or refuses a jump (src/opcodes.stet). If it reads them back, each jump lands where its offset says.
- On bytes that aren't damaged, and with a host that doesn't fail, `machine.run` makes the same calls as the machine that src/meaning.stet defines. It faults exactly when that faults or runs out of jumps, and otherwise leaves the same stack.
- Whatever the bytes are, no instruction leaves more entries on the stack than the run's room.
- Swapping an operation's operands, as from `lt` to `gt`, never changes its answer.

**Checked on every call,** for every path, before any bytes are returned:
- The stack is equally deep at an instruction, however the code gets there.
- The stack never holds more entries than its limit.
- No instruction reaches deeper than the machine allows, or below the block's inputs.
- If the block ends, it leaves exactly the promised stack.
- Just the actions that were written happen, in order, with the right operands.
- The code jumps backward once for each pass of a loop.
- No local is read before it's written.
- The stack doesn't overflow.

It's proved that code that passes the check keeps those rules: the first two on every path, and the rest on every path that a run can take. So if a bug in the optimizer broke one, `compile` would panic, and not return wrong code.

**Proved of compiling and then running** (proved.stet), whenever `compile` returns and the run starts with just as many inputs as the block has, for any stack limit and any answers from the host:
- The run makes the same calls and leaves the same stack as the block itself (src/evaluation.stet).
- It only faults if the block's loops finish more passes than the limit on jumps. By then it has made just the block's calls up to there.
- If the host fails, so does the run, with no further call. The calls that were answered are the block's first ones, in order.

The proofs about `machine.run` use a stand-in host that may answer anything or fail.

**Only tested,** besides the two things taken on trust:
- That every block that fits the reach and the stack limit compiles, with no panic and in finite time. Random trials compare compiled programs, good and bad plans and placements, and the fallback with separate models. Blocks of up to 100,000 statements, or 30,000 with branches and loops, or 10,000 with the lowest limit that they allow, are compared with their plain versions.
- That each needed calculation runs as often as written, and that unneeded calculations and `if`s are left out. Every trial checks that too.
- That no jump is wider than it has to be, given the widths of the others, and that a jump that lands well is never refused.
- That code is no longer than the plain version would be without its unused calculations, that more effort never gives longer code, and that a stack limit that's met anyway doesn't either.
- That under a limit, untouched inputs cost only the entries that they take up.
- That drawn blocks with no stack limit keep their bytes as the package changes.
- What a `Fault`, `Damaged` or `TooManyOperands` says, and the default limit on jumps.
- How bytes that the encoder wouldn't write are read, and that damaged bytes perform no action.
- The builder's panics, `bytes_saved`, joining blocks end to end (including that they don't overflow), and how short the code is.

## How it works
The parser (src/source.stet) works out what each `if` and `while` carries (src/names.stet), and hands its statements to the builder (src/block.stet). The builder records a *flowchart* (src/flowchart.stet), which the later steps work on. That's a list of straight-line *segments*, cut at each `if`, `else`, `while` and `end`.

A *plan* (src/plan.stet) is an order for a segment's statements, and how long each value stays on the stack. The emitter turns a plan into instructions, and saves whatever would sink out of reach. The optimizer takes the best of twelve first guesses, and unless the effort is `:quick`, tries random changes to it from a fixed seed.

A *placement* (src/placement.stet) says where values are between segments: on the stack, in some order, or in locals of their own. It's chosen in the same way, by first guesses and then random changes. A calculation only moves within its segment, and a local that holds a value between segments isn't reused.

If the plain version is shorter, once the calculations and `if`s that nothing needs are left out of it, `compile` falls back on that. The checker then runs the finished bytes symbolically against the block.

With a stack limit, the search first runs as if there were none, and only runs again if that code is too deep. Then the emitter also saves whatever there's no space for, and so does the placement. The fallback's fills are reordered to take two entries, in just as many bytes (src/copies.stet). Lower efforts are tried too. A block with untouched inputs is then compiled again without them (src/untouched.stet), and the shorter code is kept.

## Working on the package
A change has to pass `stet prove --thorough` and `stet test --thorough --scripts`. NOTES.md has the rules that must always hold.

| Where | What's there | What runs it |
|-|-|-|
| src/*.tests | The tests of single modules. | `stet test` |
| tests/ | The tests of the whole package, and the models, helpers and random trials that tests and scripts share. | `stet test` runs the .tests files. |
| test/ | Scripts, which are built with optimization, for very large blocks and for the trials. Stet looks for scripts in a folder of just this name. | `stet test --scripts` |
| slow/ | The soak, which runs the trials for far longer. | You do, as below. |

The table in tests/trials.stet says how many seeds each trial gets. The scripts run 10,000 of each straight-line trial, and 200 to 1,500 of each of the others. After a change to the generator, run the soak, which takes a few hours for a million of each and 50,000 of the two slowest:

```sh
stet build slow/soak.stet -o tmp/soak
tmp/soak               # A failure names its trial and its seed.
tmp/soak plan 1230 1   # Runs one trial, from a first seed, for a count of seeds.
```
