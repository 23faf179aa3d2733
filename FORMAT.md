# Routines
A routine has up to 256 typed registers, a private memory, and windows that the host lends it. A read-only window is a *source*, and a writable one is a *target*.

## Registers
A register is an `int` (32 bits, signed), a `float` (IEEE 754, 32 bits) or a `bool`, and keeps that type. Each has an initial value, so a constant is just a register that nothing writes. The first few are parameters, which the host sets, and gets back as the run left them unless it faults.

A NaN that passes to or from the host loses its other bits, and reads as 0x7fc00000. That applies to an argument, a parameter that's given back and a returned value. Inside a routine, loading, moving or storing a float keeps all of its bits.

## Addresses
An address is a space (the memory, a source or a target), a column register, a constant offset and a row register. Columns count bytes, so the green of RGBA pixel 2 is at column 9. The offset is added to the column exactly, and never wraps.

An access faults unless all of its bytes are in one row of its space. It needn't be aligned. The memory is a single row, row 0. It starts each run with the routine's data, and then zeros.

## Instructions
Instructions are numbered from 0, and each one that's executed uses one unit of fuel. One that faults changes nothing. `to` is the register that's written.

| Opcode | Instruction | What it does |
|-|-|-|
| 0 | `move to, from` | Copies a register to another of its type |
| 1 | `select to, bool, a, b` | Copies `a` if the bool is true, and otherwise `b` |
| 2, 3, 4 | `load8`, `load16`, `load32 to, address` | Reads an int, lowest byte first. `load8` and `load16` are never negative. `load32` can also read a float |
| 5, 6, 7 | `store8`, `store16`, `store32 from, address` | Writes an int's low bytes, to the memory or a target. `store32` can also write a float |
| 8, 9 | `width`, `height to, space` | Gives the bytes in a row, or the number of rows |
| 10 | `for counter, start, limit` | Sets the counter to `start`. If it isn't below `limit` then, goes on after the `end` |
| 11 | `while bool` | If the bool is false, goes on after the `end` |
| 12 | `if bool` | If the bool is false, goes on after the `else`, or after the `end` if there's none |
| 13 | `else` | Goes on after the `end` |
| 14 | `end` | For a `for`, adds 1 to the counter, and repeats the body if it's below `limit`. For a `while`, goes back to it. For an `if`, does nothing |
| 15 | `return from` | Ends the run with a value. Running past the last instruction ends it with none |

The rest are `operation to, a, b`, or `operation to, a`.

| Opcodes | Operations | Types | Notes |
|-|-|-|-|
| 64 to 66 | `add`, `sub`, `mul` | int, int → int | They wrap |
| 67, 68 | `div`, `rem` | int, int → int | They fault if `b` is 0. `div` rounds toward 0, and wraps. `rem` has the sign of `a` |
| 69, 70 | `min`, `max` | int, int → int | |
| 71 to 73 | `bit_and`, `bit_or`, `bit_xor` | int, int → int | |
| 74 to 76 | `shl`, `shr`, `ushr` | int, int → int | They use the low five bits of `b`. `shr` keeps the sign, and `ushr` shifts in zeros |
| 77 to 80 | `eq`, `ne`, `lt`, `le` | int, int → bool | |
| 81 to 84 | `fadd`, `fsub`, `fmul`, `fdiv` | float, float → float | A result that's NaN has the bits 0x7fc00000 |
| 85 | `fsqrt` | float → float | The same |
| 86, 87 | `flt`, `fle` | float, float → bool | False if either is NaN |
| 88 | `to_float` | int → float | Rounds to the nearest |
| 89 | `to_int` | float → int | Rounds toward 0, and stops at the ends of the range. NaN gives 0 |
| 90, 91 | `both`, `either` | bool, bool → bool | |
| 92 | `negate` | bool → bool | |

## Bytecode
Numbers are little-endian.

| Bytes | What they hold |
|-|-|
| 4 | `PXB1` |
| 1, 1 | How many sources, and how many targets |
| 4 | The memory's size, below 2^31 |
| 4, and then that many | The data, which has to fit in the memory |
| 2, 2 | How many registers, at most 256, and how many of them are parameters |
| 5 for each register | Its type (0 int, 1 float, 2 bool) and its initial bits. A bool's are 0 or 1 |
| 4 | How many instructions |
| The rest | The instructions |

An instruction is its opcode and then its operands, in the order above. A register is one byte. A space is two: 0 and 0 for the memory, 1 and a source's number, or 2 and a target's number. An address is a space, a column register, a signed offset of four bytes, and a row register.

## Assembly
The assembler takes one declaration or instruction on each line. A comment begins with `#`. A name has to be declared before it's used.

| Declaration | What it declares |
|-|-|
| `source photo mask`, `target out` | Windows, in the order that the host lends them |
| `memory 1024` | The memory's size |
| `data 0 16 0xff` | More bytes of data |
| `param int gain bias` | Parameters of one type. They come before any other register or literal |
| `int x y`, `float weight`, `bool done` | Registers that start as 0 or false |

A literal such as `-4`, `0xff00ff00`, `0.5` or `true` can stand for any register that's only read. An address is written `photo[x, y]` or `photo[x + 3, y]`, and one in the memory needs no row, as in `memory[x - 1]`. An offset's sign needs a space before it. The assembler leaves types and blocks to be checked when the routine is loaded.
