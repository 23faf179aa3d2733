// A slow, plain interpreter of a routine's text, written from FORMAT.md. It shares no code with the
// package. It takes only instructions, so its caller declares the registers and the spaces.

// A rectangle of one of the model's buffers.
pub data Area { buffer: Size, start: Int, width: Int, height: Int, stride: Int }

// Where there's an instruction, its number comes first. An access gives its column and its row.
pub type Ending = finished(Int) | outside(Int, Int, Int) | divided_by_zero(Int) | ran_dry(Int)

// One time that the `for` at `instruction` began with passes to make. `touched` has the corners of
// what each access in it asked for.
pub data Visit { instruction: Int, passes: Int, touched: Map<Int, Corners> = Map() }

pub data Corners { left: Int, right: Int, top: Int, bottom: Int }

// A register that isn't in `registers` is 0. A float is kept as its bits, and a bool as 0 or 1.
// `fuel_of` is by the innermost `for` around the instructions that used it, if there's one.
pub data Model {
  buffers: List<List<u8>>,
  areas: Map<Text, Area>,
  registers: Map<Text, Int> = Map(),
  fuel_of: Map<Int?, Int> = Map(),
  visits: List<Visit> = [],
}

// `finished` holds the fuel that was used.
pub fn Model.run(edit self, lines: [Text], fuel: Int) -> Ending {
  code = lines.map(words_of)
  around = loops_around(lines)
  var at = 0, used = 0
  while at < code.size {
    if used == fuel { return :ran_dry(at) }
    used += 1
    words = code[at]
    owner = around[at].last()
    match words[0] {
      "for" => {
        @registers[words[1]] = @value(words[2])
        passes = @value(words[3]) - @value(words[1])
        if passes > 0 {
          @visits.push(Visit { instruction: at, passes })
        } else {
          at = closing(code, at)
        }
      }
      "return" => at = code.size
      "while" | "if" => if @value(words[1]) == 0 { at = closing(code, at) }
      "else" => at = closing(code, at)
      "end" => {
        first = opening(code, at)
        if code[first] is ["for", counter, _, limit] {
          @registers[counter] = wrap(@value(counter) + 1)
          if @value(counter) < @value(limit) { at = first }
        } else if code[first][0] == "while" {
          at = first - 1
        }
      }
      else => if @step(at, words, around[at]) is some(ending) { return ending }
    }

    @fuel_of.increment(owner)
    at += 1
  }

  :finished(used)
}

// A parameter is a register that starts as its argument, and is given back as the run left it.
pub fn Model.given_back(self, parameters: [Text], ending: Ending) -> List<Int> {
  if ending is :finished(_) { parameters.map(name => @value(name)) } else { [] }
}

pub fn words_of(line: Str) -> List<Text> {
  line.replace("[", " ").replace("]", " ").replace(",", " ").words().map(word => copy word)
}

// The `for`s around each instruction, from the outside in. A loop's `end` is inside it, and its
// `for` isn't.
pub fn loops_around(lines: [Text]) -> List<List<Int>> {
  code = lines.map(words_of)
  var around = code.map(_ => List<Int>())
  for first, words in code {
    if words[0] == "for" {
      for at in first + 1..=closing(code, first) { around[at].push(first) }
    }
  }

  around
}

// The `else` or the `end` that closes the block which begins here.
fn closing(code: [List<Text>], first: Int) -> Int {
  var depth = 0
  for at in first + 1..code.size {
    if depth == 0 and code[at][0] is "else" | "end" { return at }
    if code[at][0] is "for" | "while" | "if" { depth += 1 }
    if code[at][0] == "end" { depth -= 1 }
  }

  panic("the block has no end")
}

fn opening(code: [List<Text>], last: Int) -> Int {
  var depth = 0
  for at in reverse 0..last {
    if code[at][0] == "end" { depth += 1 }
    if code[at][0] is "for" | "while" | "if" {
      if depth == 0 { return at }
      depth -= 1
    }
  }

  panic("the block has no beginning")
}

fn Model.value(self, word: Str) -> Int {
  if word == "true" { return 1 }
  if word.has('.') { return bits(word.to_f32() else panic("a bad float")) }
  word.to_int() else @registers.get(word) else 0
}

fn Model.step(edit self, at: Int, words: [Text], loops: [Int]) -> Ending? {
  match words {
    [name, register, space, column, sign, offset, row] => {
      exact = @value(column) + (if sign == "+" { 1 } else { -1 }) * @value(offset)
      for instruction in loops { @note(instruction, at, exact, size_of(name), @value(row)) }
      if not @access(name, register, @area(space), exact, @value(row)) {
        return :outside(at, exact, @value(row))
      }
    }
    ["width", to, space] => @registers[to] = @area(space).width
    ["height", to, space] => @registers[to] = @area(space).height
    ["select", to, test, a, b] => @registers[to] = @value(if @value(test) == 1 { a } else { b })
    [name, to, a] => @registers[to] = calculate(name, @value(a), 0)
    [name, to, a, b] => {
      if name is "div" | "rem" and @value(b) == 0 { return :divided_by_zero(at) }
      @registers[to] = wrap(calculate(name, @value(a), @value(b)))
    }
    else => panic("an unknown instruction")
  }

  none
}

fn Model.note(edit self, instruction: Int, access: Int, column: Int, size: Int, row: Int) {
  edit visit = @visits.last_where(visit => visit.instruction == instruction) else panic("it began")
  new = Corners { left: column, right: column + size - 1, top: row, bottom: row }
  so_far = visit.touched.get(access) else new
  visit.touched[access] = Corners {
    left: min(so_far.left, new.left),
    right: max(so_far.right, new.right),
    top: min(so_far.top, row),
    bottom: max(so_far.bottom, row),
  }
}

fn size_of(name: Str) -> Int {
  if name.ends_with("32") { 4 } else if name.ends_with("16") { 2 } else { 1 }
}

fn Model.area(self, name: Str) -> Area { @areas.get(name) else panic("an unknown space") }

fn Model.access(edit self, name: Str, register: Str, area: Area, column: Int, row: Int) -> Bool {
  size = size_of(name)
  for byte in column..column + size {
    if byte < 0 or byte >= area.width or row < 0 or row >= area.height { return false }
  }

  first = area.start + row * area.stride + column
  if name.starts_with("load") {
    var number = 0
    for i in reverse 0..size { number = number * 256 + @buffers[area.buffer][first + i] }
    @registers[register] = wrap(number)
  } else {
    number = @value(register)
    for i in 0..size {
      @buffers[area.buffer][first + i] = u8(number.floor_div(256.pow(i)).floor_mod(256))
    }
  }

  true
}

fn calculate(name: Str, a: Int, b: Int) -> Int {
  match name {
    "move" => a
    "add" => a + b
    "sub" => a - b
    "mul" => a * b
    "div" => a / b
    "rem" => a - a / b * b
    "min" => if a < b { a } else { b }
    "max" => if a > b { a } else { b }
    "bit_and" => a & b
    "bit_or" => a | b
    "bit_xor" => a ^ b
    "shl" => a * 2.pow(b.floor_mod(32))
    "shr" => a.floor_div(2.pow(b.floor_mod(32)))
    "ushr" => a.floor_mod(1 << 32) / 2.pow(b.floor_mod(32))
    "eq" => Int(a == b)
    "ne" => Int(a != b)
    "lt" => Int(a < b)
    "le" => Int(a <= b)
    "fadd" => bits(float(a) + float(b))
    "fsub" => bits(float(a) - float(b))
    "fmul" => bits(float(a) * float(b))
    "fdiv" => bits(float(a) / float(b))
    "fsqrt" => bits(float(a).sqrt())
    "flt" => Int(float(a) < float(b))
    "fle" => Int(float(a) <= float(b))
    "to_float" => bits(F32(F64(a)))
    "to_int" => if float(a) >= 2147483648.0 {
      (1 << 31) - 1
    } else if float(a) <= -2147483648.0 {
      -(1 << 31)
    } else {
      float(a).to_int() else 0
    }
    "both" => Int(a + b == 2)
    "either" => Int(a + b > 0)
    "negate" => 1 - a
    else => panic("an unknown operation")
  }
}

fn wrap(number: Int) -> Int { (number + (1 << 31)).floor_mod(1 << 32) - (1 << 31) }

fn float(number: Int) -> F32 { F32.from_bits(u32(number.floor_mod(1 << 32))) }

fn bits(number: F32) -> Int { wrap(number.bits()) }
