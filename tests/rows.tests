// Checks chosen loops of rows, whose work may be reordered if one check clears them all.
import ../pixelbox { Extent, Fault, Frame, Source, eagerly_shared }
import ./calls { Call }
import ./profiles { Setup, figures, profile }
import ./shorthand

// Expects a nest to do the same with fast loops, with threads as well, and with neither.
fn compare_nest(
  before: Str,
  body: Str,
  after: Str,
  rows: Extent = 40,
  columns: Extent = 20,
  photo_rows: Extent = 310,
) {
  loaded = shorthand.load("""
    source photo
    target out
    memory 1024
    int x y a b c
    bool p
    for y, 0, {rows}
      {before}
      for x, 0, {columns}
        {body}
      end
      {after}
    end
    store32 b, out[0, 309]
    load32 b, memory[0]
    store32 b, out[4, 309]
    """)

  pixels = List.filled_by(1100 * 310, i => u8.wrap(i * i / 7))
  call = Call {
    sources: [Source { bytes: pixels, frame: Frame(1100, photo_rows) }],
    canvas: pixels,
    targets: [Frame(1100, 310)],
  }

  for version in [loaded, eagerly_shared(loaded)] { _ = call.compare_with_checked(version) }
}

test "rows that are cleared together act as they would one by one" {
  (before, body, after) = each(
    ("", "load8 a, photo[x, y]; store8 a, out[y, x]", ""),
    ("", "load8 a, photo[x, b]; store8 a, out[x, y]", "add b, b, 1"),
    ("move a, y", "store8 a, out[x, y]; add a, a, y", ""),
    ("move a, y", "load8 b, photo[x, y]; add a, a, b; store16 a, out[y, x]; move b, 0", ""),
    (
      "move a, 9",
      "load8 b, out[x, y]; mul a, a, b; add a, a, x; store8 a, out[x, y]; move b, 0",
      "",
    ),
    ("move a, 1; move b, y", "store8 b, out[x, y]; move b, a; load8 a, photo[x, y]", "move b, 0"),
    ("load8 a, out[3, y]", "store8 a, out[x, y]", ""),
    ("add b, y, 1", "load8 a, out[x, y]; store8 a, out[x + 1, b]", ""),
    ("", "add a, x, y; store8 x, out[a, 0]", ""),
    ("mul b, b, 3; add b, b, 1", "store8 b, out[x, y]", ""),
  )

  compare_nest(before, body, after)
}

test "work is only reordered where no pass could tell" {
  (before, body, rows, columns) = each(
    // Rows that collide.
    ("shl c, y, 1", "load8 a, out[x, y]; store8 a, out[x, c]", 40, 20),
    ("", "add a, x, y; store8 x, out[a, 0]", 3, 300),
    // A count that's stored to between its load and its store.
    (
      "",
      "load8 c, photo[x, y]; load8 a, out[c, 0]; store8 9, out[c, 0]; add a, a, 1; store8 a, out[c, 0]",
      3,
      20,
    ),
    // Stores that adjoin, under different conditions.
    ("", "shl a, x, 1; lt p, x, y; if p; store8 1, out[a, y]; end; store8 2, out[a + 1, y]", 9, 20),
    // A sweep that reads what it has just stored, and one that swaps its registers.
    ("move a, y", "store8 a, out[x, y]; load8 c, out[x, y]; mul a, c, 3", 9, 20),
    (
      "move a, y; move c, 99",
      "store8 a, out[x, y]; move b, a; move a, c; move c, b; move b, 0",
      9,
      20,
    ),
    // A row whose fuel depends on a pixel.
    ("load8 a, photo[1, y]; lt p, a, 99; if p; move a, 0; end", "store8 a, out[x, y]", 40, 20),
    // Threads can't have columns of the canvas, or write the memory.
    ("", "load8 a, photo[x, y]; store8 a, out[y, x]", 70, 20),
    (
      "",
      "load8 c, photo[x, y]; store8 c, out[x, y]; load8 a, memory[c]; add a, a, 1; store8 a, memory[c]",
      70,
      20,
    ),
    // One byte doesn't decide these, since the table moves, or a register outlives the loop.
    ("", "load8 a, photo[x, y]; load8 a, photo[a, y]; store8 a, out[x, y]", 60, 20),
    ("", "load8 b, photo[x, y]; store8 b, out[x, y]", 1, 1030),
  )

  compare_nest(before, body, if columns < 1000 { "move b, 0" } else { "" }, rows, columns)
}

test "a row sees what the one above stored through another target" {
  routine = shorthand.load(
    "target a b; int x y v; for y, 0, 100; for x, 0, 300;"
      + "load8 v, a[x, y]; add v, v, 1; store8 v, b[x, y]; end; end"
  )

  upper = Frame(300, 100)
  call = Call {
    canvas: List.filled(300 * 101, u8(0)),
    targets: [upper, Frame { ..upper, start: 300 }],
  }

  (found, outcome) = call.profile(routine)
  expect outcome.canvas == List.filled_by(300 * 101, at => u8(at / 300))
  expect found.report.fuel_used == 120_201
  expect figures(found.report) == [(0, 200, 0, 0), (1, 0, 0, 120_000)]
}

test "a short filter's rows run one by one if there are six, and side by side if there are eight" {
  (rows, fuel, expected): (Int, Int, List<(Int, Int, Int, Int)>) =
    each((6, 119_989, [(2, 0, 119_970, 0), (0, 18, 0, 0)]), (8, 159_985, [(0, 0, 0, 159_984)]))

  blend = "load8 v, photo[x, y]; add s, s, v; shr s, s, 1; store8 s, out[x, y]"
  setup = Setup { photo: Frame(4000, rows), out: Frame(4000, rows), level: 16, fuel: 1_000_000 }
  (found, canvas) = profile("for y, 0, {rows}; move s, 0; for x, 1, 4000; {blend}; end; end", setup)
  expect canvas == concat([[0, 8, 12, 14], List.filled(3996, u8(15))]).repeat(rows)
  expect found.report.fuel_used == fuel and figures(found.report) == expected
}

test "a count that's loaded once for a row is only added to once" {
  before = "load8 c, photo[0, y]; load8 a, out[c, 0]"
  compare_nest(before, "add b, a, 1; store8 b, out[c, 0]", "move b, 0")
}

test "a sum that was simplified away doesn't take its operands with it" {
  first = "shl a, x, 1; store8 0, out[a + 2, y]; store8 y, out[a + 3, y]"
  second = "store8 2, out[a + 3, y]; store8 y, out[a + 2, y]; store8 0, out[a + 1, y]"
  compare_nest("", "{first}; {second}; store8 y, out[a, y]", "")
}

test "the rows before a fault are all written" {
  compare_nest("", "load8 a, photo[x, y]; store8 a, out[x, y]", "", photo_rows: each(0..40))
}

test "a tall nest that's measured still faults in its last row" {
  text = """
    target out
    int x y row level
    bool p
    for y, 0, 70000
      lt p, y, 69999
      select row, p, y, 70000
      for x, 0, 8
        load8 level, out[x, row]
      end
    end
    """

  var canvas = List.filled(8 * 70_001, u8(0))
  expect shorthand.load(text).run([], edit canvas, [Frame(8, 70_000)], 1 << 30) fails Fault {
    instruction: 4,
    cause: :bad_load(_),
  }
}
