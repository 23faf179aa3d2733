// Routines that are costly to load. A plan is largest where one instruction makes many values, so
// these cross each kind of work with each way that blocks multiply it.
import ../tests/shorthand { series }

// A routine that has this code over and over, up to the limit.
pub data Shape { name: Text, code: Text, data_size: Size = 0 }

pub fn Shape.bytecode(self, limit: Size) -> List<u8> {
  text = "source photo; target out; memory {@data_size}; param int m n; param bool p;"
    + "int x y a b c d zero last;"
    + series(200, k => "int r{k}")
    + ";{@code}".repeat(limit / (@code.count(";") + 1))

  var bytes = shorthand.bytecode(text)

  // The assembler would take more memory for this much data than loading does.
  bytes.store_le32(10, u32(@data_size))
  bytes.replace_range(14, 14, List.filled(@data_size, u8(7)))
  bytes
}

// Each kind has about `size` instructions, in pieces that can be divided between two branches. `a`
// is far below 0, so no two offsets share a column.
fn kinds_of_work(size: Size) -> List<(Text, List<Text>)> {
  [
    ("stores", List.filled_by(size, k => "store8 x, out[a + {4 * k}, x]")),
    ("joined stores", List.filled_by(size, k => "store8 a, out[a + {2 * k - k % 2}, x]")),
    ("lookups", List.filled_by(size, k => "load8 b, photo[a + {4 * k}, b]")),
    ("channels", List.filled_by(size / 2, k => "load8 b, photo[a + {k}, x]; store8 b, out[b, b]")),
    ("divisions", List.filled_by(size, _ => "div b, b, n")),
    ("handovers", List.filled_by(size, k => "mul r{k % 200}, r{(k + 1) % 200}, r{k % 200}")),
    ("short loops", List.filled_by(size / 2, _ => "for b, 0, 7; end")),
  ]
}

fn kinds_of_branch(work: [Text]) -> List<(Text, Text)> {
  (first, second) = (work[..work.size / 2].join(";"), work[work.size / 2..].join(";"))
  [
    ("no if", "{first}; {second}"),
    ("an if and an else", "if p; {first}; else; {second}; end"),
    ("nested ifs", "{first};" + "if p;".repeat(12) + second + "; end".repeat(12)),
  ]
}

// The body is unrolled `outer * inner` times.
fn kinds_of_loop(body: Str, outer: Size, inner: Size) -> List<(Text, Text)> {
  unrolled = "for c, 0, {outer}; for d, 0, {inner}; sub a, a, 4000; {body}; end; end"

  // Only the loop of rows knows that this is short, so no smaller plan uses up the unrolling.
  decoy = "add last, x, zero; for c, x, last; end"
  [
    ("a simple loop", "for x, 0, n; load8 a, photo[x, 0]; {unrolled}; end"),
    (
      "rows",
      "for y, 0, m; move zero, 0; for x, 0, n; {decoy}; mul a, y, y; move b, x; {unrolled}; end; end",
    ),
  ]
}

pub fn all() -> List<Shape> {
  stores = series(16, k => "store8 x, out[a + {4 * k}, x]")
  short_loop = "for c, 0, 9; sub a, a, 1000; if p; {stores}; end; end"
  guarded = "for x, 0, n; load8 a, photo[x, 0]; {short_loop}; end"
  var found: List<Shape> = [
    Shape { name: "stores under an if", code: guarded },
    Shape { name: "stores under an if, with much data", code: guarded, data_size: 100_000_000 },
    Shape { name: "nests", code: "for y, 0, 9; for x, 0, 9; store8 x, out[x, y]; end; end" },
    Shape { name: "empty loops", code: "for x, m, n; end" },
    Shape { name: "tiny loops", code: "for x, m, n; load8 a, out[a, x]; end" },
  ]

  for (outer, inner) in [(1, 1), (1, 2), (1, 3), (1, 7), (2, 5), (2, 7), (4, 7)] {
    // A simple loop makes at most 1,024 values, and nested ifs make many for each instruction.
    for unrolled_size in [120, 820, 980] {
      size = unrolled_size / (outer * inner)
      for (work_name, work) in kinds_of_work(size) {
        for (branch_name, body) in kinds_of_branch(work) {
          for (loop_name, code) in kinds_of_loop(body, outer, inner) {
            name = "{work_name} ({size} by {outer * inner}) under {branch_name} in {loop_name}"
            found.push(Shape { name, code })
          }
        }
      }
    }
  }

  found
}
