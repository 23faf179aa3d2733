fn span(low: i32, high: i32) -> Span { Span { low, high } }

const byte = Span { low: 0, high: 255 }

test "the spans of common index arithmetic are tight" {
  expect result_span(:mul, byte, span(4, 4)) == span(0, 1020)
  expect result_span(:sub, span(255, 255), byte) == byte
  expect result_span(:shr, byte, span(4, 4)) == span(0, 15)
  expect result_span(:shl, byte, span(2, 2)) == span(0, 1020)
  expect result_span(:ushr, anything, span(24, 24)) == byte
  expect result_span(:bit_and, anything, span(255, 255)) == byte
  expect result_span(:bit_xor, byte, span(0, 9)) == byte
  expect result_span(:div, span(0, 765), span(3, 3)) == byte
  expect result_span(:rem, span(0, 999), span(256, 256)) == byte
  expect result_span(:min, result_span(:max, anything, span(0, 0)), span(255, 255)) == byte
}

test "a result that may overflow could be anything" {
  expect result_span(:add, span(0, i32.max_value()), span(0, 1)) == anything
  expect result_span(:mul, span(0, 4), span(1 << 30, 1 << 30)) == anything
}

test "a line that wraps could be anything, even if it ends where it began" {
  line = Line { first: 0, step: 1 << 30 }
  expect line.span(2) == span(0, 1 << 30)
  expect line.at(4) == 0 and line.span(5) == anything
  expect Line { first: 9, step: -3 }.span(4) == span(0, 9)
}

const edges: List<i32> = [i32.min_value(), -65_536, -5, -1, 0, 1, 3, 31, 256, i32.max_value()]

test "every result is in its span, at the edges of the range" {
  operation = each(Operation.all)
  spans = edges.flat_map(low => edges.filter(high => low <= high).map(high => span(low, high)))
  for left in spans {
    for right in spans {
      found = result_span(operation, left, right)
      for a in edges.filter(a => left.has(a)) {
        for b in edges.filter(b => right.has(b) and (b != 0 or not operation.divides())) {
          expect found.has(operation.apply(a, b))
        }
      }
    }
  }
}

test "a plane's span is that of its corners, unless it wraps" {
  plane = Plane { first: 10, step: 4, row_step: -3 }
  expect plane.at(2, 5) == 24 and plane.span(3, 6) == span(4, 30)
  expect Plane { first: 0, step: 1 << 30, row_step: 1 << 30 }.span(2, 2) == anything
}
