// Test passes, and the file that lists them.
import ./sheet { BadLine, Finite, Sheet }
import ./span { Span, is_span_of }

pub type Load = F64 where it.is_finite() and it >= 0.0

// One axle of known load rolling over the scale. Its line in the file identifies it.
pub data Pass {
  line: Int,
  load: Load,
  reading: Finite,
  temperature: Finite,
  speed: Finite,
  acceleration: Finite,
}

pub fn load_span(passes: [Pass]) -> Span {
  require not passes.is_empty()

  claim is_span_of(result, passes.map(pass => F64(pass.load)))

  Span.of(passes, pass => pass.load)
}

pub fn temperature_span(passes: [Pass]) -> Span {
  require not passes.is_empty()

  claim is_span_of(result, passes.map(pass => F64(pass.temperature)))

  Span.of(passes, pass => pass.temperature)
}

pub fn parse(text: Str) -> List<Pass> {
  var rows = Sheet(text, ["load", "reading", "temperature", "speed", "acceleration"])
  var passes = List<Pass>()
  while rows.next() {
    line = rows.line()
    load = Load.of(rows.number("load"))
      else fail BadLine { line, problem: "load can't be negative" }
    passes.push(Pass {
      line,
      load,
      reading: rows.number("reading"),
      temperature: rows.number("temperature"),
      speed: rows.number("speed"),
      acceleration: rows.number("acceleration"),
    })
  }

  passes
}
