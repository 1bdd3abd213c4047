// The lowest and the highest of some values.

pub data Span { low: F64, high: F64 }

pub fn Span.of<T>(items: [T], value: pure fn(T) -> F64) -> Span {
  require not items.is_empty()

  claim any item in items { identical(value(item), result.low) }
  claim any item in items { identical(value(item), result.high) }
  claim every item in items { not (value(item) < result.low or value(item) > result.high) }

  var low = value(items[0]), high = low
  for item in items {
    if value(item) < low { low = value(item) }
    if value(item) > high { high = value(item) }
  }

  Span { low, high }
}

// Is this span just the lowest and the highest of the values?
pub spec fn is_span_of(span: Span, values: [F64]) -> Bool {
  (every value in values { span.low <= value <= span.high })
    and (any value in values { value == span.low })
    and (any value in values { value == span.high })
}

pub fn Span.has(self, value: F64) -> Bool { @low <= value <= @high }
pub fn Span.width(self) -> F64 { @high - @low }

// Halving first keeps these two finite for any finite span.
pub fn Span.middle(self) -> F64 { @low / 2.0 + @high / 2.0 }
pub fn Span.radius(self) -> F64 { @high / 2.0 - @low / 2.0 }

expect Span.of([3.0, -1.0, 7.0], x => x) == Span { low: -1.0, high: 7.0 }
expect Span { low: F64.min_value(), high: F64.max_value() }.radius() == F64.max_value()
