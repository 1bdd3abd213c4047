// The technician's rules for possible motion and temperature, and the file that states them.
import ./passes { Pass }
import ./sheet { BadLine, Finite }

pub table Quantity | spelling: Str {
  speed            | "speed"
  acceleration     | "acceleration"
  abs_speed        | "abs(speed)"
  abs_acceleration | "abs(acceleration)"
  temperature      | "temperature"
}

// A sign comes before any shorter one that it starts with, since the parser takes the first match.
pub table Comparison | sign: Str {
  at_most            | "<="
  at_least           | ">="
  below              | "<"
  above              | ">"
}

// Something that's true of every possible pass. `wording` is the rule as the technician wrote it.
pub data Rule { wording: Text, quantity: Quantity, comparison: Comparison, limit: Finite }

pub fn Quantity.of(self, pass: Pass) -> F64 {
  match self {
    :speed => pass.speed
    :acceleration => pass.acceleration
    :abs_speed => pass.speed.abs()
    :abs_acceleration => pass.acceleration.abs()
    :temperature => pass.temperature
  }
}

pub fn Rule.allows(self, pass: Pass) -> Bool {
  value = @quantity.of(pass)
  match @comparison {
    :at_most => value <= @limit
    :at_least => value >= @limit
    :below => value < @limit
    :above => value > @limit
  }
}

// Reads "QUANTITY SIGN NUMBER", which may come after a name and a colon.
fn parse_rule(wording: Str) -> Rule? {
  (name, after_name) = wording.cut(':')

  // It would hide a rule.
  if after_name is not none and (name.has('<') or name.has('>')) { return none }

  statement = (after_name else wording).trim()
  quantity = try Quantity.all.first_where(known => statement.starts_with(known.spelling))
  rest = statement.trim_prefix(quantity.spelling).trim()
  comparison = try Comparison.all.first_where(known => rest.starts_with(known.sign))
  limit = try rest.trim_prefix(comparison.sign).trim().to_float()
  Rule { wording, quantity, comparison, limit: try Finite.of(limit) }
}

// Reads one rule from each line. A # starts a comment.
pub fn parse(text: Str) -> List<Rule> {
  var rules = List<Rule>()
  for index, line in text.trim_prefix("\u{feff}").lines() {
    // If lines ended with a CR alone, one comment would hide every rule after it.
    if line.trim().has('\r') {
      fail BadLine { line: index + 1, problem: "a CR isn't followed by an LF" }
    }

    wording = line.cut('#').0.trim()
    if wording.is_empty() { continue }
    rules.push(parse_rule(wording) else fail not_a_rule(index + 1))
  }

  rules
}

fn not_a_rule(line: Int) -> BadLine {
  quantities = Quantity.all.map(quantity => quantity.spelling).join(", ")
  signs = Comparison.all.map(comparison => comparison.sign).join(" ")
  BadLine { line, problem: "a rule is one of {quantities}, then one of {signs}, then a number" }
}
