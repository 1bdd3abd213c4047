import random
import ./analysis
import ./fit_report
import ./made_up { at, recommended, with_noise }

fn table_of(all: [Pass], rules_text: Str) -> Text {
  applied = rules.parse(rules_text)
  of(all, applied, analysis.of(all, applied).outcome)
}

expect table_of([], "speed > 0")
  == "line,load,reading,temperature,speed,acceleration,fitted,error,weight,status,broken_rules\n"

test "broken rules have the report's wording and order, and are quoted only where needed" {
  (rules_text, cell) = each(
    ("speed < 30  # in the yard\nspeed > 0\nspeed < 20", "speed < 30; speed < 20"),
    ("speed < 30\nspeed < 30", "speed < 30; speed < 30"),
    ("slow, km/h: speed < 30", `"slow, km/h: speed < 30"`),
    (`"slow": speed < 30`, `"""slow"": speed < 30"`),
    ("-slow: speed < 30", "-slow: speed < 30"),
    ("slow:\tspeed < 30", "slow:\u{fffd}speed < 30"),
  )
  expect table_of(at([(3000.0, 0.0)]), rules_text)
    == "{header}2,3000,6300,0,40,0,,,,excluded,{cell}\n"
}

// Works out a pass's row from just its motion and the printed report.
fn row_from_report(pass: Pass, printed: Str) -> List<Text> {
  motion: List<Text> = ["{pass.speed}", "{pass.acceleration}"]
  for line in printed.lines() {
    words: List<Text> = line.words().map(word => "{word}")
    if words.size >= 7 and words[0] == "{pass.line}" {
      return words[..4] + motion + words[4..7] + [words.get(7) else "used", ""]
    }
  }

  broken = printed.lines()
    .filter(line => line.starts_with("  line {pass.line}: "))
    .map(line => line.split('"').get(1) else panic("the rule is quoted"))
  logged: List<Text> = ["{pass.line}", "{pass.load}", "{pass.reading}", "{pass.temperature}"]
  status = if broken.is_empty() { "unfitted" } else { "excluded" }
  logged + motion + ["", "", "", status, broken.join("; ")]
}

// A good plan in any order and any unit, which may be cut short, with a few faulty passes.
fn faulty_passes(edit rng: random.Rng) -> List<Pass> {
  var all = with_noise(at(recommended), 20.0, edit rng)
  rng.shuffle(edit all)
  if rng.below(4) == 0 { all.truncate(rng.below(all.size)) }
  unit = [1.0, 0.001, 1000.0][rng.below(3)]
  for index, edit pass in all {
    pass.line = 2 + 3 * index
    pass.load = passes.Load(pass.load * unit)
    match rng.below(40) {
      0 => pass.speed = 212.5
      1 => pass = Pass { ..pass, speed: -0.5, acceleration: -6.5 }
      2 => pass.reading = 65_535.0
      3 => pass.temperature = 85.0
      4 => pass.load = passes.Load(pass.load * 100.0)
      5 => pass = Pass { ..pass, reading: 1e308, temperature: 1e9 }
      else => {}
    }
  }

  all
}

test "the table has each pass once, in order, and every cell agrees with the report" {
  set_time_limit(120s)
  applied = rules.parse("steady, m/s²: abs(acceleration) <= 3\nspeed > 0\nspeed <= 130\n")
  var rng = random.new(1), seen = Set<Text>()
  for _ in 0..30 {
    all = faulty_passes(edit rng)
    found = analysis.of(all, applied)
    printed = fit_report.of(all, applied, found)
    rows = csv.rows(of(all, applied, found.outcome), ',')
    expect rows[1..] == all.map(pass => row_from_report(pass, printed))
    for cells in rows { seen.extend(cells) }
  }

  for cell in ["excluded", "unfitted", "used", "wild", "isolated", "overflow"] {
    expect seen.has(cell)
  }
}
