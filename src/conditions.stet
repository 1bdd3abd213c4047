// Groups passes that were made under about the same load and temperature. Repeating a pass checks
// its reading but adds no variety, however much the thermometer jitters.
import ./least_squares { Equations, Point }
import ./passes { Pass }

const load_ratio = 1.05       // between one group's loads and the next's
const temperature_step = 2.0  // in °C

// `load` and `temperature` are the means of the passes'.
pub data Condition { load: F64, temperature: F64, passes: List<Pass> }

// Adding 0 gives -0 the same bits as 0.
fn cell(position: F64) -> u64 { (position.floor() + 0.0).bits() }

pub fn of(passes: [Pass]) -> List<Condition> {
  var groups = Map<(u64, u64), Condition>()
  for pass in passes {
    key = (cell(pass.load.ln() / load_ratio.ln()), cell(pass.temperature / temperature_step))
    edit group = groups.get_or_insert(key, Condition { load: 0.0, temperature: 0.0, passes: [] })
    group.passes.push(pass)
    group.load += (pass.load - group.load) / F64(group.passes.size)
    group.temperature += (pass.temperature - group.temperature) / F64(group.passes.size)
  }

  groups.values()
}

// The equations of a fit in which each condition counts once. Only their leverages mean anything.
pub fn design(groups: [Condition]) -> Equations {
  Equations(groups.map(group => Point { x: group.load, t: group.temperature }))
}
