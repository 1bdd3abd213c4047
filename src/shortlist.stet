// Narrows the passes down to those that a fit can rest on.
//
// A pass whose reading disagrees with the rest is wild. Four other kinds go by where a pass lies,
// and not by its reading. The report calls the first three "isolated".
// - A far pass is one of a few whose temperatures are well outside the others' range, by
//   README.md's rule. far.stet takes those out first, so they never reach a shortlist.
// - A lone pass has so much leverage, by its load or its temperature, that no other could show it
//   to be wild. Those go before the first fit, and after each.
// - A remote pass is at one of the outermost temperatures, which leave a corner of the range open.
//   Those go after a fit, and only if that closes the corner.
// - A stray has already been set aside, for any reason, and alone stretches the range. This only
//   affects what a refusal asks for.
import ./conditions
import ./passes { Pass }
import ./robust { Consensus }
import ./span { Span }
import ./variety

// A pass with more leverage than this drags the fit along, whatever its reading is.
const max_lone_leverage = 0.9

// The share of the passes that may be given up to narrow the range to one that the rest can cover.
const max_remote_share = 0.25

// A stray lies further than this share of the other passes' range outside it.
const stray_margin = 0.1

// Why a surviving pass got no weight: it disagrees with the rest, or is too far from them to check.
pub type Doubt = wild | isolated

pub data SetAside { pass: Pass, doubt: Doubt }

// Each pass is in one of the two lists. Those that were set aside are in the order of their lines.
pub type Shortlist { pub readonly kept: List<Pass>, pub readonly set_aside: List<SetAside> = [] }

// Why the narrowing stopped.
pub type Ending =
  | agreed(Consensus)    // The passes that are kept are just those that this fit trusts.
  | disputed(Consensus)  // The passes that are kept can't show which of them are wild.
  | no_fit               // Too few are kept, or no believable fit suits most of them.

pub fn left_out(passes: [Pass], kept: [Pass], doubt: Doubt) -> List<SetAside> {
  kept_lines = Set.of(kept.map(pass => pass.line))
  passes.filter(pass => not kept_lines.has(pass.line)).map(pass => SetAside { pass, doubt })
}

pub fn merged(some_passes: [SetAside], others: [SetAside]) -> List<SetAside> {
  (some_passes + others).sorted_by(each => each.pass.line)
}

// Leaves out each pass that's so far from all the others that none would show it to be wild.
// Taking one away can strand another, so this goes on until every pass that's left has a check.
fn without_lone_passes(passes: [Pass]) -> List<Pass> {
  var groups = conditions.of(passes)
  while not groups.is_empty() {
    equations = conditions.design(groups)
    count = groups.size
    groups.retain(group => {
      group.passes.size > 1
        or equations.leverage(group.load, group.temperature) <= max_lone_leverage
    })

    if groups.size == count { break }
  }

  groups.flat_map(group => group.passes)
}

// Passes at a remote temperature that aren't a far group can still stretch the range until its
// corners are open. If the rest have variety enough without them, this leaves them out. No other
// gap is closed that way: cutting the ends off lockstep only makes its jitter look like variety.
fn without_remote_passes(passes: [Pass]) -> List<Pass> {
  if variety.gaps(passes) is not [:open_corners(_)] { return copy passes }

  middle = passes.map(pass => F64(pass.temperature)).sorted()[passes.size / 2]
  var groups = conditions.of(passes).sorted_by(group => (group.temperature - middle).abs())
  loop {
    _ = groups.pop()
    rest = groups.flat_map(group => group.passes)
    if F64(passes.size - rest.size) > max_remote_share * F64(passes.size) { return copy passes }
    if variety.gaps(rest).is_empty() { return rest }
  }
}

// Sorting keeps the order of the file from affecting the fit.
pub fn Shortlist.new(passes: [Pass]) -> Shortlist {
  Shortlist { kept: passes.sorted_by(pass => (pass.load, pass.temperature, pass.reading)) }
}

fn Shortlist.keep_only(edit self, take kept: List<Pass>, doubt: Doubt) {
  @set_aside = merged(@set_aside, left_out(@kept, kept, doubt))
  @kept = kept
}

// Fits the passes and sets some aside, in turn.
pub fn Shortlist.narrow(edit self) -> Ending {
  claim if result is :agreed(consensus) { identical(@kept, consensus.trusted_passes()) }

  @keep_only(without_lone_passes(@kept), :isolated)
  while @kept.size >= variety.min_trusted_passes {
    consensus = robust.fit(@kept) else return :no_fit
    if not consensus.disputed.is_empty() { return :disputed(consensus) }

    @keep_only(consensus.trusted_passes(), :wild)
    checked = without_lone_passes(without_remote_passes(@kept))
    if checked.size == @kept.size { return :agreed(consensus) }

    // The isolated passes have had a say in this fit, so fit again without them.
    @keep_only(checked, :isolated)
  }

  :no_fit
}

// The range of all the values but the highest and the lowest, with a margin.
fn inner_span(passes: [Pass], value: pure fn(Pass) -> F64) -> Span {
  values = passes.map(value).sorted()
  inner = Span { low: values[1], high: values[values.size - 2] }
  margin = stray_margin * inner.width()
  Span { low: inner.low - margin, high: inner.high + margin }
}

// The strays among all the `passes`, if their range has open corners.
pub fn Shortlist.strays(self, passes: [Pass]) -> List<SetAside> {
  if variety.gaps(passes) is not [:open_corners(_)] { return [] }

  loads = inner_span(passes, pass => pass.load)
  temperatures = inner_span(passes, pass => pass.temperature)
  @set_aside.filter(each => {
    not loads.has(each.pass.load) or not temperatures.has(each.pass.temperature)
  })
}
