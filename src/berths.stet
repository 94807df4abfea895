// Chooses where each shared sea goes, so that the picture has few pontoons. The copies in a fold
// can share a sea only if it's offshore, and can each have their own only if those are inshore.
//
// No choice here can make a picture wrong, since the folds are found afresh in the graph that
// results.
import ./causality { CausalGraph }
import ./fold { Run }
import ./model { Variety }
import ./seas { Berth }
import ./sections

// A berth for each sea's junction, and the runs that the backbone then falls into.
type Plan { berths: Map<Size, Berth>, runs: List<Run> }

// For each sea's junction, the sections of its pontoons.
type Carried = Map<Size, List<Size>>

pub fn arranged(graph: CausalGraph, is_folded: Bool) -> CausalGraph {
  // No component is lost, repeated or changed.
  claim every variety: Variety {
    sections.graph_tally(result.links, variety) == sections.graph_tally(graph.links, variety)
  }

  shared = seas.shared_seas(graph)
  if shared.is_empty() { return graph }
  offshore = all_in(:offshore, shared)
  if not is_folded { return seas.rehomed(graph, offshore) }

  carried = seas.pontoons_on(graph, shared)
  var best = Plan(graph, offshore)
  for limit in span_limits(carried) {
    berths = Map.of(
      shared,
      sea => (sea, if span(carried, sea) <= limit { Berth.inshore } else { :offshore }),
    )
    best.improve(Plan(graph, berths), graph, carried)
  }

  // A fold can be lost by moving floats to their pontoons, if an odd one moves into its first copy.
  // So as a last resort, if the whole picture would be longer for that, those floats stay put.
  as_built = Plan(graph, all_in(:as_built, shared))
  if best.is_longer(as_built) {
    best.improve(Plan(graph, all_in(:inshore, shared)), graph, carried)
  }

  if best.is_longer(as_built) { best.improve(as_built, graph, carried) }
  seas.rehomed(graph, best.berths)
}

fn all_in(berth: Berth, shared: [Size]) -> Map<Size, Berth> { Map.of(shared, sea => (sea, berth)) }

fn Plan.new(graph: CausalGraph, take berths: Map<Size, Berth>) -> Plan {
  backbone = sections.cut(seas.rehomed(graph, berths))[..seas.section_count(graph)]
  Plan { berths, runs: fold.folded(backbone) }
}

fn Plan.is_longer(self, other: Plan) -> Bool {
  @runs.sum(run => run.period) > other.runs.sum(run => run.period)
}

// How many sections it is from a sea's first pontoon to its last.
fn span(carried: Carried, sea: Size) -> Int {
  pontoons = carried.get(sea) else []
  (some(first), some(last)) = (pontoons.min(), pontoons.max()) else panic("a sea has pontoons")
  last - first
}

// A sea that a fold repeats has a twin of the same span, and spans no more than one copy. A sea
// that three copies share spans at least two. So from each doubling of the span, it's enough to try
// the longest that two seas have.
fn span_limits(carried: Carried) -> List<Int> {
  spans = carried.map((sea, _) => span(carried, sea)).sorted()
  var limits = List<Int>(), shortest = 0
  for twins in spans.chunks_by(each => each) {
    if twins.size < 2 { continue }
    if twins[0] < 2 * shortest { _ = limits.pop() } else { shortest = twins[0] }
    limits.push(twins[0])
  }

  limits
}

// Takes the other plan's better folds, and then the whole of it if it's still shorter.
fn Plan.improve(edit self, other: Plan, graph: CausalGraph, carried: Carried) {
  berths = @with_folds_of(other, carried)
  if berths != @berths and berths != other.berths {
    mixed = Plan(graph, berths)
    if @is_longer(mixed) { self = mixed }
  }

  if @is_longer(other) { self = other }
}

// Where one of the other plan's folds draws fewer pontoons than this plan does along that stretch,
// its seas get the berths that they have there.
fn Plan.with_folds_of(self, other: Plan, carried: Carried) -> Map<Size, Berth> {
  is_drawn = @runs.flat_map(run => List.filled_by(run.end - run.start, at => at < run.period))
  is_borrowed = other.runs.flat_map(run => {
    List.filled(run.end - run.start, run.period < is_drawn[run.start..run.end].count(each => each))
  })

  var berths = copy @berths
  for sea, berth in other.berths {
    if (carried.get(sea) else []).any(pontoon => is_borrowed[pontoon]) { berths[sea] = berth }
  }

  berths
}
