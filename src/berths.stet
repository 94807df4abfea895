// Chooses where each shared sea goes, so that the picture has few pontoons. The copies in a fold
// can share a sea only if it's offshore, and can each have their own only if those are inshore.
//
// No choice here can make a picture wrong, since the folds are found afresh in the graph that
// results.
import ./causality { CausalGraph }
import ./fold { Choices, Run }
import ./model { Variety }
import ./seas { Berth }
import ./sections

// A berth for each sea's junction, in the order of the junctions.
type Berths = Map<Size, Berth>

// The runs are those that the backbone falls into with these berths.
type Plan { berths: Berths, runs: List<Run> }

// For each sea's junction, the sections of its pontoons.
type Carried = Map<Size, List<Size>>

pub fn arranged(graph: CausalGraph, is_folded: Bool) -> CausalGraph {
  // No component is lost, repeated or changed.
  claim every variety: Variety {
    sections.graph_tally(result.links, variety) == sections.graph_tally(graph.links, variety)
  }

  shared = seas.shared_seas(graph)
  if shared.is_empty() { return graph }
  if not is_folded { return seas.rehomed(graph, all_in(:offshore, shared)) }

  // The trials are only a few, and go by each other's folds. So shorter folds along the way can
  // lead to a longer picture, and both ways of folding get their turn.
  carried = seas.pontoons_on(graph, shared)
  var trials = Trials { graph }
  by_plain = best_plan(shared, carried, berths => Plan { berths, runs: trials.folds(berths).plain })
  by_fewest =
    best_plan(shared, carried, berths => Plan { berths, runs: trials.folds(berths).fewest })
  refolded = Plan { ..by_plain, runs: trials.folds(by_plain.berths).fewest }
  seas.rehomed(
    graph,
    if by_fewest.cost() < refolded.cost() { by_fewest.berths } else { refolded.berths },
  )
}

fn best_plan(shared: [Size], carried: Carried, plan_for: fn(Berths) -> Plan) -> Plan {
  var best = plan_for(all_in(:offshore, shared))
  for limit in span_limits(carried) {
    berths = Map.of(
      shared,
      sea => (sea, if span(carried, sea) <= limit { Berth.inshore } else { :offshore }),
    )
    best.improve(plan_for(berths), carried, plan_for)
  }

  // A fold can be lost by moving floats to their pontoons, if an odd one moves into its first copy.
  // So as a last resort, if the whole picture would be longer for that, those floats stay put.
  as_built = plan_for(all_in(:as_built, shared))
  if best.is_longer(as_built) {
    best.improve(plan_for(all_in(:inshore, shared)), carried, plan_for)
  }

  if best.is_longer(as_built) { best.improve(as_built, carried, plan_for) }
  best
}

fn all_in(berth: Berth, shared: [Size]) -> Berths { Map.of(shared, sea => (sea, berth)) }

// Remembers the folds for each choice of berths, since the two turns mostly try the same ones.
type Trials { graph: read CausalGraph, tried: Map<List<Berth>, Choices> = Map() }

fn Trials.folds(edit self, berths: Berths) -> Choices {
  @tried.get_or_insert_by(berths.values(), () => {
    fold.choices(sections.cut(seas.rehomed(@graph, berths))[..seas.section_count(@graph)])
  })
}

fn Plan.is_longer(self, other: Plan) -> Bool {
  fold.drawn_count(@runs) > fold.drawn_count(other.runs)
}

// The sections that are drawn, and then the seas whose floats aren't with their pontoons.
fn Plan.cost(self) -> (Int, Int) {
  (fold.drawn_count(@runs), @berths.count((_, berth) => berth == :as_built))
}

// How many sections it is from a sea's first pontoon to its last.
fn span(carried: Carried, sea: Size) -> Int {
  pontoons = carried.get(sea) else []
  (some(first), some(last)) = (pontoons.min(), pontoons.max()) else panic("a sea has pontoons")
  last - first
}

// A sea that a fold repeats has a twin of the same span, and spans no more than one copy. A sea
// that three copies share spans at least two. So from each doubling of the span, it's enough to try
// the longest that two seas have.
fn span_limits(carried: Carried) -> List<Int> {
  spans = carried.map((sea, _) => span(carried, sea)).sorted()
  var limits = List<Int>(), shortest = 0
  for twins in spans.chunks_by(each => each) {
    if twins.size < 2 { continue }
    if twins[0] < 2 * shortest { _ = limits.pop() } else { shortest = twins[0] }
    limits.push(twins[0])
  }

  limits
}

// Takes the other plan's better folds, and then the whole of it if it's still shorter.
fn Plan.improve(edit self, other: Plan, carried: Carried, plan_for: fn(Berths) -> Plan) {
  berths = @with_folds_of(other, carried)
  if berths != @berths and berths != other.berths {
    mixed = plan_for(berths)
    if @is_longer(mixed) { self = mixed }
  }

  if @is_longer(other) { self = other }
}

// Where one of the other plan's folds draws fewer pontoons than this plan does along that stretch,
// its seas get the berths that they have there.
fn Plan.with_folds_of(self, other: Plan, carried: Carried) -> Berths {
  is_drawn = @runs.flat_map(run => List.filled_by(run.end - run.start, at => at < run.period))
  is_borrowed = other.runs.flat_map(run => {
    List.filled(run.end - run.start, run.period < is_drawn[run.start..run.end].count(each => each))
  })

  var berths = copy @berths
  for sea, berth in other.berths {
    if (carried.get(sea) else []).any(pontoon => is_borrowed[pontoon]) { berths[sea] = berth }
  }

  berths
}
