// Chooses where each shared sea goes, so that the picture has few pontoons. The copies in a fold
// can share a sea only if it's offshore, and can each have their own only if those are inshore.
//
// No choice here can make a picture wrong, since the folds are found afresh in the graph that
// results.
import ./causality { CausalGraph }
import ./fold { FoldSearch, Foldings, Run }
import ./model { Variety }
import ./seas { Berth }
import ./sections

// A berth for each sea's junction, in the order of the junctions.
type Berths = Map<Size, Berth>

// One choice of berths, and the runs that a search then folds the backbone into.
type Berthing { berths: Berths, runs: List<Run> }

// For each sea's junction, the sections of its pontoons.
type Carried = Map<Size, List<Size>>

pub fn arranged(graph: CausalGraph, is_folded: Bool) -> CausalGraph {
  // No component is lost, repeated or changed.
  claim every variety: Variety {
    sections.graph_tally(result.links, variety) == sections.graph_tally(graph.links, variety)
  }

  shared = seas.shared_seas(graph)
  if shared.is_empty() { return graph }
  if not is_folded { return seas.rehomed(graph, all_in(:offshore, shared)) }

  var trials = Trials { graph, shared, carried: seas.pontoons_on(graph, shared) }
  seas.rehomed(graph, trials.best_berths())
}

fn all_in(berth: Berth, shared: [Size]) -> Berths { Map.of(shared, sea => (sea, berth)) }

// Tries berths for a graph's shared seas. It remembers the folds for each choice, since the two
// searches for folds mostly lead it to the same ones.
type Trials {
  graph: read CausalGraph,
  shared: [Size],
  carried: Carried,
  tried: Map<List<Berth>, Foldings> = Map(),
}

// Each search leads the trials in turn, for the reason that `FoldSearch` gives. Where they end up
// is judged by the folds that would be drawn, and `short` comes first, so it wins a tie.
fn Trials.best_berths(edit self) -> Berths {
  finalists = FoldSearch.all.map(search => @berthing(@led_by(search), :fewest))
  finalists.min_by(finalist => finalist.cost())?.berths else panic("there's a search")
}

// The best berths of a few trials, going by this search's folds.
fn Trials.led_by(edit self, search: FoldSearch) -> Berths {
  var best = @berthing(all_in(:offshore, @shared), search)
  for limit in span_limits(@carried) {
    berths = Map.of(
      @shared,
      sea => (sea, if span(@carried, sea) <= limit { Berth.inshore } else { :offshore }),
    )
    @improve(edit best, berths, search)
  }

  // A fold can be lost by moving floats to their pontoons, if an odd one moves into its first copy.
  // So as a last resort, if the whole picture would be longer for that, those floats stay put.
  as_built = @berthing(all_in(:as_built, @shared), search)
  if best.is_longer(as_built) { @improve(edit best, all_in(:inshore, @shared), search) }
  if best.is_longer(as_built) { @improve(edit best, as_built.berths, search) }
  best.berths
}

// Tries other berths. `best` takes their better folds, and then all of them if that's still
// shorter.
fn Trials.improve(edit self, edit best: Berthing, take berths: Berths, search: FoldSearch) {
  other = @berthing(berths, search)
  mixed_berths = best.with_folds_of(other, @carried)
  if mixed_berths != best.berths and mixed_berths != other.berths {
    mixed = @berthing(mixed_berths, search)
    if best.is_longer(mixed) { best = mixed }
  }

  if best.is_longer(other) { best = other }
}

fn Trials.berthing(edit self, take berths: Berths, search: FoldSearch) -> Berthing {
  foldings = @tried.get_or_insert_by(berths.values(), () => {
    fold.foldings(sections.cut(seas.rehomed(@graph, berths))[..seas.section_count(@graph)])
  })

  Berthing { berths, runs: foldings.by(search) }
}

fn Berthing.is_longer(self, other: Berthing) -> Bool {
  fold.drawn_count(@runs) > fold.drawn_count(other.runs)
}

// The sections that are drawn, and then the seas whose floats aren't with their pontoons.
fn Berthing.cost(self) -> (Int, Int) {
  (fold.drawn_count(@runs), @berths.count((_, berth) => berth == :as_built))
}

// Where one of the other's folds draws fewer pontoons than this one does along that stretch, its
// seas get the berths that they have there.
fn Berthing.with_folds_of(self, other: Berthing, carried: Carried) -> Berths {
  is_drawn = @runs.flat_map(run => List.filled_by(run.end - run.start, at => at < run.period))
  is_borrowed = other.runs.flat_map(run => {
    List.filled(run.end - run.start, run.period < is_drawn[run.start..run.end].count(each => each))
  })

  var berths = copy @berths
  for sea, berth in other.berths {
    if (carried.get(sea) else []).any(pontoon => is_borrowed[pontoon]) { berths[sea] = berth }
  }

  berths
}

// How many sections it is from a sea's first pontoon to its last.
fn span(carried: Carried, sea: Size) -> Int {
  pontoons = carried.get(sea) else []
  (some(first), some(last)) = (pontoons.min(), pontoons.max()) else panic("a sea has pontoons")
  last - first
}

// A sea that a fold repeats has a twin of the same span, and spans no more than one copy. A sea
// that three copies share spans at least two. So from each doubling of the span, it's enough to try
// the longest that two seas have.
fn span_limits(carried: Carried) -> List<Int> {
  spans = carried.map((sea, _) => span(carried, sea)).sorted()
  var limits = List<Int>(), shortest = 0
  for twins in spans.chunks_by(each => each) {
    if twins.size < 2 { continue }
    if twins[0] < 2 * shortest { _ = limits.pop() } else { shortest = twins[0] }
    limits.push(twins[0])
  }

  limits
}
