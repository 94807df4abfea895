// Groups a bridge's points into the rigid bodies that its struts make of them.
import ./model { Model }

// A node is on a body that's free to move, or it's driven by the motion at this position in the
// model, or it stands still with the ground.
pub type Footing = free(Size) | driven(Size) | still

// A strut or a motion, by its position in the model, and the node that it holds to an earlier one.
pub data Tie { component: Size, held: Size, holder: Size }

// There's a footing for each node, and each tie comes after the one that holds its holder.
pub data Bodies { free_count: Size, footings: List<Footing>, ties: List<Tie> }

// The bridge mustn't have a conflict, so that its struts and motions make no loop.
pub fn of(bridge: Model) -> Bodies {
  claim are_rigid(bridge, result.ties)

  node_count = bridge.points.size + 1
  var ties_at = List.filled(node_count, List<Tie>())
  for at, component in bridge.components {
    invariant every own in ties_at { are_rigid(bridge, own) }

    if component.kind.element != :speed_source { continue }
    (one, other) = component.nodes()
    ties_at[one].push(Tie { component: at, held: other, holder: one })
    ties_at[other].push(Tie { component: at, held: one, holder: other })
  }

  var footings = List<Footing>.filled(node_count, :still), is_found = List.filled(node_count, false)
  var ties = List<Tie>(), free_count: Size = 0
  for start in 0..node_count {
    if is_found[start] { continue }
    is_found[start] = true
    if start > 0 {
      footings[start] = :free(free_count)
      free_count += 1
    }

    var pending = copy ties_at[start]
    while pending.pop() is some(tie) {
      invariant are_rigid(bridge, ties) and are_rigid(bridge, pending)

      if is_found[tie.held] { panic("a loop of struts and motions is a conflict") }
      is_found[tie.held] = true
      is_motion = bridge.components[tie.component].kind == :motion
      footings[tie.held] = if is_motion { :driven(tie.component) } else { footings[tie.holder] }
      ties.push(tie)
      pending.append(ties_at[tie.held].filter(next => next.component != tie.component))
    }
  }

  Bodies { free_count, footings, ties }
}

// Each tie is a strut or a motion.
spec fn are_rigid(bridge: Model, ties: [Tie]) -> Bool {
  every tie in ties {
    bridge.components.get(tie.component) is some(component) and component.kind is :strut | :motion
  }
}
