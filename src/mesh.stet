// Solves for the heights of nodes that observations tie together. It knows nothing of marks.
//
// At the solution, each free node is at the weighted mean of the heights that its neighbors give
// it. So we remove the nodes one at a time, and replace each with the ties that it implies between
// its neighbors. Then we put them back in reverse, and take those means. This is Gaussian
// elimination on the normal equations, except that a weight is never subtracted, so it stays
// accurate when a very short section meets a very long one.
//
// The same removals give the equivalent lengths, which say how well a result is checked.
import ./real { Real, from_decimal, whole }
import ./survey { Length, Meters }

// The node that's held at 0. Any other is free, or if it has no ties, is left at 0 too.
pub const datum: Size = 0

// An estimate of how far one node is above another, in meters. That's `weighted_rise / weight`, so
// adding two ties gives their weighted mean.
type Tie<R: Real> { weight: R, weighted_rise: R }

fn Tie.empty() -> Tie<R> { Tie { weight: whole<R>(0), weighted_rise: whole<R>(0) } }

fn Tie.add(edit self, weight: R, weighted_rise: R) {
  @weight = @weight.plus(weight)
  @weighted_rise = @weighted_rise.plus(weighted_rise)
}

pub type Mesh<R: Real> {
  ties: List<Map<Size, Tie<R>>>,  // for each node, how far it is above each of its neighbors
  removed: List<Size> = [],       // the free nodes, in the order that they were removed
}

pub fn Mesh.new(node_count: Size) -> Mesh<R> {
  Mesh { ties: List.filled(node_count, Map<Size, Tie<R>>()) }
}

// Adds an observation that `to` is `rise` above `from`.
pub fn Mesh.observe(edit self, from: Size, to: Size, rise: Meters, length: Length) {
  if from == to { return }  // This can't move anything.

  weight = whole<R>(1).over(from_decimal(length))
  weighted_rise = weight.times(from_decimal(rise))
  @ties[to].get_or_insert(from, Tie.empty()).add(weight, weighted_rise)
  @ties[from].get_or_insert(to, Tie.empty()).add(weight, weighted_rise.negated())
}

// This comes after the last observation, and before `offsets` or `spans`. Taking the node with the
// fewest neighbors first adds few ties, and none along a line of sections.
pub fn Mesh.remove_free_nodes(edit self) {
  var is_waiting = List.filled_by(@ties.size, node => node != datum and @ties[node].size > 0)
  var queue = Heap<(Size, Size)>()
  for node, is_free in is_waiting {
    if is_free { queue.push((@ties[node].size, node), (a, b) => a < b) }
  }

  while queue.pop((a, b) => a < b) is some((neighbor_count, node)) {
    // A node is queued again whenever its ties change, so this entry may be out of date.
    if not is_waiting[node] or neighbor_count != @ties[node].size { continue }
    @remove(node)
    is_waiting[node] = false
    @removed.push(node)
    for neighbor, _ in @ties[node] {
      if neighbor != datum {
        queue.push((@ties[neighbor].size, neighbor), (a, b) => a < b)
      }
    }
  }
}

// Ties each pair of the node's neighbors together in its place. The node keeps its own ties, which
// give its height once theirs are known.
fn Mesh.remove(edit self, node: Size) {
  star = @ties[node].map((neighbor, tie) => (neighbor, tie))
  total_weight = @total_weight(node)
  for (neighbor, near) in star {
    edit ties = @ties[neighbor]
    _ = ties.swap_remove(node)
    for (other, far) in star {
      if other == neighbor { continue }
      weight = near.weight.times(far.weight)
      weighted_rise =
        near.weight.times(far.weighted_rise).minus(far.weight.times(near.weighted_rise))
      edit tie = ties.get_or_insert(other, Tie.empty())
      tie.add(weight.over(total_weight), weighted_rise.over(total_weight))
    }
  }
}

fn Mesh.total_weight(self, node: Size) -> R {
  var total = whole<R>(0)
  for _, tie in @ties[node] { total = total.plus(tie.weight) }
  total
}

// Puts the nodes back in reverse, and returns how far each is above the datum, in meters.
pub fn Mesh.offsets(self) -> List<R> {
  var offsets = List.filled(@ties.size, whole<R>(0))
  for node in reverse @removed {
    var total = Tie<R>.empty()
    for neighbor, tie in @ties[node] {
      total.add(tie.weight, tie.weight.times(offsets[neighbor]).plus(tie.weighted_rise))
    }

    offsets[node] = total.weighted_rise.over(total.weight)
  }

  offsets
}

// For each node, its equivalent length to the datum, and to each neighbor that it had when it was
// removed. That covers every link's two ends, and every pair of one node's neighbors.
pub type Spans<R: Real> { lengths: List<Map<Size, R>> }

pub fn Spans.between(self, node: Size, other: Size) -> R {
  if node == other { return whole<R>(0) }
  @lengths[node].get(other) else @lengths[other].get(node) else panic("the two nodes were tied")
}

// Puts the nodes back in reverse. An equivalent length is the variance of a height difference, and
// a node is at the weighted mean of its neighbors, with a variance of one over its total weight. So
// its length to another node is that variance, plus the mean of its neighbors' lengths to that one,
// minus half the mean of their lengths to each other.
pub fn Mesh.spans(self) -> Spans<R> {
  var spans = Spans { lengths: List.filled(@ties.size, Map<Size, R>()) }
  for node in reverse @removed {
    total_weight = @total_weight(node)
    var shares = @ties[node].map((neighbor, tie) => (neighbor, tie.weight.over(total_weight)))
    if not @ties[node].has(datum) { shares.push((datum, whole<R>(0))) }

    var means = List.filled(shares.size, whole<R>(0))
    var common = whole<R>(1).over(total_weight)
    for at, (neighbor, share) in shares {
      for earlier, (other, other_share) in shares[..at] {
        length = spans.between(neighbor, other)
        means[at] = means[at].plus(other_share.times(length))
        means[earlier] = means[earlier].plus(share.times(length))
      }

      // So far this mean only covers the earlier neighbors, so each pair is counted once.
      common = common.minus(share.times(means[at]))
    }

    for at, (neighbor, _) in shares { spans.lengths[node][neighbor] = common.plus(means[at]) }
  }

  spans
}
