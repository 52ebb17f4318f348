// The search for the best pit at one price. It finds a maximum flow by the lowest-label pseudoflow
// algorithm (Hochbaum, 2008), and can be stopped, narrowed and resumed.
//
// A tree of blocks with a surplus looks for a block that it needs in a tree with a deficit, and
// pays toward it. When no surplus can reach a deficit, the trees with a surplus are the pit.
import ./bounds { Bounds }
import ./forest { Forest, NodeId, no_node }
import ./grid { max_blocks }
import ./model { Model, Price, max_metal, max_price, score_scale }
import ./pit { Proposal }
import ./root_queues { RootQueues }

// A lower limit on the number of arcs from a block to a deficit. Labels never fall from a root
// toward its leaves, and a root with a deficit has the label 0.
type Label = i32

const decided: Label = -1  // the label of a block that the bounds have taken out of the search

// Kept rock is a deficit that all the metal in the richest model couldn't pay off. So no pit takes
// it, or any block that needs it.
const kept_score = -i128(100 * max_price * max_metal) * max_blocks * score_scale

fn search_score(model: Model, node: NodeId, price: Price) -> i128 {
  if model.is_kept[node] { kept_score } else { model.score(node, price) }
}

pub type Search {
  pub readonly price: Price,
  pub readonly undecided: List<NodeId>,  // the blocks that are still being searched
  forest: Forest,
  labels: List<Label>,
  label_counts: List<Int> = [],
  roots: RootQueues,      // the roots that have a surplus
  lowest: Label = 0,      // No root with a surplus has a lower label.
  // Whatever its walls, no bench has more than 40,000 steps, one for each column within reach.
  next_steps: List<u16>,  // for each block, the first basic step that's untried at its label
  effort_left: Int = 0,
}

pub fn Search.new(model: Model, price: Price, bounds: Bounds) -> Search {
  size = model.blocks.size
  var search = Search {
    price,
    undecided: List<NodeId>(),
    forest: Forest(size),
    labels: List<Label>.filled(size, decided),
    roots: RootQueues(size),
    next_steps: List<u16>.filled(size, 0),
  }

  for index, block in model.blocks {
    if bounds.verdict(block.at) is none { search.undecided.push(i32(index)) }
  }

  search.restart_labels(model)
  search
}

// Drops the blocks that tighter bounds decide. The flow among the others is kept.
pub fn Search.narrow(edit self, model: Model, bounds: Bounds) {
  dropped = @undecided.filter(node => bounds.verdict(model.blocks[node].at) is not none)
  if dropped.is_empty() { return }

  for node in dropped {
    @forest.isolate(node)
    @labels[node] = decided
  }

  @undecided.retain(node => @labels[node] != decided)
  @restart_labels(model)
}

// Dropping a block can leave a deficit anywhere, so no label from before that can be relied on.
fn Search.restart_labels(edit self, model: Model) {
  @forest.reweigh(@undecided, node => search_score(model, node, @price))

  for node in @undecided {
    @labels[node] = 0
    @next_steps[node] = 0
  }

  @roots.clear()
  for node in @undecided {
    if @forest.has_surplus(node) { @roots.push(0, node) }
  }

  @label_counts = [@undecided.size]
  @lowest = 0
}

// Searches on until it has looked at about `effort` blocks. Returns true if the pit has been found.
pub fn Search.advance(edit self, model: Model, effort: Int) -> Bool {
  @effort_left = effort
  var new_surpluses = List<NodeId>()
  while @effort_left > 0 {
    root = @take_lowest_root() else return true
    if @find_needed_block(model, root) is some((lower, upper)) {
      @effort_left -= @forest.merge(lower, upper, edit new_surpluses)
      while new_surpluses.pop() is some(node) { @enqueue(node) }
    } else {
      @enqueue(root)
    }
  }

  false
}

// The best pit and the flow that shows it, once `advance` has returned true. `bounds` are the
// last that the search was given.
pub fn Search.proposal(self, model: Model, bounds: Bounds) -> Proposal {
  var outline = bounds.inner
  for node in @undecided {
    if @labels[node] >= @lowest { outline.dig_to(model.blocks[node].at) }
  }

  Proposal { outline, payments: @forest.payments() }
}

fn Search.enqueue(edit self, root: NodeId) {
  @roots.push(@labels[root], root)
  @lowest = min(@lowest, @labels[root])
}

// Returns none if no surplus can reach a deficit, because there are none or a label between them
// is unused. The pit is then the blocks whose labels are `lowest` or more.
fn Search.take_lowest_root(edit self) -> NodeId? {
  while @lowest < @label_counts.size and @roots.is_empty_at(@lowest) { @lowest += 1 }
  if @lowest == @label_counts.size { return none }
  if @lowest > 0 and @label_counts[@lowest - 1] == 0 { return none }
  @roots.pop(@lowest)
}

// Walks the nodes that share the root's label, and returns one of them with a block that it needs
// whose label is one less. Each branch that has no such node is relabeled on the way.
fn Search.find_needed_block(edit self, model: Model, root: NodeId) -> (NodeId, NodeId)? {
  label = @labels[root]
  var node = root
  loop {
    if label > 0 and @scan_cone(model, node, label - 1) is some(upper) { return (node, upper) }

    var next = @first_with_label(@forest.first_child(node), label)
    while next == no_node {
      @relabel(node)
      if node == root { return none }
      next = @first_with_label(@forest.next_sibling(node), label)
      node = @forest.parent(node)
    }

    node = next
  }
}

fn Search.scan_cone(edit self, model: Model, node: NodeId, wanted: Label) -> NodeId? {
  (at, grid) = (model.blocks[node].at, model.grid)
  steps = model.steps[at.bench]
  for index in Int(@next_steps[node])..steps.size {
    step = steps[index]
    @effort_left -= 1
    if not (0 <= at.x + step.dx < grid.width and 0 <= at.y + step.dy < grid.length) { continue }

    upper = node + step.dx + (step.dy - step.up * grid.length) * grid.width
    if @labels[upper] == wanted {
      @next_steps[node] = u16(index)
      return i32(upper)
    }
  }

  @next_steps[node] = u16(steps.size)
  none
}

fn Search.first_with_label(edit self, sibling: NodeId, label: Label) -> NodeId {
  var node = sibling
  while node != no_node and @labels[node] != label {
    node = @forest.next_sibling(node)
    @effort_left -= 1
  }

  node
}

fn Search.relabel(edit self, node: NodeId) {
  label = @labels[node] + 1
  if label == @label_counts.size { @label_counts.push(0) }
  @label_counts[label - 1] -= 1
  @label_counts[label] += 1
  @labels[node] = label
  @next_steps[node] = 0
  @effort_left -= 1
}
