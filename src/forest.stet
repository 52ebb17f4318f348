// A flow between blocks, kept as a forest as in Hochbaum's pseudoflow algorithm.
//
// Flow is money that a block pays toward removing one in its cone, and any amount may be paid.
// Only a node and its parent have flow between them, so a forest takes no memory for each arc.
//
// Nodes are numbered as the grid's blocks are, so of two linked nodes the upper has the lower
// number.

pub type NodeId = i32

pub const no_node: NodeId = -1

type Node {
  // The total score of this node and its descendants. That's what it pays a parent that's above
  // it, or if negative, what it's paid by a parent that's below it. A root's is its tree's surplus.
  mass: i128 = 0,
  parent: NodeId = no_node,
  first_child: NodeId = no_node,
  next_sibling: NodeId = no_node,
  previous_sibling: NodeId = no_node,
}

// The flow on one arc.
pub data Payment { lower: Size, upper: Size, amount: i128 }

pub type Forest { nodes: List<Node> }

// Every node starts as a tree of its own, with no flow.
pub fn Forest.new(size: Size) -> Forest { Forest { nodes: List.filled(size, Node {}) } }

pub fn Forest.parent(self, node: NodeId) -> NodeId { @nodes[node].parent }

pub fn Forest.first_child(self, node: NodeId) -> NodeId { @nodes[node].first_child }

pub fn Forest.next_sibling(self, node: NodeId) -> NodeId { @nodes[node].next_sibling }

pub fn Forest.has_surplus(self, node: NodeId) -> Bool {
  @nodes[node].parent == no_node and @nodes[node].mass > 0
}

pub fn Forest.payments(self) -> List<Payment> {
  var payments = List<Payment>()
  for index, node in @nodes {
    if node.parent == no_node { continue }
    parent = Int(node.parent)
    payments.push(
      if parent < index {
        Payment { lower: index, upper: parent, amount: node.mass }
      } else {
        Payment { lower: parent, upper: index, amount: -node.mass }
      }
    )
  }

  payments
}

// Hangs the tree of `lower` from `upper`, which is in another tree, and sends its surplus toward
// that tree's root. Each root that this leaves with a new surplus is added to `new_surpluses`.
// Returns the number of nodes that it visited.
pub fn Forest.merge(
  edit self,
  lower: NodeId,
  upper: NodeId,
  edit new_surpluses: List<NodeId>,
) -> Int {
  // Turn the path from `lower` to its root around, without changing any flow.
  var node = lower, new_parent = upper, mass: i128 = 0, visits = 1
  loop {
    old_parent = @nodes[node].parent
    if old_parent != no_node { @detach(node) }
    @attach(node, new_parent)
    old_mass = replace(edit @nodes[node].mass, mass)
    if old_parent == no_node { return visits + @push(node, old_mass, edit new_surpluses) }

    (node, new_parent, mass) = (old_parent, node, -old_mass)
    visits += 1
  }
}

// Takes a node out of the forest. Call `reweigh` before the forest is used again.
pub fn Forest.isolate(edit self, node: NodeId) {
  if @nodes[node].parent != no_node { @detach(node) }
  while @nodes[node].first_child != no_node { @detach(@nodes[node].first_child) }
}

// Works out the masses of `members`, which have to be whole trees. A branch keeps its link, and so
// the work that went into finding it, unless its money would now have to flow downward.
pub fn Forest.reweigh(edit self, members: [NodeId], score_of: fn(NodeId) -> i128) {
  for node in members { @nodes[node].mass = score_of(node) }

  var top_down = members.filter(node => @nodes[node].parent == no_node), done = 0
  while done < top_down.size {
    var child = @nodes[top_down[done]].first_child
    while child != no_node {
      top_down.push(child)
      child = @nodes[child].next_sibling
    }

    done += 1
  }

  for node in reverse top_down {
    Node { mass, parent, .. } = @nodes[node]
    if parent == no_node { continue }
    if @has_valid_flow(node) { @nodes[parent].mass += mass } else { @detach(node) }
  }
}

fn Forest.push(edit self, start: NodeId, surplus: i128, edit new_surpluses: List<NodeId>) -> Int {
  var node = start, amount = surplus, visits = 1
  loop {
    (parent, old_mass) = (@nodes[node].parent, @nodes[node].mass)
    @nodes[node].mass += amount
    if parent == no_node {
      if old_mass <= 0 and @has_surplus(node) { new_surpluses.push(node) }
      return visits
    }

    // A branch can only refund what its parent had paid for it. It splits off with the rest.
    if not @has_valid_flow(node) {
      @detach(node)
      new_surpluses.push(node)
      amount = -old_mass
    }

    node = parent
    visits += 1
  }
}

// Money only ever flows from a lower block to an upper one.
fn Forest.has_valid_flow(self, child: NodeId) -> Bool {
  Node { mass, parent, .. } = @nodes[child]
  if parent < child { mass >= 0 } else { mass <= 0 }
}

fn Forest.attach(edit self, child: NodeId, parent: NodeId) {
  sibling = replace(edit @nodes[parent].first_child, child)
  if sibling != no_node { @nodes[sibling].previous_sibling = child }
  @nodes[child].parent = parent
  @nodes[child].next_sibling = sibling
  @nodes[child].previous_sibling = no_node
}

fn Forest.detach(edit self, child: NodeId) {
  Node { parent, next_sibling, previous_sibling, .. } = @nodes[child]
  if next_sibling != no_node { @nodes[next_sibling].previous_sibling = previous_sibling }
  if previous_sibling == no_node {
    @nodes[parent].first_child = next_sibling
  } else {
    @nodes[previous_sibling].next_sibling = next_sibling
  }

  @nodes[child].parent = no_node
}
