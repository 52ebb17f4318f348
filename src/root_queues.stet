// A search's roots that have a surplus, in a queue for each label.
//
// The queues are linked through the nodes. Most of the roots can pass through each of hundreds of
// labels, so queues with buffers of their own would each keep room for them all.
import ./forest { NodeId, no_node }

// `last` means nothing in an empty queue.
type Ends { first: NodeId = no_node, last: NodeId = no_node }

pub type RootQueues { by_label: List<Ends> = [], next: List<NodeId> }

pub fn RootQueues.new(node_count: Size) -> RootQueues {
  RootQueues { next: List.filled(node_count, no_node) }
}

pub fn RootQueues.is_empty_at(self, label: Size) -> Bool {
  label >= @by_label.size or @by_label[label].first == no_node
}

// The root mustn't be in any of the queues already.
pub fn RootQueues.push(edit self, label: Size, root: NodeId) {
  @by_label.grow_to(label + 1, Ends {})
  edit ends = @by_label[label]
  if ends.first == no_node { ends.first = root } else { @next[ends.last] = root }
  ends.last = root
  @next[root] = no_node
}

pub fn RootQueues.pop(edit self, label: Size) -> NodeId {
  require not @is_empty_at(label)

  root = @by_label[label].first
  @by_label[label].first = @next[root]
  root
}

pub fn RootQueues.clear(edit self) { @by_label.clear() }

test "each label's roots leave in the order that they came" {
  var queues = RootQueues(4)
  queues.push(2, 3)
  queues.push(0, 1)
  queues.push(2, 0)
  queues.push(2, queues.pop(0))
  expect List.filled_by(4, label => queues.is_empty_at(label)) == [true, true, false, true]
  expect List.filled_by(3, _ => queues.pop(2)) == [3, 0, 1]
  expect queues.is_empty_at(2)
}
