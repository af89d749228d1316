// The orders to replace a machine, and how far each has got.
import ./cluster { Cluster }
import ./protocol { Node, Side }

pub type Stage = waiting | copying | done | failed

pub type Orders {
  // Both lists have the oldest first.
  pub readonly given: List<Node> = [],    // all that weren't ignored
  pub readonly waiting: List<Node> = [],  // those that haven't had their swap
  failed: Set<Size> = Set(),              // positions in `given`
}

pub fn Orders.new() -> Orders { Orders {} }

// Takes an order, unless the machine has one that's unfinished. But if that one's new machine has
// crashed while it's copying, that order fails, and this one is taken.
pub fn Orders.give(edit self, node: Node, is_crashed: Bool, cluster: Cluster) {
  stage = @latest_stage(node, cluster)
  if stage is :copying and is_crashed {
    @failed.add(@given.find_last_where(each => each == node) else panic("no order brought it"))
  } else if stage is not :done {
    return
  }

  @given.push(node)
  @waiting.push(node)
}

pub fn Orders.mark_swapped(edit self, node: Node) {
  // The other orders keep their places.
  claim @is_ahead(:a, :b) == (old @is_ahead(:a, :b) and node is not :server(_))
  claim @is_ahead(:b, :a) == (old @is_ahead(:b, :a) and node is not :server(_))

  @waiting.retain(each => each != node)
}

// Says whether both servers have an order waiting, and the first one's is the older.
pub fn Orders.is_ahead(self, first: Side, second: Side) -> Bool {
  @waiting.find(:server(first)) is some(one)
    and @waiting.find(:server(second)) is some(other)
    and one < other
}

pub fn Orders.are_done(self, cluster: Cluster) -> Bool {
  @waiting.is_empty() and Side.all.all(side => @latest_stage(:server(side), cluster) is :done)
}

// Returns the stage of the order at this position in `given`.
pub fn Orders.stage(self, index: Size, cluster: Cluster) -> Stage {
  if @failed.has(index) { return :failed }
  node = @given[index]
  if @given[index + 1..].has(node) { :done } else { @latest_stage(node, cluster) }
}

fn Orders.latest_stage(self, node: Node, cluster: Cluster) -> Stage {
  if @waiting.has(node) { return :waiting }
  if node is :server(side) and cluster.server(side).disk.is_new() { :copying } else { :done }
}
