// The orders to replace a server, and how far each has got.
import ./cluster { Cluster }
import ./protocol { Side }

pub type Stage = waiting | copying | done

pub type Orders {
  // Both lists have the oldest first.
  pub readonly given: List<Side> = [],    // all that weren't ignored
  pub readonly waiting: List<Side> = [],  // those that haven't had their swap
}

pub fn Orders.new() -> Orders { Orders {} }

// Takes an order, unless the server has one that's unfinished.
pub fn Orders.give(edit self, side: Side, cluster: Cluster) {
  if @latest_stage(side, cluster) is not :done { return }
  @given.push(side)
  @waiting.push(side)
}

pub fn Orders.mark_swapped(edit self, side: Side) { @waiting.retain(each => each != side) }

pub fn Orders.are_done(self, cluster: Cluster) -> Bool {
  Side.all.all(side => @latest_stage(side, cluster) is :done)
}

// Returns the stage of the order at this position in `given`.
pub fn Orders.stage(self, index: Size, cluster: Cluster) -> Stage {
  side = @given[index]
  if @given[index + 1..].has(side) { :done } else { @latest_stage(side, cluster) }
}

fn Orders.latest_stage(self, side: Side, cluster: Cluster) -> Stage {
  if @waiting.has(side) { return :waiting }
  if cluster.server(side).disk.is_new() { :copying } else { :done }
}
