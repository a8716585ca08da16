// A list of numbers that keeps track of its least one.

// The second half of `nodes` is the list. From 1 on, node n of the first half is the lesser of
// nodes 2n and 2n + 1, so node 1 is the least of all.
pub type MinTree { nodes: List<Size> }
  claim @nodes.size >= 2 and @nodes.size % 2 == 0
  claim every at in 1..@nodes.size / 2 { is_right(@nodes, at) }

spec fn is_right(nodes: [Size], at: Int) -> Bool {
  require 1 <= at < nodes.size / 2

  nodes[at] == min(nodes[2 * at], nodes[2 * at + 1])
}

pub fn MinTree.new(items: [Size]) -> MinTree {
  require not items.is_empty()
  claim result.items() == items

  var nodes = List.filled(items.size, Size(0))
  nodes.extend(items)
  for at in reverse 1..items.size { nodes[at] = min(nodes[2 * at], nodes[2 * at + 1]) }

  MinTree { nodes }
}

pub fn MinTree.items(self) -> [Size] { @nodes[@nodes.size / 2..] }

pub fn MinTree.set(edit self, index: Size, item: Size) {
  require index < @items().size
  claim @items() == (old self).items().with_item_at(index, item)

  var at = @nodes.size / 2 + index
  @nodes[at] = item
  while at > 1 {
    invariant every other in 1..@nodes.size / 2 { other == at / 2 or is_right(@nodes, other) }

    at /= 2
    @nodes[at] = min(@nodes[2 * at], @nodes[2 * at + 1])
  }
}

pub fn MinTree.least(self) -> Size {
  claim @items().has(result) and every item in @items() { result <= item }

  prove every at in 1..@nodes.size { @nodes[1] <= @nodes[at] }
  proof comes_from_an_item(self, 1)
  @nodes[1]
}

proof fn comes_from_an_item(tree: MinTree, at: Int) {
  require 1 <= at < tree.nodes.size
  decreases tree.nodes.size - at
  claim tree.items().has(tree.nodes[at])

  if at < tree.nodes.size / 2 {
    comes_from_an_item(tree, 2 * at)
    comes_from_an_item(tree, 2 * at + 1)
  }
}
