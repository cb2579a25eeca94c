// Why a diagram keeps its meaning as the store grows, and why no set has two diagrams.
part of diagrams

// More nodes don't change what a group means.
proof fn meaning_is_kept(nodes: [Node], earlier: [Node], group: Group, point: [Int]) {
  require extends(nodes, earlier), is_among(group, earlier.size)
  claim has(nodes, group, point) == has(earlier, group, point)
  decreases if group is :node(position) { position + 1 } else { 0 }

  if group is :node(position) {
    node = earlier[position]
    if is_among(node.at_most, position) { meaning_is_kept(nodes, earlier, node.at_most, point) }
    if is_among(node.above, position) { meaning_is_kept(nodes, earlier, node.above, point) }
  }
}

proof fn meanings_are_kept(nodes: [Node], earlier: [Node]) {
  require extends(nodes, earlier)
  claim every group: Group, point: [Int] {
    if is_among(group, earlier.size) { has(nodes, group, point) == has(earlier, group, point) }
  } by {
    if is_among(group, earlier.size) { meaning_is_kept(nodes, earlier, group, point) }
  }
}

spec fn top(nodes: [Node], group: Group) -> Node? {
  if group is :node(position) { nodes.get(position) } else { none }
}

spec fn starts_at(nodes: [Node], group: Group, variable: Int, bound: Int) -> Bool {
  top(nodes, group) is some(node) and node.variable == variable and node.bound == bound
}

// The group asks nothing that comes before this variable and bound.
spec fn starts_from(nodes: [Node], group: Group, variable: Int, bound: Int) -> Bool {
  node = top(nodes, group) else return true
  node.variable > variable or node.variable == variable and node.bound >= bound
}

// The group only asks about later variables.
spec fn starts_after(nodes: [Node], group: Group, variable: Int) -> Bool {
  node = top(nodes, group) else return true
  node.variable > variable
}

spec fn starts_no_earlier(nodes: [Node], group: Group, other: Group) -> Bool {
  node = top(nodes, other) else return group is not :node(_)
  starts_from(nodes, group, node.variable, node.bound)
}

spec fn is_ordered(nodes: [Node], node: Node) -> Bool {
  starts_after(nodes, node.at_most, node.variable)
    and starts_from(nodes, node.above, node.variable, node.bound + 1)
}

// What the group comes to for the lowest values of its first variable, or of an earlier one.
spec fn lower_part(nodes: [Node], group: Group, variable: Int) -> Group {
  if top(nodes, group) is some(node) and node.variable == variable { node.at_most } else { group }
}

spec fn upper_part(nodes: [Node], group: Group, variable: Int, bound: Int) -> Group {
  if top(nodes, group) is some(node) and starts_at(nodes, group, variable, bound) {
    node.above
  } else {
    group
  }
}

spec fn is_redundant(nodes: [Node], node: Node) -> Bool {
  lower_part(nodes, node.above, node.variable) == node.at_most
}

spec fn height(group: Group) -> Int {
  if group is :node(position) { position + 1 } else { 0 }
}

// A group can't tell apart two values that are both below all of its bounds.
proof fn ignores_change(store: Store, group: Group, point: [Int], variable: Size, to: Int) {
  require variable < point.size, is_among(group, store.nodes.size)
  require starts_from(store.nodes, group, variable, max(point[variable], to))
  claim has(store.nodes, group, point.with_item_at(variable, to)) == has(store.nodes, group, point)
  decreases height(group)

  if top(store.nodes, group) is some(node) {
    ignores_change(store, node.at_most, point, variable, to)
    ignores_change(store, node.above, point, variable, to)
  }
}

// Finds a point that's in just one of two groups. At the first bound that either asks about, they
// differ on one side or the other, or else a node would be redundant or stored twice.
pub spec fn Store.point_between(self, a: Group, b: Group) -> [Int] {
  opaque

  require is_among(a, @nodes.size), is_among(b, @nodes.size), a != b
  claim is_inside(@domains, result) and has(@nodes, a, result) != has(@nodes, b, result)
  decreases height(a) + height(b)

  first = if starts_no_earlier(@nodes, b, a) { a } else { b }
  node = top(@nodes, first) else return @domains.map(domain => domain.low)
  Node { variable, bound, .. } = node
  (a_lower, b_lower) = (lower_part(@nodes, a, variable), lower_part(@nodes, b, variable))
  if a_lower != b_lower {
    point = @point_between(a_lower, b_lower)
    proof ignores_change(self, a_lower, point, variable, bound)
    proof ignores_change(self, b_lower, point, variable, bound)
    return point.with_item_at(variable, bound)
  }

  a_upper = upper_part(@nodes, a, variable, bound)
  b_upper = upper_part(@nodes, b, variable, bound)
  point = @point_between(a_upper, b_upper)
  if point[variable] > bound { return point }
  proof ignores_change(self, a_upper, point, variable, bound + 1)
  proof ignores_change(self, b_upper, point, variable, bound + 1)
  point.with_item_at(variable, bound + 1)
}
