// Sets of respondents, stored as decision diagrams.
//
// A respondent is a point, with a whole number for each variable. Each node asks whether a variable
// is at most some bound. Along any path the (variable, bound) pairs increase, no node is redundant
// and none is stored twice. So a set has one diagram, however it was built, and two groups are the
// same people just when they're `==`.
part proofs/diagrams

import ./forms { Span }

// A set of points. It only has a meaning in the store that made it.
pub type Group = nobody | everybody | node(Size)

// `at_most` has the points whose variable is at most the bound, and `above` has the others.
pub data Node { variable: Size, bound: Int, at_most: Group, above: Group }

pub type Operation = both | either | without

// The work would pass the store's limit.
pub data TooLarge {}

// The store has room for the nodes of this many tasks that reach the limit. That bounds its memory,
// and a few large tasks still leave room for the rest.
const tasks_that_fit = 16

// Even a full store allows a task this many steps, so that large tasks can't crowd out simple ones.
pub const simple_task_steps = 100

pub type Store {
  nodes: List<Node> = [],
  positions: Map<Node, Size> = Map(),
  known: Map<(Operation, Group, Group), Group> = Map(),
  pub readonly limit: Size,
  pub readonly steps_left: Size,                // Of the latest task's allowance.
  pub readonly domains: ProofOnly<List<Span>>,  // The values that each variable can have.
}
  // A node comes after its children.
  claim every position, node in @nodes {
    is_among(node.at_most, position) and is_among(node.above, position)
  }
  claim every node, position in @positions { @nodes.get(position) == node }
  // None is stored twice, is redundant or is out of order, and each divides its variable's domain.
  claim every position, node in @nodes { @positions.get(node) == position }
  claim every node in @nodes { is_ordered(@nodes, node) and not is_redundant(@nodes, node) }
  claim every node in @nodes { divides(@domains, node.variable, node.bound) }
  // A remembered result is right.
  claim every key, group in @known { is_result(@nodes, key.0, key.1, key.2, group) }

fn is_among(group: Group, node_count: Int) -> Bool {
  if group is :node(position) { position < node_count } else { true }
}

// No task takes more than `limit` steps, each of which makes a node at most.
pub fn Store.new(limit: Size, take domains: ProofOnly<List<Span>>) -> Store {
  Store { limit, steps_left: limit, domains }
}

pub spec fn Store.owns(self, group: Group) -> Bool { is_among(group, @nodes.size) }

pub spec fn Store.has(self, group: Group, point: [Int]) -> Bool { has(@nodes, group, point) }

// Each of the earlier store's groups is still here, and has the same points.
pub spec fn Store.preserves(self, earlier: Store) -> Bool {
  extends(@nodes, earlier.nodes)
    and @domains == earlier.domains
    and every group: Group, point: [Int] {
      if earlier.owns(group) { @has(group, point) == earlier.has(group, point) }
    }
}

pub fn Store.size(self) -> Size { @nodes.size }

pub fn Store.node(self, position: Size) -> Node { @nodes[position] }

// Runs a task with a fresh allowance of steps. Returns none, and drops the task's nodes, if it's
// too large.
pub fn Store.attempt<T>(edit self, task: fn(edit Store) -> T fails TooLarge) -> T? {
  room = max(@limit * tasks_that_fit - @nodes.size, simple_task_steps)
  @attempt_within(min(@limit, room), task)
}

// Allows the task its steps however full the store is, so the caller should drop its nodes after.
pub fn Store.attempt_within<T>(
  edit self,
  steps: Size,
  task: fn(edit Store) -> T fails TooLarge,
) -> T? {
  size = @nodes.size
  @known = Map()
  @steps_left = steps
  task(edit self) catch TooLarge {} {
    @shrink_to(size)
    return none
  }
}

// Goes back to an earlier `size()`. Groups that were made since then mustn't be used again.
pub fn Store.shrink_to(edit self, size: Size) {
  claim @nodes.size == min(size, old @nodes.size) and (old self).preserves(self)

  @known = Map()
  while @nodes.size > size and @nodes.pop() is some(node) { @positions.swap_remove(node) }
  proof meanings_are_kept(old @nodes, @nodes)
}

// Returns the points whose variable is at most the bound.
pub fn Store.at_most(edit self, variable: Size, bound: Int) -> Group {
  proved require divides(@domains, variable, bound)
  claim @preserves(old self)
  claim if succeeds {
    @owns(result)
      and every point: [Int] { @has(result, point) == (value(point, variable) <= bound) }
  }

  @take_step()
  @add(Node { variable, bound, at_most: :everybody, above: :nobody })
}

pub fn Store.both(edit self, a: Group, b: Group) -> Group {
  claim @preserves(old self)
  claim if succeeds { is_result(@nodes, :both, a, b, result) }

  @combine(:both, a, b)
}

pub fn Store.either(edit self, a: Group, b: Group) -> Group {
  claim @preserves(old self)
  claim if succeeds { is_result(@nodes, :either, a, b, result) }

  @combine(:either, a, b)
}

pub fn Store.without(edit self, a: Group, b: Group) -> Group {
  claim @preserves(old self)
  claim if succeeds { is_result(@nodes, :without, a, b, result) }

  @combine(:without, a, b)
}

// Lists tend to be in the order of their variables. Working backward then adds each group on top of
// the result so far, without rebuilding it.
pub fn Store.all_of(edit self, groups: [Group]) -> Group {
  proved require groups.all(group => @owns(group))
  claim @preserves(old self)
  claim if succeeds {
    @owns(result) and every point: [Int] {
      @has(result, point) == every group in groups { (old self).has(group, point) }
    }
  }

  var all: Group = :everybody
  for index, group in reverse groups {
    invariant @preserves(old self), @owns(all)
    invariant every point: [Int] {
      @has(all, point) == every i in index..groups.size { (old self).has(groups[i], point) }
    }

    all = @both(group, all)
  }

  all
}

pub fn Store.any_of(edit self, groups: [Group]) -> Group {
  proved require groups.all(group => @owns(group))
  claim @preserves(old self)
  claim if succeeds {
    @owns(result) and every point: [Int] {
      @has(result, point) == any group in groups { (old self).has(group, point) }
    }
  }

  var found: Group = :nobody
  for group in reverse groups { found = @either(group, found) }

  found
}

fn Store.combine(edit self, operation: Operation, a: Group, b: Group) -> Group {
  require is_among(a, @nodes.size), is_among(b, @nodes.size)
  claim @preserves(old self)
  claim if succeeds { is_result(@nodes, operation, a, b, result) }

  merged: Group? = @merge(operation, a, b) catch TooDeep {} | TooLarge {} { none }
  proof meanings_are_kept(@nodes, old @nodes)
  merged else fail TooLarge {}
}

fn Store.merge(edit self, operation: Operation, a: Group, b: Group) -> Group {
  max_depth 4096  // Keeps the recursion within the stack.
  proved require is_among(a, @nodes.size), is_among(b, @nodes.size)
  claim extends(@nodes, old @nodes) and @domains == old @domains
  claim if succeeds { is_result(@nodes, operation, a, b, result) }

  if shortcut(operation, a, b) is some(group) { return group }
  if @known.get((operation, a, b)) is some(group) { return group }

  @take_step()
  (variable, bound) = @first_split(a, b)
  (a_at_most, a_above) = @split(a, variable, bound)
  (b_at_most, b_above) = @split(b, variable, bound)
  spec at_start = @nodes
  at_most = @merge(operation, a_at_most, b_at_most)
  spec after_first = @nodes
  above = @merge(operation, a_above, b_above)
  spec after_second = @nodes
  group = @add(Node { variable, bound, at_most, above })
  proof meanings_are_kept(after_first, at_start)
  proof meanings_are_kept(after_second, after_first)
  proof meanings_are_kept(@nodes, after_second)
  prove is_result(@nodes, operation, a, b, group)
  @known[(operation, a, b)] = group
  group
}

fn shortcut(operation: Operation, a: Group, b: Group) -> Group? {
  match operation {
    :both if a == b or a == :nobody or b == :everybody => a
    :both if b == :nobody or a == :everybody => b
    :either if a == b or a == :everybody or b == :nobody => a
    :either if b == :everybody or a == :nobody => b
    :without if a == b or a == :nobody or b == :everybody => :nobody
    :without if b == :nobody => a
    else => none
  }
}

fn Store.take_step(edit self) {
  if @steps_left == 0 { fail TooLarge {} }
  @steps_left -= 1
}

// Returns the earliest variable and bound that either group asks about.
fn Store.first_split(self, a: Group, b: Group) -> (Size, Int) {
  proved require is_among(a, @nodes.size), is_among(b, @nodes.size)
  claim starts_from(@nodes, a, result.0, result.1) and starts_from(@nodes, b, result.0, result.1)
  claim starts_at(@nodes, a, result.0, result.1) or starts_at(@nodes, b, result.0, result.1)

  match (a, b) {
    (:node(x), :node(y)) => min(@nodes[x].rank(), @nodes[y].rank())
    (:node(x), _) | (_, :node(x)) => @nodes[x].rank()
    else => panic("two groups without nodes always have a shortcut")
  }
}

fn Node.rank(self) -> (Size, Int) { (@variable, @bound) }

// Returns what the group comes to when the variable is at most the bound, and when it's above.
fn Store.split(self, group: Group, variable: Size, bound: Int) -> (Group, Group) {
  proved require is_among(group, @nodes.size)
  claim is_among(result.0, @nodes.size) and is_among(result.1, @nodes.size)
  claim if starts_from(@nodes, group, variable, bound) {
    result.0 == lower_part(@nodes, group, variable)
      and starts_after(@nodes, result.0, variable)
      and starts_from(@nodes, result.1, variable, bound + 1)
  }

  claim every point: [Int] {
    has(@nodes, group, point)
      == has(@nodes, if value(point, variable) <= bound { result.0 } else { result.1 }, point)
  }

  :node(position) = group else return (group, group)
  node = @nodes[position]
  if node.variable != variable or node.bound < bound { return (group, group) }
  (node.at_most, if node.bound == bound { node.above } else { group })
}

fn Store.add(edit self, node: Node) -> Group {
  proved require is_among(node.at_most, @nodes.size), is_among(node.above, @nodes.size)
  proved require is_ordered(@nodes, node), divides(@domains, node.variable, node.bound)
  claim @preserves(old self) and @owns(result)
  claim starts_from(@nodes, result, node.variable, node.bound)
  claim every point: [Int] {
    has(@nodes, result, point) == has(
      old @nodes,
      if value(point, node.variable) <= node.bound { node.at_most } else { node.above },
      point,
    )
  }

  // A bound with the same group on both sides of it is redundant.
  if @split(node.above, node.variable, node.bound).0 == node.at_most { return node.above }
  if @positions.get(node) is some(position) { return :node(position) }

  position = @nodes.size
  @nodes.push(node)
  proof meanings_are_kept(@nodes, old @nodes)
  @positions[node] = position
  :node(position)
}

// Says what a diagram means: whether the point is in the group.
spec fn has(nodes: [Node], group: Group, point: [Int]) -> Bool {
  decreases if group is :node(position) { position + 1 } else { 0 }

  :node(position) = group else return group == :everybody
  node = nodes.get(position) else return false
  next = if value(point, node.variable) <= node.bound { node.at_most } else { node.above }
  is_among(next, position) and has(nodes, next, point)
}

pub spec fn value(point: [Int], variable: Size) -> Int { point.get(variable) else 0 }

spec fn keeps(operation: Operation, is_in_a: Bool, is_in_b: Bool) -> Bool {
  match operation {
    :both => is_in_a and is_in_b
    :either => is_in_a or is_in_b
    :without => is_in_a and not is_in_b
  }
}

spec fn is_result(nodes: [Node], operation: Operation, a: Group, b: Group, group: Group) -> Bool {
  is_among(a, nodes.size)
    and is_among(b, nodes.size)
    and is_among(group, nodes.size)
    and (starts_no_earlier(nodes, group, a) or starts_no_earlier(nodes, group, b))
    and every point: [Int] {
      has(nodes, group, point) == keeps(operation, has(nodes, a, point), has(nodes, b, point))
    }
}

spec fn extends(nodes: [Node], earlier: [Node]) -> Bool {
  earlier.size <= nodes.size and every i in 0..earlier.size { nodes[i] == earlier[i] }
}

// Some of the variable's values are at most the bound, and some are above it.
pub spec fn divides(domains: [Span], variable: Size, bound: Int) -> Bool {
  domains.get(variable) is some(domain) and domain.low <= bound < domain.high
}

pub spec fn is_inside(domains: [Span], point: [Int]) -> Bool {
  point.size == domains.size
    and every i in 0..domains.size { domains[i].low <= point[i] <= domains[i].high }
}

// Groups with the same points are `==`, so the only one with no points is `nobody`.
pub proof fn is_canonical(store: Store, a: Group, b: Group) {
  require is_among(a, store.nodes.size), is_among(b, store.nodes.size), a != b

  spec point = store.point_between(a, b)
  claim is_inside(store.domains, point)
  claim has(store.nodes, a, point) != has(store.nodes, b, point)
}
