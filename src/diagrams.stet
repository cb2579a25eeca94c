// Sets of respondents, stored as decision diagrams.
//
// A respondent is a point, with a whole number for each variable. Each node asks whether a variable
// is at most some bound. Along any path the (variable, bound) pairs increase, no node is redundant
// and none is stored twice. So a set has one diagram, however it was built, and two groups are the
// same people just when they're `==`.

// A set of points. It only has a meaning in the store that made it.
pub type Group = nobody | everybody | node(Size)

// `at_most` has the points whose variable is at most the bound, and `above` has the others.
pub data Node { variable: Size, bound: Int, at_most: Group, above: Group }

pub type Operation = both | either | without

// The work would pass the store's limit.
pub data TooLarge {}

// The store has room for the nodes of this many tasks that reach the limit. That bounds its memory,
// and a few large tasks still leave room for the rest.
const tasks_that_fit = 16

pub type Store {
  // A node comes after its children.
  nodes: List<Node> = [],
  positions: Map<Node, Size> = Map(),
  known: Map<(Operation, Group, Group), Group> = Map(),
  limit: Size,
  steps_left: Size,
}

// No task takes more than `limit` steps, each of which makes a node at most.
pub fn Store.new(limit: Size) -> Store { Store { limit, steps_left: limit } }

pub fn Store.size(self) -> Size { @nodes.size }

pub fn Store.node(self, position: Size) -> Node { @nodes[position] }

// Runs a task with a fresh allowance of steps. Returns none, and drops the task's nodes, if it's
// too large.
pub fn Store.attempt<T>(edit self, task: fn(edit Store) -> T fails TooLarge) -> T? {
  size = @nodes.size
  @known = Map()
  @steps_left = (@limit * tasks_that_fit - size).clamp(0, @limit)
  task(edit self) catch TooLarge {} {
    @shrink_to(size)
    return none
  }
}

// Goes back to an earlier `size()`. Groups that were made since then mustn't be used again.
pub fn Store.shrink_to(edit self, size: Size) {
  @known = Map()
  while @nodes.size > size and @nodes.pop() is some(node) { @positions.swap_remove(node) }
}

// Returns the points whose variable is at most the bound.
pub fn Store.at_most(edit self, variable: Size, bound: Int) -> Group {
  @take_step()
  @add(Node { variable, bound, at_most: :everybody, above: :nobody })
}

pub fn Store.both(edit self, a: Group, b: Group) -> Group { @combine(:both, a, b) }
pub fn Store.either(edit self, a: Group, b: Group) -> Group { @combine(:either, a, b) }
pub fn Store.without(edit self, a: Group, b: Group) -> Group { @combine(:without, a, b) }

// Lists tend to be in the order of their variables. Working backward then adds each group on top of
// the result so far, without rebuilding it.
pub fn Store.all_of(edit self, groups: [Group]) -> Group {
  var all: Group = :everybody
  for group in reverse groups { all = @both(group, all) }
  all
}

pub fn Store.any_of(edit self, groups: [Group]) -> Group {
  var found: Group = :nobody
  for group in reverse groups { found = @either(group, found) }
  found
}

fn Store.combine(edit self, operation: Operation, a: Group, b: Group) -> Group {
  @merge(operation, a, b) catch TooDeep {} { fail TooLarge {} }
}

fn Store.merge(edit self, operation: Operation, a: Group, b: Group) -> Group {
  max_depth 4096  // Keeps the recursion within the stack.

  if shortcut(operation, a, b) is some(group) { return group }
  if @known.get((operation, a, b)) is some(group) { return group }

  @take_step()
  (variable, bound) = @first_split(a, b)
  (a_at_most, a_above) = @split(a, variable, bound)
  (b_at_most, b_above) = @split(b, variable, bound)
  at_most = @merge(operation, a_at_most, b_at_most)
  above = @merge(operation, a_above, b_above)
  group = @add(Node { variable, bound, at_most, above })
  @known[(operation, a, b)] = group
  group
}

fn shortcut(operation: Operation, a: Group, b: Group) -> Group? {
  match operation {
    :both if a == b or a == :nobody or b == :everybody => a
    :both if b == :nobody or a == :everybody => b
    :either if a == b or a == :everybody or b == :nobody => a
    :either if b == :everybody or a == :nobody => b
    :without if a == b or a == :nobody or b == :everybody => :nobody
    :without if b == :nobody => a
    else => none
  }
}

fn Store.take_step(edit self) {
  if @steps_left == 0 { fail TooLarge {} }
  @steps_left -= 1
}

// Returns the earliest variable and bound that either group asks about.
fn Store.first_split(self, a: Group, b: Group) -> (Size, Int) {
  match (a, b) {
    (:node(x), :node(y)) => min(@nodes[x].rank(), @nodes[y].rank())
    (:node(x), _) | (_, :node(x)) => @nodes[x].rank()
    else => panic("two groups without nodes always have a shortcut")
  }
}

fn Node.rank(self) -> (Size, Int) { (@variable, @bound) }

// Returns what the group comes to when the variable is at most the bound, and when it's above.
fn Store.split(self, group: Group, variable: Size, bound: Int) -> (Group, Group) {
  :node(position) = group else return (group, group)
  node = @nodes[position]
  if node.variable != variable or node.bound < bound { return (group, group) }
  (node.at_most, if node.bound == bound { node.above } else { group })
}

fn Store.add(edit self, node: Node) -> Group {
  // A bound with the same group on both sides of it is redundant.
  if @split(node.above, node.variable, node.bound).0 == node.at_most { return node.above }
  if @positions.get(node) is some(position) { return :node(position) }

  position = @nodes.size
  @nodes.push(node)
  @positions[node] = position
  :node(position)
}
