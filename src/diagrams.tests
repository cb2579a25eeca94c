type Variable = Size where it < 3
type Bound = Int where 0 <= it < 3
type Formula = at_most(Variable, Bound) | combined(Operation, Formula, Formula)

// Only proofs read the domains.
fn store_of(limit: Size) -> Store { Store(limit, proof_only([])) }

fn Formula.admits(self, point: [Int]) -> Bool {
  match self {
    :at_most(variable, bound) => point[variable] <= bound
    :combined(:both, a, b) => a.admits(point) and b.admits(point)
    :combined(:either, a, b) => a.admits(point) or b.admits(point)
    :combined(:without, a, b) => a.admits(point) and not b.admits(point)
  }
}

fn Store.build(edit self, formula: Formula) -> Group {
  match formula {
    :at_most(variable, bound) => @at_most(variable, bound)
    :combined(operation, a, b) => {
      left = @build(a)
      right = @build(b)
      @combine(operation, left, right)
    }
  }
}

fn Store.admits(self, group: Group, point: [Int]) -> Bool {
  :node(position) = group else return group == :everybody
  node = @nodes[position]
  @admits(if point[node.variable] <= node.bound { node.at_most } else { node.above }, point)
}

fn all_points() -> List<[Int; 3]> { List.filled_by(64, n => [n / 16, n / 4 % 4, n % 4]) }

test "a group has the points that its formula admits" (formula: Formula) {
  var store = store_of(100_000)
  group = store.build(formula)
  for point in all_points() { expect store.admits(group, point) == formula.admits(point) }
}

test "formulas that admit the same points make the same group" (formulas: List<Formula>) {
  var store = store_of(100_000), groups = Map<List<Bool>, Group>()
  for formula in formulas {
    group = store.build(formula)
    expect groups.get_or_insert(all_points().map(point => formula.admits(point)), group) == group
  }
}

test "neighboring ranges join up" {
  var store = store_of(100)
  child = store.at_most(0, 14)
  not_retired = store.at_most(0, 64)
  working_age = store.without(not_retired, child)
  expect store.either(child, working_age) == not_retired
}

fn Store.add_bounds(edit self, variable: Size, count: Int) -> Int {
  for bound in 0..count { _ = @at_most(variable, bound) }
  count
}

test "a task that passes the limit is undone, and the next starts afresh" {
  var store = store_of(3)
  kept = store.at_most(0, 0)
  expect store.attempt(inner => inner.add_bounds(1, 4)) is none and store.size() == 1
  expect store.attempt(inner => inner.add_bounds(2, 3)) == 3 and store.size() == 4
  expect store.attempt(inner => inner.at_most(0, 0)) == kept
}

test "a full store only takes simple tasks" {
  var store = store_of(300)
  for variable in 0..100 { _ = store.attempt(inner => inner.add_bounds(variable, 300)) }
  expect store.size() == 4800
  expect store.attempt(inner => inner.add_bounds(100, 101)) is none
  expect store.attempt(inner => inner.add_bounds(100, 100)) == 100
}

fn Store.chain(edit self, length: Size) -> Group {
  var chain: Group = :everybody
  for variable in reverse 0..length {
    link = @at_most(variable, 0)
    chain = @both(link, chain)
  }

  chain
}

test "a diagram that's too deep for the stack is too large" {
  var store = store_of(1_000_000)
  (deep, too_deep) = (store.chain(4000), store.chain(5000))
  expect store.without(:everybody, deep) succeeds
  expect store.without(:everybody, too_deep) fails TooLarge {}
}
