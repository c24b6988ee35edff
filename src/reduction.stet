// Eliminates marks from normal equations, and recovers them once the marks that were kept are
// known. A block does this for its interior, and the junction system for all of its marks.
import math
import ./equation { Equation, Node, datum }
import ./ordering

// How many links `search_from` walks past before it turns to a binary search.
const max_walk = 64

// An equation from a step's node to a later step's.
data Link { to: Size, weight: F64 = 0.0, moment: F64 = 0.0 }

// The steps are the eliminated marks in order, then the marks that were kept, and then the datum.
// Every other step has a link to the datum, so each has a variance from it.
pub type Reduction {
  nodes: List<Node>,
  step_of: Map<Node, Size>,
  links: List<List<Link>>,  // Each step's are in the order of `to`.
  eliminated_count: Size,
}

// Eliminates the marks in `eliminated`, and keeps any others that the equations name. The equations
// have to tie each eliminated mark to the datum, or to a mark that's kept.
pub fn reduce(equations: [Equation], eliminated: [Size]) -> Reduction {
  var reduction = laid_out(equations, eliminated)
  for equation in equations { reduction.add(equation) }
  for step in 0..eliminated.size {
    eliminate(reduction.links[step], edit reduction.links[step + 1..], step + 1)
  }

  reduction
}

// Returns a Reduction with every link that elimination will need, each of weight 0.
fn laid_out(equations: [Equation], eliminated: [Size]) -> Reduction {
  var numbers = Map<Node, Size>()
  for number, mark in eliminated { numbers[mark] = number }
  for equation in equations {
    for node in [equation.from, equation.to] {
      if node != datum and not numbers.has(node) { numbers[node] = numbers.size }
    }
  }

  var neighbors = List.filled(numbers.size, List<Size>())
  for equation in equations {
    if numbers.get(equation.from) is some(from) and numbers.get(equation.to) is some(to) {
      neighbors[from].push(to)
      neighbors[to].push(from)
    }
  }

  plan = ordering.plan(neighbors, eliminated.size)
  marks = numbers.keys()
  nodes = plan.nodes.map(number => marks[number]) + [datum]
  var links = plan.links.map(later => later.map(to => Link { to }) + [Link { to: marks.size }])
  links.push([])
  var step_of = Map<Node, Size>()
  for step, node in nodes { step_of[node] = step }
  Reduction { nodes, step_of, links, eliminated_count: eliminated.size }
}

fn Reduction.add(edit self, equation: Equation) {
  (step, at) = @find_link(equation.from, equation.to)
  edit link = @links[step][at]
  link.weight += equation.weight
  link.moment += if @nodes[step] == equation.from { equation.moment } else { -equation.moment }
}

// Returns the step that holds the link between two nodes, and the link's position there.
fn Reduction.find_link(self, a: Node, b: Node) -> (Size, Size) {
  (first, second) = (min(@step(a), @step(b)), max(@step(a), @step(b)))
  (first, search(@links[first], second))
}

// Returns the position of the link to step `to`.
fn search(links: [Link], to: Size) -> Size {
  at = links.partition_point(link => link.to < to)
  if links[at].to != to { panic("only nodes that an equation joins are looked up") }
  at
}

// The same, for a link that's at `start` or later. It's usually near, and then walking is much the
// quicker. But a junction may have so many links that walking to each would take quadratic time.
inline fn search_from(links: [Link], start: Size, to: Size) -> Size {
  var at = start
  while links[at].to != to {
    if at == start + max_walk { return search(links, to) }
    at += 1
  }

  at
}

fn Reduction.step(self, node: Node) -> Size {
  @step_of.get(node) else panic("only nodes of these equations are looked up")
}

// Replaces the links of step `next - 1` by one between each two of its neighbors, which says what
// the route through it did. `later` has the links of the steps from `next` on.
fn eliminate(links: [Link], edit later: [List<Link>], next: Size) {
  total = total_weight(links)
  for index, first in links {
    share = first.weight / total
    shift = first.moment / total
    edit targets = later[first.to - next]
    var at = 0
    for second in links[index + 1..] {
      at = search_from(targets, at, second.to)
      targets[at].weight += share * second.weight
      targets[at].moment += share * second.moment - shift * second.weight
      at += 1
    }
  }
}

fn total_weight(links: [Link]) -> F64 { links.sum(link => link.weight) }

// Returns the reduced equations, which say all that the original ones did about the kept marks.
pub fn Reduction.remaining(self) -> List<Equation> {
  var equations = List<Equation>()
  for step in @eliminated_count..@nodes.size {
    for Link { to, weight, moment } in @links[step] {
      equations.push(Equation { from: @nodes[step], to: @nodes[to], weight, moment })
    }
  }

  equations
}

// The heights of a Reduction's nodes, and the cofactor of the difference along each of its links. A
// cofactor is a variance, as a multiple of that of an observation of weight 1.
pub type Solution { reduction: read Reduction, heights: List<F64>, cofactors: List<List<F64>> }

pub fn Solution.height(self, node: Node) -> F64 { @heights[@reduction.step(node)] }

// `a` and `b` have to be joined by an equation, unless one is the datum.
pub fn Solution.cofactor(self, a: Node, b: Node) -> F64 {
  if a == b { return 0.0 }
  (step, at) = @reduction.find_link(a, b)
  @cofactors[step][at]
}

// Solves equations from which every mark was eliminated.
pub fn Reduction.solve(self) -> Solution {
  require @nodes.size == @eliminated_count + 1

  var solution = Solution.blank(self)
  solution.substitute_back()
  solution
}

// Recovers the eliminated marks. `outer` solves a system that `remaining` was added to.
pub fn Reduction.recover(self, outer: Solution) -> Solution {
  var solution = Solution.blank(self)
  for step in @eliminated_count..@nodes.size {
    node = @nodes[step]
    solution.heights[step] = outer.height(node)
    solution.cofactors[step] = @links[step].map(link => outer.cofactor(node, @nodes[link.to]))
  }

  solution.substitute_back()
  solution
}

fn Solution.blank(reduction: Reduction) -> Solution {
  size = reduction.nodes.size
  Solution { reduction, heights: List.filled(size, 0.0), cofactors: List.filled(size, List<F64>()) }
}

// Each eliminated mark's height is the weighted mean of what its links say.
fn Solution.substitute_back(edit self) {
  for step in reverse 0..@reduction.eliminated_count {
    links = @reduction.links[step]
    weighted = links.sum(link => link.weight * @heights[link.to] - link.moment)
    @heights[step] = weighted / total_weight(links)
    @cofactors[step] = @link_cofactors(links)
  }
}

// An eliminated mark is a weighted mean of its neighbors, plus an independent error of cofactor
// 1 / total. So its cofactors follow from those between its neighbors, which are all linked to each
// other, and the rest of the inverse matrix is never needed (Takahashi's method). Working with
// differences keeps a short line's cofactor accurate, however far it is from a benchmark.
fn Solution.link_cofactors(self, links: [Link]) -> List<F64> {
  total = total_weight(links)
  shares = links.map(link => link.weight / total)

  // For each neighbor, the weighted mean of its cofactors to all of the neighbors.
  var means = List.filled(links.size, 0.0)
  for first, link in links {
    targets = @reduction.links[link.to]
    known = @cofactors[link.to]
    var at = 0, mean = means[first]
    for second in first + 1..links.size {
      at = search_from(targets, at, links[second].to)
      mean += shares[second] * known[at]
      means[second] += shares[first] * known[at]
      at += 1
    }

    means[first] = mean
  }

  spread = math.dot(shares, means) / 2.0
  means.map(mean => 1.0 / total + (mean - spread))
}
