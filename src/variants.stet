// Works out what a formula gives once one comparison is nudged, without lowering it all again.
//
// Only the nodes above the comparison can change. In a memorized answer that's still most of a long
// chain of choices or of ||s, so each node has a link that skips to the top of its chain.
import ./circuit { Circuit, Truth, no, yes }
import ./formula { Binary, Formula, NodeId }
import ./lowering { Outcome, as_truth }
import ./nudge { Nudge }

// How a node's outcome leads to that of one above it.
type Route =
  | operand  // The one above is its parent.
  // It's the outcome above where it's reached, and has no effect elsewhere.
  | branch(reached: Truth)
  | first(Binary, rest: u32)  // It's the first operand of a chain, and this is where the rest is.

data Link { above: NodeId, route: Route }

// After the nodes' outcomes come those for the rests of chains.
pub type Variants { outcomes: List<Outcome>, links: List<Link> }

pub fn Variants.new(formula: Formula, edit gates: Circuit) -> Variants {
  claim gates.region == old gates.region

  var variants = Variants {
    outcomes: lowering.lower(formula, edit gates),
    links: List.filled(formula.nodes.size, Link { above: 0, route: :operand }),
  }

  for id in reverse 0..formula.nodes.size {
    variants.link_operands(formula, edit gates, NodeId(id))
  }

  variants
}

fn Variants.link_operands(edit self, formula: Formula, edit gates: Circuit, id: NodeId) {
  claim gates.region == old gates.region

  (own, to_parent) = (@links[id], Link { above: id, route: :operand })
  match formula.nodes[id] {
    :number(_) | :row | :column | :size => {}
    :unary(_, operand) => { @links[operand] = to_parent }
    :binary(operator, left, right) => {
      @links[right] = to_parent
      @links[left] = if not is_associative(operator) {
        to_parent
      } else if own.route is :first(outer, rest) and outer == operator {
        @outcomes.push(lowering.binary(edit gates, operator, @outcomes[right], @outcomes[rest]))
        Link { ..own, route: :first(operator, u32(@outcomes.size - 1)) }
      } else {
        Link { ..to_parent, route: :first(operator, right) }
      }
    }
    :choice(condition, then, otherwise) => {
      @links[condition] = to_parent
      (above, reached) = if own.route is :branch(outer) { (own.above, outer) } else { (id, yes) }

      Outcome { value, faults } = @outcomes[condition]
      (is_true, chooses) =
        (as_truth(edit gates, value), gates.both(faults.is_present.flipped(), reached))
      for (branch, is_chosen) in [(then, is_true), (otherwise, is_true.flipped())] {
        if formula.nodes[branch] is :number(_) { continue }
        @links[branch] = Link { above, route: :branch(gates.both(is_chosen, chooses)) }
      }
    }
  }
}

// For these, regrouping changes neither the value nor the first error.
fn is_associative(operator: Binary) -> Bool {
  operator is :logical_or | :logical_and | :add | :multiply | :bit_or | :bit_xor | :bit_and
}

pub fn Variants.unchanged(self, formula: Formula) -> Outcome { @outcomes[formula.root()] }

// Also returns how many links it followed, which in a deep nest can be one for each level.
pub fn Variants.nudged(
  self,
  formula: Formula,
  edit gates: Circuit,
  nudge: Nudge,
) -> (Outcome, Size) {
  claim gates.region == old gates.region

  var id = nudge.comparison, outcome = @nudged_comparison(formula, edit gates, nudge)
  var followed: Size = 0
  while id != formula.root() {
    if outcome == @outcomes[id] { return (@unchanged(formula), followed) }
    Link { above, route } = @links[id]
    (changed_id, changed) = (id, outcome)
    outcome = match route {
      :operand => lowering.operation(edit gates, formula.nodes[above], operand => {
        if operand == changed_id { changed } else { @outcomes[operand] }
      })
      :branch(reached) =>
        lowering.choice(edit gates, Outcome { value: :truth(reached) }, changed, @outcomes[above])
      :first(operator, rest) => lowering.binary(edit gates, operator, changed, @outcomes[rest])
    }

    id = above
    followed += 1
  }

  (outcome, followed)
}

fn Variants.nudged_comparison(
  self,
  formula: Formula,
  edit gates: Circuit,
  nudge: Nudge,
) -> Outcome {
  (operator, left, right) = nudge.operands(formula)
  match nudge.move {
    :use_symbol(other) => lowering.binary(edit gates, other, @outcomes[left], @outcomes[right])
    :add_to_right(amount) => {
      added = Outcome { value: lowering.constant(edit gates, amount) }
      moved = lowering.binary(edit gates, :add, @outcomes[right], added)
      lowering.binary(edit gates, operator, @outcomes[left], moved)
    }
  }
}
