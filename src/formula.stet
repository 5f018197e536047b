// The formula language: its operators, and the parser that turns a player's text into nodes.
import scan

pub type Unary = negate | invert | logical_not | absolute

// A higher precedence binds tighter. A symbol has to come before any other that it starts with.
pub table Binary | symbol: Str | precedence: Int {
  logical_or     | "||"        | 1
  logical_and    | "&&"        | 2
  shift_left     | "<<"        | 7
  shift_right    | ">>"        | 7
  equal          | "=="        | 3
  not_equal      | "!="        | 3
  at_most        | "<="        | 3
  at_least       | ">="        | 3
  less           | "<"         | 3
  greater        | ">"         | 3
  bit_or         | "|"         | 4
  bit_xor        | "^"         | 5
  bit_and        | "&"         | 6
  add            | "+"         | 8
  subtract       | "-"         | 8
  multiply       | "*"         | 9
  divide         | "/"         | 9
  remainder      | "%"         | 9
  minimum        | "min"       | 10
  maximum        | "max"       | 10
}

const choice_precedence = 0

pub fn Binary.is_comparison(self) -> Bool { @precedence == Binary.equal.precedence }

pub fn Binary.is_function(self) -> Bool { self is :minimum | :maximum }

// A position in a formula's list of nodes.
pub type NodeId = u32

pub type Node =
  | number(i32)
  | row
  | column
  | size
  | unary(Unary, NodeId)
  | binary(Binary, NodeId, NodeId)
  | choice(NodeId, NodeId, NodeId)

// The bytes of the text that a node was read from, with any parentheses around it.
pub data Span { start: u32, end: u32 }

// Each node comes after its operands, so the last is the whole formula. It's a list and not a tree
// so that nothing has to recurse, however long or deep a formula is.
pub type Formula {
  pub readonly text: Text,
  pub readonly nodes: List<Node>,
  pub readonly spans: List<Span>,
}
  where nodes.size > 0
    and spans.size == nodes.size
    and every id in 0..nodes.size { nodes[id].only_uses_nodes_before(id) }

fn Node.only_uses_nodes_before(self, id: Int) -> Bool {
  match self {
    :number(_) | :row | :column | :size => true
    :unary(_, operand) => operand < id
    :binary(_, left, right) => left < id and right < id
    :choice(condition, then, otherwise) => condition < id and then < id and otherwise < id
  }
}

pub fn Formula.root(self) -> NodeId { NodeId(@nodes.size - 1) }

pub fn Formula.source(self, id: NodeId) -> Str { @text[@spans[id].start..@spans[id].end] }

// The length score. Spaces are free, so that a readable answer scores as well as a cramped one.
pub fn Formula.length(self) -> Int { @text.bytes.count(byte => not byte.is_space()) }

// Fails with a scan.ParseError.
pub fn parse(text: Str) -> Formula {
  var parser = Parser { input: scan.new(text) }

  // Every node takes a byte of the text.
  parser.nodes.reserve(text.size)
  parser.spans.reserve(text.size)
  loop {
    var operand = parser.read_operand()
    while parser.input.skip_to_token() == ')' { operand = parser.read_closer(operand) }
    if parser.input.is_at_end() {
      parser.finish(operand)
      return Formula { text, nodes: parser.nodes, spans: parser.spans }
    }

    parser.read_operator(operand)
  }
}

// Something that has been started, and is waiting for the operand that's being read.
type Pending =
  | prefix(Unary, start: Size)
  | infix(Binary, left: NodeId)
  | then_branch(condition: NodeId)
  | else_branch(condition: NodeId, then: NodeId)
  | group(start: Size)
  | abs_argument(start: Size)
  | first_argument(Binary, start: Size)
  | second_argument(Binary, start: Size, first: NodeId)

type Parser {
  input: scan.Scanner,
  nodes: List<Node> = [],
  spans: List<Span> = [],
  pending: List<Pending> = [],
}

const word_bytes = ascii_set_where(byte => byte.is_letter() or byte.is_digit() or byte == '_')

fn Parser.add(edit self, node: Node, start: Size, end: Size) -> NodeId {
  @nodes.push(node)
  @spans.push(Span { start: u32(start), end: u32(end) })
  NodeId(@nodes.size - 1)
}

// Reads up to the next number or variable. Whatever opens before it is left pending.
fn Parser.read_operand(edit self) -> NodeId {
  loop {
    _ = @input.skip_to_token()
    start = @input.offset()
    if @input.eat("(") {
      @pending.push(:group(start))
    } else if @read_prefix() is some(operator) {
      @pending.push(:prefix(operator, start))
    } else {
      word = @input.eat_while(word_bytes)
      call = call_named(word, start) else return @add(@leaf(word, start), start, @input.offset())
      if not @input.eat_token("(") { fail @input.error("expected ( after {word}") }
      @pending.push(call)
    }
  }
}

fn Parser.read_prefix(edit self) -> Unary? {
  if @input.eat("-") { return :negate }
  if @input.eat("~") { return :invert }
  if @input.eat("!") { return :logical_not }
  none
}

fn call_named(word: Str, start: Size) -> Pending? {
  match word {
    "abs" => :abs_argument(start)
    "min" => :first_argument(:minimum, start)
    "max" => :first_argument(:maximum, start)
    else => none
  }
}

fn Parser.leaf(self, word: Str, start: Size) -> Node {
  match word {
    "r" => :row
    "c" => :column
    "n" => :size
    "" => fail @input.error_at(start, "expected a number, r, c or n")
    _ if word[0].is_digit() => :number(@number(word, start))
    else => fail @input.error_at(start, "the only names are r, c, n, abs, min and max")
  }
}

// Hex and binary numbers are patterns of 32 bits, so one with the top bit set is negative.
fn Parser.number(self, word: Str, start: Size) -> i32 {
  radix = if word.starts_with("0x") { 16 } else if word.starts_with("0b") { 2 } else { 10 }
  digits = if radix == 10 { word } else { word[2..] }
  if digits.is_empty() or digits.bytes.any(digit => digit.to_digit(radix) is none) {
    fail @input.error_at(start, "write a number like 12, 0xff or 0b101")
  }

  largest = if radix == 10 { 0x7fff_ffff } else { 0xffff_ffff }
  if digits.parse_digits(radix) is some(value) and value <= largest { return i32.wrap(value) }
  fail @input.error_at(start, "this number doesn't fit in a 32-bit integer")
}

// Completes each pending operator that binds at least this tightly, and returns the result.
fn Parser.reduce(edit self, operand: NodeId, precedence: Int) -> NodeId {
  var last = operand
  loop {
    end = @spans[last].end
    last = match @pending.last() {
      some(:prefix(operator, start)) => @add(:unary(operator, last), start, end)
      some(:infix(operator, left)) if operator.precedence >= precedence =>
        @add(:binary(operator, left, last), @spans[left].start, end)
      some(:else_branch(condition, then)) if choice_precedence >= precedence =>
        @add(:choice(condition, then, last), @spans[condition].start, end)
      else => return last
    }

    _ = @pending.pop()
  }
}

// Reads what comes between two operands.
fn Parser.read_operator(edit self, operand: NodeId) {
  at = @input.offset()
  if @input.eat("?") {
    condition = @reduce(operand, choice_precedence + 1)
    @pending.push(:then_branch(condition))
  } else if @input.eat(":") {
    then = @reduce(operand, choice_precedence)
    some(:then_branch(condition)) =
      @pending.pop() else fail @input.error_at(at, "this : has no ? before it")
    @pending.push(:else_branch(condition, then))
  } else if @input.eat(",") {
    first = @reduce(operand, choice_precedence)
    match @pending.pop() {
      some(:first_argument(function, start)) =>
        @pending.push(:second_argument(function, start, first))
      some(:then_branch(_)) => fail @input.error_at(at, missing_colon)
      else => fail @input.error_at(at, "a comma only goes between the two numbers of min or max")
    }
  } else {
    @read_infix(operand)
  }
}

const missing_colon = "expected the : that goes with a ?"

fn Parser.read_infix(edit self, operand: NodeId) {
  at = @input.offset()
  for operator in Binary.all {
    if operator.is_function() or not @input.eat(operator.symbol) { continue }

    // Languages disagree about what a < b < c means, so it's refused.
    tighter = @reduce(operand, operator.precedence + 1)
    if operator.is_comparison()
        and @pending.last() is some(:infix(before, _))
        and before.is_comparison() {
      fail @input.error_at(at, "comparisons don't chain: join them with && or add parentheses")
    }

    left = @reduce(tighter, operator.precedence)
    @pending.push(:infix(operator, left))
    return
  }

  fail @input.error(
    if @input.peek_byte() == '=' { "compare with ==" } else { "expected an operator" }
  )
}

// Reads a ), and returns the group or the call that it ends.
fn Parser.read_closer(edit self, operand: NodeId) -> NodeId {
  at = @input.offset()
  @input.expect_token(")")
  end = @input.offset()
  inner = @reduce(operand, choice_precedence)
  match @pending.pop() {
    some(:group(start)) => {
      @spans[inner] = Span { start: u32(start), end: u32(end) }
      inner
    }
    some(:abs_argument(start)) => @add(:unary(:absolute, inner), start, end)
    some(:second_argument(function, start, first)) =>
      @add(:binary(function, first, inner), start, end)
    some(:first_argument(function, _)) =>
      fail @input.error_at(at, "{function.symbol} takes two numbers")
    some(:then_branch(_)) => fail @input.error_at(at, missing_colon)
    else => fail @input.error_at(at, "this ) has no ( before it")
  }
}

fn Parser.finish(edit self, operand: NodeId) {
  _ = @reduce(operand, choice_precedence)
  unfinished = @pending.last() else return
  fail @input.error(if unfinished is :then_branch(_) { missing_colon } else { "expected a )" })
}
