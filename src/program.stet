// A formula as steps for a stack machine, which works out its value for a run in SI units.
import ./catalog { Catalog }
import ./formula { Function }
import ./refusal
import ./run { Reading }
import ./syntax { Node, Operator }
import ./unit

pub type Step =
  | constant(F64)
  | field(Text)
  | call(Function)
  | negate
  | binary(Operator)
  | check_temperature  // The value so far is a temperature, so it can't be negative.

// The formulas that a formula names are written out in its steps. Without a limit, a few that each
// name the one before twice would be too long to store or to run.
pub const max_steps = 1_000

pub data Program { steps: List<Step> }

pub fn compile(catalog: Catalog, node: Node) -> Program {
  var steps = List<Step>()
  add_steps(edit steps, catalog, node)
  Program { steps }
}

fn add_steps(edit steps: List<Step>, catalog: Catalog, node: Node) {
  match node.shape {
    :number(value) => steps.push(:constant(value))
    :measured(value, written) =>
      steps.push(:constant(catalog.evaluate_unit(written).amount(value).si))
    :name(name) => match catalog.quantity(name, node.part).formula {
      some(named) => steps.extend(named.program.steps)
      none => steps.push(:field(name))
    }
    :call(name, argument) => {
      add_steps(edit steps, catalog, argument)
      steps.push(:call(formula.function_named(name, node)))
    }
    :negate(operand) => {
      add_steps(edit steps, catalog, operand)
      steps.push(:negate)
    }
    :binary(operator, left, right) => {
      add_steps(edit steps, catalog, left)
      add_steps(edit steps, catalog, right)
      steps.push(:binary(operator))
    }
  }

  check_length(steps.size)
}

pub fn check_length(step_count: Int) {
  if step_count <= max_steps { return }
  fail refusal.new(:too_complex, "With its formulas written out, this has over {max_steps} steps.")
}

pub fn Program.has_fields_in(self, readings: Map<Text, Reading>) -> Bool {
  not @steps.any(step => step is :field(name) and not readings.has(name))
}

// Returns none if a field is missing, or if any step has no finite value, as in a division by zero.
pub fn Program.value(self, readings: Map<Text, Reading>) -> F64? {
  var stack = List<F64>()
  for step in @steps {
    result = match step {
      :constant(value) => value
      :field(name) => (try readings.get(name)).amount.si
      :call(function) => try call(function, pop(edit stack))
      :negate => -pop(edit stack)
      :binary(operator) => {
        right = pop(edit stack)
        try apply(operator, pop(edit stack), right)
      }
      :check_temperature => {
        kelvins = pop(edit stack)
        if kelvins < 0.0 { return none }
        kelvins
      }
    }

    if not result.is_finite() { return none }
    stack.push(result)
  }

  pop(edit stack)
}

fn pop(edit stack: List<F64>) -> F64 {
  stack.pop() else panic("each step's operands come before it")
}

fn apply(operator: Operator, left: F64, right: F64) -> F64? {
  match operator {
    :add => left + right
    :subtract => left - right
    :multiply => unless_underflow(left * right, is_zero: left == 0.0 or right == 0.0)
    :divide => unless_underflow(left / right, is_zero: left == 0.0)
    :power => unless_underflow(left.pow(right), is_zero: left == 0.0)
  }
}

fn call(function: Function, argument: F64) -> F64? {
  match function {
    :sqrt => argument.sqrt()
    :abs => argument.abs()
    :ln => argument.ln()
    :exp => unless_underflow(argument.exp(), is_zero: false)
    :sin => argument.sin()
    :cos => argument.cos()
    :tan => argument.tan()
  }
}

// A result that's too small for a float would become 0, and unlike runs would then seem to match.
fn unless_underflow(result: F64, is_zero: Bool) -> F64? {
  if is_zero or unit.is_normal(result) { result } else { none }
}
