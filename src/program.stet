// A formula as steps for a stack machine, which works out its value for a run in SI units.
import ./catalog { Catalog }
import ./estimate { Estimate }
import ./formula { Function }
import ./measure { Kind }
import ./refusal
import ./run { Reading }
import ./syntax { Node, Operator }

pub type Step =
  | constant(F64)
  | field(Text)
  | call(Function)
  | negate
  | binary(Operator)
  | check_temperature  // The value so far is a temperature, so it can't be negative.

// The formulas that a formula names are written out in its steps. Without a limit, a few that each
// name the one before twice would be too long to store or to run.
pub const max_steps = 1_000

pub data Program { steps: List<Step> }

// Programs to use in place of those that some formulas were saved with, by name.
pub type Replaced = Map<Text, Program>

pub fn compile(catalog: Catalog, root: Node, replaced: Replaced = Map()) -> Program {
  var steps = List<Step>()
  add_steps(edit steps, catalog, replaced, root)
  Program { steps }
}

// Returns the program for a result of this kind. A temperature has no value below absolute zero.
pub fn Program.for_kind(take self, kind: Kind) -> Program {
  if kind is :temperature { @steps.push(:check_temperature) }
  self
}

fn add_steps(edit steps: List<Step>, catalog: Catalog, replaced: Replaced, node: Node) {
  match node.shape {
    :number(value) => steps.push(:constant(value))
    :measured(value, written) =>
      steps.push(:constant(catalog.evaluate_unit(written).amount(value).si))
    :name(name) => match catalog.quantity(name, node.part).formula {
      some(named) => steps.extend((replaced.get(name) else named.program).steps)
      none => steps.push(:field(name))
    }
    :call(name, argument) => {
      add_steps(edit steps, catalog, replaced, argument)
      steps.push(:call(formula.function_named(name, node)))
    }
    :negate(operand) => {
      check_sign(catalog, node, operand)
      add_steps(edit steps, catalog, replaced, operand)
      steps.push(:negate)
    }
    :binary(operator, left, right) => {
      add_steps(edit steps, catalog, replaced, left)
      add_steps(edit steps, catalog, replaced, right)
      steps.push(:binary(operator))
    }
  }

  check_length(steps.size)
}

// In `-40 [degC]^4`, the minus could be the number's or the power's, and those have different
// temperatures in them.
fn check_sign(catalog: Catalog, negated: Node, operand: Node) {
  :binary(:power, base, _) = operand.shape else return
  :measured(_, written) = base.shape else return
  is_bare = negated.part.text.trim_prefix("-").trim_start().starts_with(base.part.text)
  if not is_bare or catalog.evaluate_unit(written).offset == 0.0 { return }

  choices = "(-{base.part.text}) or -({base.part.text})"
  message = "The minus in `{negated.part.text}` could be the temperature's. Write {choices}."
  fail refusal.new(:temperature_mixup, message, negated.part)
}

pub fn check_length(step_count: Int) {
  if step_count <= max_steps { return }
  fail refusal.new(:too_complex, "With its formulas written out, this has over {max_steps} steps.")
}

pub fn Program.has_fields_in(self, readings: Map<Text, Reading>) -> Bool {
  not @steps.any(step => step is :field(name) and not readings.has(name))
}

// Returns none if a field is missing, if any step has no value, as in a division by zero, or if the
// result doesn't fit in a float. The steps on the way needn't fit.
pub fn Program.value(self, readings: Map<Text, Reading>) -> F64? { @estimate(readings)?.to_float() }

// Returns the value along with its noise.
pub fn Program.estimate(self, readings: Map<Text, Reading>) -> Estimate? {
  var stack = List<Estimate>()
  for step in @steps {
    result = match step {
      :constant(value) => estimate.of_constant(value)
      :field(name) => estimate.of_reading((try readings.get(name)).amount)
      :call(function) => try estimate.call(function, pop(edit stack))
      :negate => pop(edit stack).negated()
      :binary(operator) => {
        right = pop(edit stack)
        try estimate.apply(operator, pop(edit stack), right)
      }
      :check_temperature => {
        kelvins = pop(edit stack)
        if kelvins.is_negative() { return none }
        kelvins
      }
    }

    stack.push(result)
  }

  last = pop(edit stack)
  if last.fits_float() { last } else { none }
}

fn pop(edit stack: List<Estimate>) -> Estimate {
  stack.pop() else panic("each step's operands come before it")
}
