// A deduction that a specialist worked out by hand, to check a formula against.
import ./formula { Dependants, Formula }
import ./money { Cents }

pub type Note = Text where it.size <= 1_000

pub data Example {
  wage: Cents,
  dependants: Dependants = 0,
  deduction: Cents,
  note: Note = "",
  approved_by: Text? = none,
}

// By id, oldest first.
pub type Examples = Map<Text, Example>

pub fn Example.is_approved(self) -> Bool { @approved_by is not none }

// The permitted error is for rows. An example has to match the formula to the cent.
pub fn Example.agrees_with(self, formula: Formula) -> Bool {
  formula.deduction(@wage, @dependants) == @deduction
}

pub fn Example.blocks_release(self, formula: Formula) -> Bool {
  @is_approved() and not @agrees_with(formula)
}
