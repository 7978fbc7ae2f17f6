// What a lender asks of a borrower. Conditions can only get stricter along a chain.
import json { Json }
import sql { Row }

// The kinds of performance that a lender may rule out. A `ritual` is one such as a ruwatan.
pub type Kind = outdoors | paid | filmed | abroad | ritual
pub Kind is Json
pub Kind is Row

pub type Kinds = List<Kind> where it.size <= 20
pub type OnwardLinks = Int where 0 <= it <= 20
pub type Instruction = Text where 1 <= it.size <= 500
pub type Instructions = List<Instruction> where it.size <= 50

pub data Conditions is Json, Row {
  onward_links: OnwardLinks = 0,  // How many more loans may follow this one in a chain.
  may_perform: Bool = true,       // False if the figures are only for study or display.
  forbids: Kinds = [],
  instructions: Instructions = [],  // In the lender's own words, as in "Air them every 35 days".
}

pub fn Conditions.permits(self, performance: [Kind]) -> Bool {
  claim result == (@may_perform and every kind in performance { not @forbids.has(kind) })

  @may_perform and not @forbids.any(kind => performance.has(kind))
}

// Returns the loosest conditions that an onward loan may have, or none if there may not be one.
pub fn Conditions.passed_on(self) -> Conditions? {
  claim (result is none) == (@onward_links == 0)
  claim if result is some(onward) { is_as_strict(onward, self) }
  claim if result is some(onward) {
    onward.onward_links + 1 == @onward_links
      and Conditions { ..onward, onward_links: @onward_links } == self
  }

  if @onward_links == 0 { return none }
  Conditions { ..copy self, onward_links: @onward_links - 1 }
}

pub type Condition = onward_links | may_perform | forbids | instructions

// Returns a condition of the earlier loan that these would loosen, if there is one.
pub fn Conditions.loosens(self, earlier: Conditions) -> Condition? {
  claim (result is none) == is_as_strict(self, earlier)

  if @onward_links >= earlier.onward_links { return :onward_links }
  if @may_perform and not earlier.may_perform { return :may_perform }
  if not earlier.forbids.all(kind => @forbids.has(kind)) { return :forbids }
  if not earlier.instructions.all(line => @instructions.has(line)) { return :instructions }
  none
}

pub spec fn is_as_strict(later: Conditions, earlier: Conditions) -> Bool {
  later.onward_links < earlier.onward_links
    and (earlier.may_perform or not later.may_perform)
    and every kind in earlier.forbids { later.forbids.has(kind) }
    and every line in earlier.instructions { later.instructions.has(line) }
}

// Each loan is only compared with the one before it. That's enough to bind the borrower at `later`
// to all that the lender at `earlier` asked, however many loans lie between them.
pub proof fn nobody_gains_a_right(
  chain: [Conditions],
  earlier: Int,
  later: Int,
  performance: [Kind],
) {
  require every at in 1..chain.size { is_as_strict(chain[at], chain[at - 1]) }
  require 0 <= earlier <= later < chain.size

  claim if chain[later].permits(performance) { chain[earlier].permits(performance) }
  claim every line in chain[earlier].instructions { chain[later].instructions.has(line) }
  claim later - earlier + chain[later].onward_links <= chain[earlier].onward_links

  if later > earlier { nobody_gains_a_right(chain, earlier, later - 1, performance) }
}
