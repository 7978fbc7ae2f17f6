import ./days { march }

// Member 0 is the owner, and loan n is from member n - 1 to member n.
pub fn nth_link(n: Int, stage: Stage) -> Link {
  Link {
    loan_id: LoanId(n),
    parent_id: if n > 1 { LoanId(n - 1) } else { none },
    lender_id: MemberId(n - 1),
    borrower_id: MemberId(n),
    travel_days: 3,
    stage,
    since: march(1),
  }
}

pub fn chain_at(stages: [Stage]) -> Chain {
  links = List.filled_by(stages.size, at => nth_link(at + 1, stages[at]))
  Chain.of(MemberId(0), links) else panic("these stages don't make a chain")
}

fn by(side: Side, action: Action) -> Handover { Handover { side, action, day: march(1) } }

test "a figure changes holder when it's received, and not when it's sent" {
  var chain = chain_at([])
  chain.record(nth_link(1, :promised), by(:lender, :sent))
  expect chain.holder() == MemberId(0)
  chain.record(nth_link(1, :outbound), by(:borrower, :received))
  expect chain.holder() == MemberId(1)
  chain.record(nth_link(1, :borrowed), by(:borrower, :sent))
  expect chain.holder() == MemberId(1)
  chain.record(nth_link(1, :homebound), by(:lender, :received))
  expect chain.holder() == MemberId(0) and chain.links.is_empty()
}

test "a figure can't be returned while it's lent onward" {
  var chain = chain_at([:borrowed, each(Stage.outbound, :borrowed, :homebound)])
  expect chain.record(nth_link(1, :borrowed), by(:lender, :received)) fails :lent_onward
  expect chain.record(nth_link(1, :borrowed), by(:borrower, :sent)) fails :lent_onward
}

test "a figure that's traveling can't be passed on" {
  var chain = chain_at([each(Stage.outbound, :homebound)])
  expect chain.record(nth_link(2, :promised), by(:borrower, :received)) fails :not_with_lender
}

test "a return or a cancellation is final" {
  var chain = chain_at([])
  link = nth_link(1, each(Stage.returned, :canceled))
  expect chain.record(link, by(each(Side.all), each(Action.all))) fails :wrong_stage(_)
}

test "links with a gap or a fork aren't a chain" {
  (first, third) = (nth_link(1, :borrowed), nth_link(3, :borrowed))
  expect Chain.of(MemberId(0), [first, third]) is none
  expect Chain.of(MemberId(0), [first, first]) is none
  expect Chain.of(MemberId(7), [first]) is none
}
