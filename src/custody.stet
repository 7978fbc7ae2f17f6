// Who has a figure, and how it changes hands.
import json { Json }
import sql { Row }
import ./access { LoanId, MemberId }
import ./days { Day, TravelDays }

// How far one figure has come in one loan.
pub type Stage =
  | promised   // It hasn't left the lender, or is back with them for a break.
  | outbound   // The lender has sent it.
  | borrowed   // The borrower has received it, and may have lent it on.
  | homebound  // The borrower has sent it back.
  | returned   // The lender has received it for good.
  | canceled   // It never left the lender, and now won't.

pub Stage is Json
pub Stage is Row

pub fn Stage.is_away(self) -> Bool { self is :outbound | :borrowed | :homebound }

// One figure in one loan. `since` is the day that it reached its stage.
pub data Link is Json, Row {
  loan_id: LoanId,
  parent_id: LoanId?,
  lender_id: MemberId,
  borrower_id: MemberId,
  travel_days: TravelDays,
  stage: Stage,
  since: Day,
}

// The loans that a figure is away under, starting with its owner's. It has none while it's at home.
pub type Chain { pub readonly owner_id: MemberId, pub readonly links: List<Link> }
  claim is_unbroken(@owner_id, @links)

spec fn is_unbroken(owner_id: MemberId, links: [Link]) -> Bool {
  every link in links { link.stage is :outbound | :borrowed | :homebound }
    and (links.size == 0 or links[0].lender_id == owner_id and links[0].parent_id is none)
    and every at in 1..links.size {
      links[at - 1].stage == :borrowed
        and links[at].lender_id == links[at - 1].borrower_id
        and links[at].parent_id == links[at - 1].loan_id
        and every earlier in 0..at { links[earlier].loan_id != links[at].loan_id }
    }
}

// Returns none if the links don't join up.
pub fn Chain.of(owner_id: MemberId, links: [Link]) -> Chain? {
  claim (result is not none) == is_unbroken(owner_id, links)
  claim if result is some(chain) { chain.owner_id == owner_id and chain.links == links }

  var chain = Chain { owner_id, links: [] }
  for link in links {
    if not link.stage.is_away() or not chain.can_continue_with(link) { return none }
    chain.links.push(link)
  }

  chain
}

// True if the link's lender has the figure in hand, under the loan that they're lending it from.
fn Chain.can_continue_with(self, link: Link) -> Bool {
  last = @links.last() else return link.lender_id == @owner_id and link.parent_id is none
  if @links.any(earlier => earlier.loan_id == link.loan_id) { return false }
  last.stage == :borrowed and link.lender_id == last.borrower_id and link.parent_id == last.loan_id
}

// Whoever sends a figure is still its holder, until the other side has received it.
pub fn Chain.holder(self) -> MemberId {
  claim result == (@links.last_where(link => link.stage != :outbound)?.borrower_id else @owner_id)

  last = @links.last() else return @owner_id
  if last.stage == :outbound { last.lender_id } else { last.borrower_id }
}

// True if the member holds the figure, and hasn't sent it anywhere.
pub fn Chain.is_in_hand_of(self, member_id: MemberId) -> Bool {
  claim result == (@holder() == member_id and every link in @links { link.stage == :borrowed })

  last = @links.last() else return @owner_id == member_id
  last.stage == :borrowed and last.borrower_id == member_id
}

pub type Action = sent | received
pub Action is Json
pub Action is Row

pub type Side = lender | borrower
pub Side is Json
pub Side is Row

// What one side of a loan says that they did.
pub data Handover { side: Side, action: Action, day: Day }

// A chain is the same after any receipt by a lender. `Move.split` says which of those are final.
pub fn Handover.stage(self) -> Stage {
  match (@side, @action) {
    (:lender, :sent) => :outbound
    (:borrower, :received) => :borrowed
    (:borrower, :sent) => :homebound
    (:lender, :received) => :returned
  }
}

// Sending needn't be recorded. Either side can receive a figure that's on its way, since it may
// come back undelivered.
table can_follow(stage: Stage, next: Stage) -> Bool {
  :promised                            | :outbound  => true
  :promised or :outbound or :homebound | :borrowed  => true
  :borrowed                            | :homebound => true
  :outbound or :borrowed or :homebound | :returned  => true
  _                                    | _          => false
}

pub type Refusal = wrong_stage(Stage) | not_with_lender | lent_onward

// Moves the figure to the handover's stage in one loan, which `link` shows as it is now.
pub fn Chain.record(edit self, link: Link, handover: Handover) {
  spec recorder = if handover.side == :lender { link.lender_id } else { link.borrower_id }

  // Only its holder can send a figure, and nobody becomes its holder but by their own receipt.
  claim if succeeds { @holder() == recorder }
  claim if succeeds and handover.action == :sent { (old self).holder() == recorder }

  // No loan drops out of the chain, but by its own lender's receipt.
  claim every earlier in old @links {
    @links.any(kept => kept.loan_id == earlier.loan_id)
      or earlier == link and handover.side == :lender and handover.action == :received
  }

  // A figure can always take the next step home, and a promise can be kept once it's there.
  claim if (old @links).last() == link and handover.stage() == :returned { succeeds }
  claim if (old @links).is_empty() and link.lender_id == @owner_id and link.parent_id is none {
    if link.stage == :promised and handover.stage() == :borrowed { succeeds }
  }

  // Only this link's row has to be saved.
  claim if succeeds {
    @links == with_row(old @links, Link { ..link, stage: handover.stage(), since: handover.day })
  }

  claim succeeds == may_record(old self, link, handover)
  claim @owner_id == old @owner_id and (succeeds or @links == old @links)

  stage = handover.stage()
  if not can_follow(link.stage, stage) { fail Refusal.wrong_stage(link.stage) }

  if link.stage == :promised {
    if not @can_continue_with(link) { fail Refusal.not_with_lender }
  } else {
    if @links.last() != link { fail Refusal.lent_onward }
    _ = @links.pop()
  }

  if stage.is_away() { @links.push(Link { ..link, stage, since: handover.day }) }
}

// True if the side that sends the figure has it in hand, or the side that receives it is next to
// it.
pub spec fn may_record(chain: Chain, link: Link, handover: Handover) -> Bool {
  is_with_lender = link.stage == :promised
    and is_unbroken(chain.owner_id, chain.links + [Link { ..link, stage: :borrowed }])
  is_last = chain.links.last() == link
  match (handover.side, handover.action) {
    (:lender, :sent) => is_with_lender
    (:borrower, :received) => is_with_lender or is_last and link.stage != :borrowed
    (:borrower, :sent) => is_last and link.stage == :borrowed
    (:lender, :received) => is_last
  }
}

// The rows that a figure is away under, once `row` has replaced the one for its loan.
pub spec fn with_row(away: [Link], row: Link) -> [Link] {
  others = away.filter(link => link.loan_id != row.loan_id)
  if row.stage is :outbound | :borrowed | :homebound { others + [row] } else { others }
}
