// Takes a handover's figures along their chains, and says what has to be saved.
import ./access { FigureId, LoanId }
import ./custody { Chain, Handover, Link, Refusal, Stage, may_record, with_row }
import ./days { Day }

// A figure as it's stored, with its link in the loan that a handover is for.
pub data Tracked { figure_id: FigureId, chain: Chain, link: Link }

// The new stage of some figures in one loan. Each comes from `hand_over`, and `save_move` takes
// nothing else, so a handover can't save what their chains haven't allowed.
pub type Move {
  pub readonly loan_id: LoanId,
  pub readonly figure_ids: List<FigureId>,
  pub readonly stage: Stage,
  pub readonly since: Day,
}

pub data Refused { figure_id: FigureId, reason: Refusal }

pub fn hand_over(edit figures: List<Tracked>, loan_id: LoanId, handover: Handover) -> Move {
  require figures.all(figure => figure.link.loan_id == loan_id)

  claim succeeds == every figure in old figures { may_record(figure.chain, figure.link, handover) }
  claim if succeeds {
    result.loan_id == loan_id
      and result.stage == handover.stage()
      and result.since == handover.day
      and result.figure_ids == (old figures).map(figure => figure.figure_id)
  }

  // Saving the move leaves just the chains that `Chain.record` made.
  claim if succeeds {
    figures.size == (old figures).size and every at in 0..figures.size {
      before = (old figures)[at]
      row = Link { ..before.link, stage: result.stage, since: result.since }
      figures[at].chain.links == with_row(before.chain.links, row)
    }
  }

  for edit figure in figures {
    figure.chain.record(figure.link, handover) catch reason {
      fail Refused { figure_id: figure.figure_id, reason }
    }
  }

  figure_ids = figures.map(figure => figure.figure_id)
  Move { loan_id, figure_ids, stage: handover.stage(), since: handover.day }
}

// Splits a lender's receipt into the figures that are promised again, and those that are returned.
pub fn Move.split(self, resuming: Set<FigureId>) -> (Move, Move) {
  require @stage == :returned

  // Neither stage is away, so saving both leaves the chains that saving the receipt would.
  claim result.0 == Move { ..self, figure_ids: result.0.figure_ids, stage: :promised }
  claim result.1 == Move { ..self, figure_ids: result.1.figure_ids }
  claim every id: FigureId {
    result.0.figure_ids.has(id) == (@figure_ids.has(id) and resuming.has(id))
      and result.1.figure_ids.has(id) == (@figure_ids.has(id) and not resuming.has(id))
  }

  again = @figure_ids.filter(id => resuming.has(id))
  for_good = @figure_ids.filter(id => not resuming.has(id))
  (Move { ..self, figure_ids: again, stage: :promised }, Move { ..self, figure_ids: for_good })
}
