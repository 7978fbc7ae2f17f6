import ./custody { chain_at, nth_link }
import ./days { march }

test "a handover is refused for the first figure that can't make it" {
  var figures: List<Tracked> = [
    Tracked {
      figure_id: FigureId(7),
      chain: chain_at([:homebound]),
      link: nth_link(1, :homebound),
    },
    Tracked { figure_id: FigureId(8), chain: chain_at([]), link: nth_link(1, :promised) },
  ]

  receipt = Handover { side: :lender, action: :received, day: march(2) }
  expect hand_over(edit figures, LoanId(1), receipt) fails refused
    and refused == Refused { figure_id: FigureId(8), reason: :wrong_stage(:promised) }
}
