// Parts of requests that several routes share.
import error
import server/owned
import ./access { FigureId }

// In a set, a loan or a performance. The largest court sets have about 500.
pub const max_figures = 1000

pub type Name = Text
  where not it.is_blank() and it.char_count() <= 200, "must have 1 to 200 characters"

// Reads a list's `after` and `limit` from the query string.
pub type Paging = owned.Wanted<100>

pub type FigureIds = List<FigureId> where 1 <= it.size <= max_figures

// Returns the figures that a request names, once each, or all the candidates if it doesn't say.
pub fn choose(named: FigureIds?, candidates: [FigureId]) -> List<FigureId> {
  // Nobody lends, hands over or cancels a figure that isn't theirs to, or that they didn't ask to.
  spec wanted = if named is some(listed) { listed[..] } else { candidates }
  claim succeeds == (wanted.size > 0 and every id in wanted { candidates.has(id) })
  claim if succeeds {
    every id: FigureId { result.has(id) == wanted.has(id) }
  }

  ids = named else {
    if candidates.is_empty() {
      fail error.conflict("There are no figures for that.", code: "no_figures")
    }

    return copy candidates
  }

  allowed = Set.of(candidates)
  if ids.first_where(id => not allowed.has(id)) is some(stray) {
    fail error.conflict("Figure {stray.value} isn't available here.", code: "wrong_figure")
  }

  Set.of(ids).keys()
}
