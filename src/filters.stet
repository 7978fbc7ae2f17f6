// Conditions that several statements share.
import sql
import ./access { FigureId }

pub type OnFigureId {}

// The same as `figure_id = any(…)`, for a statement that already reads one loan's or performance's
// figures. With `is true`, Postgres can't search its index for each id, over and over, however few
// rows it expects. It hashes the ids once, and tests each row against them.
pub fn figure_is_among(figure_ids: [FigureId]) -> sql.Fragment<OnFigureId> {
  "(figure_id in (select unnest({figure_ids}::int8[]))) is true"
}
