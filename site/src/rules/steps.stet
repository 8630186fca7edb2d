// The steps that the page shows. They replay a unification, with the two types lined up before each
// move.
import ./replacing { Replacement, apply }
import ./spelling { Place, Span, ellipsis, excerpt, max_spans }
import ./types { Type }
import ./unification { Conflict, unify }

// A stretch of her type, and the stretch of the function's that faces it. Either may be cut short.
pub type Column {
  pub readonly wanted: List<Span>,
  pub readonly offered: List<Span>,
  pub readonly differs: Bool = false,
}
  claim @wanted.size <= max_spans and @offered.size <= max_spans

fn Column.width(self) -> Int { max(@wanted.size, @offered.size) }

spec fn total_width(columns: [Column]) -> Int {
  columns.sum(column => max(column.wanted.size, column.offered.size))
}

pub type Move = replace(Replacement) | stop(Conflict) | finish

pub type Step { pub readonly columns: List<Column>, pub readonly move: Move }
  // There may be an ellipsis at each end.
  claim total_width(@columns) <= max_spans + 2

// Unification goes from left to right, so each move is about the first difference.
pub fn Step.focus(self) -> Int? { @columns.find_where(column => column.differs) }

pub fn replay(wanted: Type, offered: Type) -> List<Step> {
  found = unify(wanted, offered)
  var moves = found.replacements.map(replacement => Move.replace(replacement))
  moves.push(if found.conflict is some(conflict) { :stop(conflict) } else { :finish })
  List.filled_by(moves.size, done => {
    made = found.replacements[..done]
    columns = line_up(apply(wanted, made), apply(offered, made), :free)
    Step { columns: near_first_difference(columns), move: moves[done] }
  })
}

fn line_up(wanted: Type, offered: Type, place: Place) -> List<Column> {
  differs = wanted != offered
  if differs
      and wanted is :built(former, parts)
      and offered is :built(other, others)
      and former == other
      and parts.size == others.size {
    return spelling.slots(former, parts.size, place).flat_map(slot => match slot {
      :part(at, inner_place) => line_up(parts[at], others[at], inner_place)
      :span(span) => [Column { wanted: [span], offered: [span] }]
    })
  }

  [Column { wanted: excerpt(wanted, place), offered: excerpt(offered, place), differs }]
}

// Keeps the column that the move is about, and as many on each side as there's room for.
fn near_first_difference(columns: [Column]) -> List<Column> {
  claim total_width(result) <= max_spans + 2

  if columns.is_empty() { return [] }
  var start = columns.find_where(column => column.differs) else 0
  var end = start + 1, room = max_spans - columns[start].width()
  while start > 0 and columns[start - 1].width() <= room {
    invariant room >= 0 and total_width(columns[start..end]) + room == max_spans

    start -= 1
    room -= columns[start].width()
  }

  while end < columns.size and columns[end].width() <= room {
    invariant room >= 0 and total_width(columns[start..end]) + room == max_spans

    room -= columns[end].width()
    end += 1
  }

  gap = Column { wanted: [ellipsis], offered: [ellipsis] }
  var kept = List<Column>()
  if start > 0 { kept.push(gap) }
  kept.extend(columns[start..end])
  if end < columns.size { kept.push(gap) }
  kept
}
