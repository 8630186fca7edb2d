// Replays a unification, with the two types lined up before each step.
import ./replacing { Replacement, apply }
import ./spelling { Place, Span }
import ./types { Type }
import ./unification { Conflict, unify }

// A stretch of her type, and the stretch of the function's that faces it.
pub data Column { wanted: List<Span>, offered: List<Span> }

pub fn Column.differs(self) -> Bool { @wanted != @offered }

pub type Move = replace(Replacement) | stop(Conflict) | finish

pub data Stage { columns: List<Column>, move: Move }

// Unification goes from left to right, so each move is about the first difference.
pub fn Stage.focus(self) -> Int? { @columns.find_where(column => column.differs()) }

pub fn replay(wanted: Type, offered: Type) -> List<Stage> {
  found = unify(wanted, offered)
  var moves = found.steps.map(step => Move.replace(step))
  moves.push(if found.conflict is some(conflict) { :stop(conflict) } else { :finish })
  List.filled_by(moves.size, done => {
    made = found.steps[..done]
    Stage { columns: line_up(apply(wanted, made), apply(offered, made), :free), move: moves[done] }
  })
}

fn line_up(wanted: Type, offered: Type, place: Place) -> List<Column> {
  if wanted is :built(former, parts)
      and offered is :built(other, others)
      and former == other
      and parts.size == others.size {
    return spelling.slots(former, parts.size, place).flat_map(slot => match slot {
      :part(at, inner_place) => line_up(parts[at], others[at], inner_place)
      :span(span) => [Column { wanted: [span], offered: [span] }]
    })
  }

  [Column { wanted: spelling.spans(wanted, place), offered: spelling.spans(offered, place) }]
}
