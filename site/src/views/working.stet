// A dialog that goes through a unification step by step, whether or not it succeeds.
import icons { Icon }
import widgets/dialog
import ../rules/english
import ../rules/explanation
import ../rules/fits { Group }
import ../rules/library { Entry }
import ../rules/signature { Signature }
import ../rules/spelling { Names }
import ../rules/stages { Move, Stage }
import ./type_text { Spans, TypeText }
import ./wiring { Lengthening }

table verdict(group: Group?) -> Str {
  some(:exact)      => "fits exactly"
  some(:general)    => "fits, and is more general"
  some(:rearranged) => "fits, once rearranged"
  some(:narrower)   => "fits only a special case"
  none              => "doesn't fit"
}

pub view Working(query: Signature, entry: Entry, on.close) {
  told = explanation.explain(query.type, entry)
  names = spelling.names_for_match(query, told.wanted, entry.type)

  <dialog.Dialog class="working" aria-labelledby="verdict" on.close={on.close()}>
    <header>
      <h2 id="verdict">"{entry.full_name()} {verdict(told.group)}"</h2>
      <button class="ghost icon" aria-label="Close" on.click={on.close()}>
        <Icon name={icons.x}/>
      </button>
    </header>
    if told.arrangement is some(way) {
      <Lengthening way={way} names={names}/>
      <p class="rearranged">
        "Your type is first rearranged to " <TypeText whole={told.wanted} names={names}/>
      </p>
    }
    if told.is_miscounted {
      <p class="counts">{english.argument_counts(entry.full_name(), entry.type, query.type)}</p>
    }
    <ol>
      for at, stage in stages.replay(told.wanted, entry.type) key at {
        <li class.stop={stage.move is :stop(_)} class.finish={stage.move is :finish}>
          <LinedUp stage={stage} names={names}/>
          <p class="move"><MoveText move={stage.move} names={names}/></p>
        </li>
      }
    </ol>
  </dialog.Dialog>
}

view LinedUp(stage: Stage, names: Names) {
  focus = stage.focus()

  <div class="lined-up">
    <div class="column eyebrow"><span>"Yours"</span><span>"Library"</span></div>
    for at, column in stage.columns key at {
      <div class="column" class.differs={column.differs} class.focus={focus == at}>
        <Spans spans={column.wanted} names={names}/>
        <Spans spans={column.offered} names={names}/>
      </div>
    }
  </div>
}

view MoveText(move: Move, names: Names) {
  match move {
    :replace(replacement) => {
      "Replace every " <TypeText whole={:variable(replacement.variable)} names={names}/>
      " with " <TypeText whole={replacement.value} names={names}/> "."
    }
    :stop(:clash(wanted, offered)) => {
      "No replacement can make " <TypeText whole={wanted} names={names}/>
      " the same as " <TypeText whole={offered} names={names}/> "."
    }
    :stop(:cycle(variable, value)) => {
      <TypeText whole={:variable(variable)} names={names}/>
      " would have to be "
      <TypeText whole={value} names={names}/>
      ", and no type can contain itself."
    }
    :finish => "The two types are the same."
  }
}
