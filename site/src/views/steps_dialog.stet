// A dialog that goes through a unification step by step, whether or not it succeeds.
import icons { Icon }
import widgets/dialog
import ../rules/english
import ../rules/fits { Group }
import ../rules/library { Entry }
import ../rules/signature { Signature }
import ../rules/spelling { Names }
import ../rules/steps { Move, Step }
import ../rules/steps_start
import ./type_text { Spans, TypeText }
import ./wiring { Lengthening }

table verdict(group: Group?) -> Str {
  some(:exact)      => "fits exactly"
  some(:general)    => "fits, and is more general"
  some(:rearranged) => "fits, once rearranged"
  some(:narrower)   => "fits only a special case"
  none              => "doesn't fit"
}

pub view StepsDialog(signature: Signature, entry: Entry, on.close) {
  start = steps_start.choose(signature.type, entry)
  names = spelling.names_for_match(signature, start.wanted, entry.type)

  <dialog.Dialog class="steps" aria-labelledby="verdict" on.close={on.close()}>
    <header>
      <h2 id="verdict">"{entry.full_name()} {verdict(start.group)}"</h2>
      <button class="ghost icon" aria-label="Close" on.click={on.close()}>
        <Icon name={icons.x}/>
      </button>
    </header>
    if start.arrangement is some(way) {
      <Lengthening way={way} names={names}/>
      <p class="rearranged">
        "Your type is first rearranged to " <TypeText whole={start.wanted} names={names}/>
      </p>
    }
    if start.is_miscounted {
      <p class="counts">{english.argument_counts(entry.full_name(), entry.type, signature.type)}</p>
    }
    <ol>
      for at, step in steps.replay(start.wanted, entry.type) key at {
        <li class.stop={step.move is :stop(_)} class.finish={step.move is :finish}>
          <LinedUp step={step} names={names}/>
          <p class="move"><MoveText move={step.move} names={names}/></p>
        </li>
      }
    </ol>
  </dialog.Dialog>
}

view LinedUp(step: Step, names: Names) {
  focus = step.focus()

  <div class="lined-up">
    <div class="column eyebrow"><span>"Yours"</span><span>"Library"</span></div>
    for at, column in step.columns key at {
      <div class="column" class.differs={column.differs} class.focus={focus == at}>
        <Spans spans={column.wanted} names={names}/>
        <Spans spans={column.offered} names={names}/>
      </div>
    }
  </div>
}

view MoveText(move: Move, names: Names) {
  match move {
    :replace(replacement) => {
      "Replace every " <TypeText whole={:variable(replacement.variable)} names={names}/>
      " with " <TypeText whole={replacement.value} names={names}/> "."
    }
    :stop(:clash(wanted, offered)) => {
      "No replacement can make " <TypeText whole={wanted} names={names}/>
      " the same as " <TypeText whole={offered} names={names}/> "."
    }
    :stop(:cycle(variable, value)) => {
      <TypeText whole={:variable(variable)} names={names}/>
      " would have to be "
      <TypeText whole={value} names={names}/>
      ", and no type can contain itself."
    }
    :finish => "The two types are the same."
  }
}
