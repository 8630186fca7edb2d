// Shows where each value goes when a function is rearranged, as a picture and as a line of code.
import icons { Icon }
import widgets/toasts
import ../rules/adapter
import ../rules/arrangements { Arrangement, Grouping }
import ../rules/spelling { Names }
import ../rules/types { Type }
import ./type_text { TypeText }

// Every value has a column of this width, so the wires meet the boxes at any size.
const column = 100

action copy_code(code: Text) {
  skip if running

  if await Clipboard.write(code) {
    toasts.show("Copied.", kind: :success)
  } else {
    toasts.show("This browser wouldn't copy it.", kind: :error)
  }
}

// Says where the blanks that she didn't write have come from.
pub view Lengthening(way: Arrangement, names: Names) {
  if way.added_count == 0 { return }
  <div class="lengthened">
    "It takes more than you wrote, so your type is read as "
    <TypeText whole={way.lengthened()} names={names}/>
  </div>
}

pub view Rearrangement(function_name: Str, way: Arrangement, names: Names) {
  code = adapter.definition(function_name, way)
  added = way.given.flat_map(group => group).filter(at => way.is_added(at))

  <div class="rearrangement">
    if way.given != way.passed {
      <figure>
        <Row
          caption="You have"
          grouping={way.given}
          values={way.values}
          added={added}
          names={names}
        />
        <Wires from={way.given} to={way.passed}/>
        <Row
          caption="It takes"
          grouping={way.passed}
          values={way.values}
          added={added}
          names={names}
        />
      </figure>
    }
    if way.swaps_result and way.returned is :built(:tuple, halves) {
      <figure>
        <Row caption="It returns" grouping={[[1, 0]]} values={halves} names={names}/>
        <Wires from={[[1, 0]]} to={[[0, 1]]}/>
        <Row caption="You want" grouping={[[0, 1]]} values={halves} names={names}/>
      </figure>
    }
    <CodeLine code={code} called={function_name}/>
  </div>
}

pub view CodeLine(code: Str, called: Str) {
  <p>
    <code class="adapter">{code}</code>
    <button
      class="ghost icon small"
      aria-label="Copy the call of {called}"
      on.click={copy_code(code)}
    >
      <Icon name={icons.clipboard}/>
    </button>
  </p>
}

view Row(caption: Str, grouping: Grouping, values: [Type], names: Names, added: [Int] = []) {
  <span class="eyebrow">{caption}</span>
  <div class="boxes">
    for at, group in grouping key at {
      <div class="argument" class.tuple={group.size > 1} style.flex-grow="{group.size}">
        for value in group {
          <div class="box" class.added={added.has(value)}>
            <TypeText whole={values[value]} names={names}/>
          </div>
        }
      </div>
    }
  </div>
}

view Wires(from: Grouping, to: Grouping) {
  (above, below) = (from.flat_map(group => group), to.flat_map(group => group))

  <svg viewBox="0 0 {above.size * column} 40" preserveAspectRatio="none" aria-hidden="true">
    for value in above {
      (start, end) = (middle_of(value, above), middle_of(value, below))
      <path d="M {start} 0 C {start} 28, {end} 12, {end} 40"/>
    }
  </svg>
}

fn middle_of(value: Int, row: [Int]) -> Int {
  (row.find(value) else panic("every value is in both rows")) * column + column / 2
}
