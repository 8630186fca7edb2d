// All that's below the search box: the functions that she named, and then results or the library.
import ../rules/cautions
import ../rules/field { Contents }
import ../rules/library { Entry }
import ../rules/showing
import ../rules/signature { Signature }
import ../rules/spelling
import ../table_place
import ./catalog { Catalog }
import ./matches { Cautions, Matches }
import ./results { ByName }
import ./steps_dialog { StepsDialog }
import ./type_text { TypeText }

pub view Answer(
  typed: Str,
  contents: Contents,
  edit ticks: Text,
  edit shows_narrower: Bool,
  edit is_browsing: Bool,
) {
  var last_whole: Signature? = none
  live shown = showing.decide(contents, @last_whole, @is_browsing)

  task remember {
    restart on contents, @is_browsing

    (@last_whole, @is_browsing) = (@shown.last_whole, @shown.is_browsing)
    if @shown.below != :library { table_place.move_to(table_place.fresh) }
  }

  var steps_for: Entry? = none

  // The steps cover the field, but Back and Forward can still change it.
  task close_steps {
    restart on typed, @shown.below

    @steps_for = none
  }

  <div>
    <ByName entries={contents.named()}/>
    match @shown.below {
      :results(signature) => {
        is_name = contents is :name_and_variable(_, _)
        if contents is :unfinished(_) { <StillShowing signature={signature}/> }
        if is_name { <AlsoVariable signature={signature}/> }
        <Matches
          signature={signature}
          is_name={is_name}
          cautions={cautions.about(typed, signature)}
          ticks={edit @ticks}
          shows_narrower={edit @shows_narrower}
          on.show_steps={@steps_for = value}
        />
        if @steps_for is some(entry) {
          <StepsDialog signature={signature} entry={entry} on.close={@steps_for = none}/>
        }
      }
      :library => <div class="stack">
        <Cautions cautions={cautions.about(typed, none)}/>
        <Catalog/>
      </div>
      :nothing => {}
    }
  </div>
}

view AlsoVariable(signature: Signature) {
  <p id="also-variable" class="muted">
    "As a type, "
    <TypeText whole={signature.type} names={spelling.names_as_typed(signature)}/>
    " is a variable."
  </p>
}

view StillShowing(signature: Signature) {
  <p id="still-showing" class="muted">
    "Still showing the results for "
    <TypeText whole={signature.type} names={spelling.names_as_typed(signature)}/>
  </p>
}
