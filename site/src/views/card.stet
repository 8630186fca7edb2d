// One function that fits or one recipe, with the replacements that make it so, or one that she
// named.
import icons { Icon }
import ../rules/adapter
import ../rules/fits { Fit }
import ../rules/library { Entry }
import ../rules/recipe { Recipe }
import ../rules/replacing { Replacement }
import ../rules/signature { Signature }
import ../rules/spelling { Names }
import ../rules/types { Type }
import ./type_text { ReplacementText, TypeText }
import ./wiring { CodeLine, Lengthening, Rearrangement }

pub view Card(signature: Signature, fit: Fit, on.show_steps) {
  names = spelling.names_for_match(signature, fit.wanted, fit.entry.type)

  <article class="group-{fit.group().name}">
    <header>
      <h3><Name entry={fit.entry}/></h3>
      for adjustment in fit.adjustments { <span class="adjustment">{adjustment.label}</span> }
    </header>
    <p class="offered"><TypeText whole={fit.entry.type} names={names}/></p>
    <p class="summary">{fit.entry.summary}</p>
    <footer>
      <Replacements replacements={fit.shown_replacements()} names={names}/>
      <button
        class="link"
        aria-label="Show the steps for {fit.entry.full_name()}"
        on.click={on.show_steps()}
      >
        "Show the steps"
      </button>
    </footer>
    if fit.arrangement is some(way) { <Lengthening way={way} names={names}/> }
    if fit.shown_arrangement() is some(way) {
      <Rearrangement function_name={fit.entry.full_name()} way={way} names={names}/>
    }
  </article>
}

pub view RecipeCard(signature: Signature, recipe: Recipe) {
  names = spelling.names_for_recipe(signature, recipe)

  <article class="recipe" tabindex="-1">
    <h3><Name entry={recipe.outer}/><span>" with "</span><Name entry={recipe.inner}/></h3>
    <div class="line">
      <CodeLine code={adapter.recipe_definition(recipe)} called={recipe.title()}/>
    </div>
    <Ingredient entry={recipe.outer} offered={recipe.outer.type} names={names}/>
    <p class="passed">
      <Icon name={icons.arrow_up}/>
      <span>"gets " <TypeText whole={recipe.passed} names={names}/> " from"</span>
    </p>
    <Ingredient entry={recipe.inner} offered={recipe.inner_type()} names={names}/>
    <Replacements replacements={recipe.shown_replacements} names={names}/>
  </article>
}

pub view NamedCard(entry: Entry) {
  <article>
    <h3><Name entry={entry}/></h3>
    <p class="offered">
      <a href="/?q={spelling.search_for(entry.type)}">
        <TypeText whole={entry.type} names={spelling.library_names(entry.type)}/>
      </a>
    </p>
    <p class="summary">{entry.summary}</p>
  </article>
}

view Ingredient(entry: Entry, offered: Type, names: Names) {
  <div class="ingredient">
    <h4><Name entry={entry}/></h4>
    <p class="offered"><TypeText whole={offered} names={names}/></p>
    <p class="summary">{entry.summary}</p>
  </div>
}

view Name(entry: Entry) {
  <span>"{entry.module}."</span>{entry.name}
}

view Replacements(replacements: [Replacement], names: Names) {
  if replacements.is_empty() { return }
  <ul class="replacements" aria-label="Replacements">
    for at, replacement in replacements key at {
      <li><ReplacementText replacement={replacement} names={names}/></li>
    }
  </ul>
}
