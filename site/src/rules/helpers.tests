// What the rules' tests share, apart from generated signatures and the plain search.
import ./library { Entry }
import ./recipe { Recipe }
import ./recipe_search
import ./search { search }
import ./types { Type }

pub fn entry_called(full_name: Str) -> Entry {
  library.entries.first_where(entry => entry.full_name() == full_name)
    else panic("there's no {full_name}")
}

// The recipes as the page finds them, after the single functions.
pub fn recipes_for(her_type: Type, entries: [Entry] = library.entries) -> List<Recipe> {
  recipe_search.find(her_type, entries, search(her_type, entries))
}
