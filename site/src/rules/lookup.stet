// Finds functions by their names, for when the field holds one.
import unicode
import ./library { Entry }
import ./vocabulary

pub fn named_by(typed: Str, entries: [Entry]) -> List<Entry> {
  name = unicode.trim(typed)
  if vocabulary.find(name) is not none { return [] }

  wanted = name.lower_ascii()
  entries.filter(entry => {
    entry.name.lower_ascii() == wanted or entry.full_name().lower_ascii() == wanted
  })
}
