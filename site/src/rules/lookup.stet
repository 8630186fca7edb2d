// Finds functions by their names, for when the field holds one.
import ./library { Entry }
import ./vocabulary

pub spec fn is_called(entry: Entry, name: Str) -> Bool {
  vocabulary.find(name) is none
    and (name.lower_ascii() == "{entry.module}.{entry.name}".lower_ascii()
      or name.lower_ascii() == entry.name.lower_ascii())
}

pub fn named_by(name: Str, entries: [Entry]) -> List<Entry> {
  if vocabulary.find(name) is not none { return [] }

  wanted = name.lower_ascii()
  entries.filter(entry => {
    entry.name.lower_ascii() == wanted or entry.full_name().lower_ascii() == wanted
  })
}
