// The made-up library. It's read from library.txt as the page is built, so a slip in that file
// stops the build.
import ./signature
import ./types { Type }

pub data Entry { module: Text, name: Text, type: Type, summary: Text }

pub fn Entry.full_name(self) -> Text { "{@module}.{@name}" }

const source: Str = embed "library.txt"

pub const entries = read_entries(source)
pub const modules: List<Text> = source.lines().filter_map(line => line.strip_prefix("# "))

// A line is either "# Module" or "name : type | summary".
fn read_entries(text: Str) -> List<Entry> {
  var found = List<Entry>(), module = ""
  for line in text.lines() {
    if line.strip_prefix("# ") is some(heading) {
      module = heading
    } else if not line.is_blank() {
      found.push(read_entry(module, line) else panic("can't read {line}"))
    }
  }

  found
}

fn read_entry(module: Str, line: Str) -> Entry? {
  (name, some(rest)) = line.cut_text(" : ") else return none
  (written, some(summary)) = rest.cut_text(" | ") else return none
  parsed = signature.parse(written, owner: :library) catch _ { return none }
  Entry { module, name, type: parsed.type, summary }
}

// A name that's typed in full comes first, so that it isn't pushed out. Then come the shortest.
pub fn named_like(typed: Str) -> List<Entry> {
  wanted = typed.trim().lower_ascii()
  entries
    .filter(entry => entry.full_name().lower_ascii().contains(wanted))
    .sorted_by(entry => (entry.name.lower_ascii() != wanted, entry.name.size))
}
