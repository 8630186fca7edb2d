// Lets her pick any function by name, to see why it does or doesn't fit.
import widgets/combobox
import ../rules/library { Entry }

const max_offered = 8

pub view WhyNot(on.pick: Entry) {
  var typed = ""
  live offered = library.named_like(@typed)

  <div>
    <label for="why-not">"Expected something else? See why it doesn't fit."</label>
    <combobox.Combobox
      id="why-not"
      placeholder="A function's name"
      mode={:auto_highlight}
      no_options="No function has that name."
      text={@typed}
      options={@offered[..min(@offered.size, max_offered)]}
      on.input={@typed = value}
      on.pick={
        on.pick(value)
        @typed = ""
      }
    >
      view row(entry) { {entry.full_name()} }
    </combobox.Combobox>
  </div>
}
