test "any name, with or without its module, offers all that have it before any that don't" {
  for entry in library.entries {
    namesakes = library.entries.filter(other => other.name == entry.name)
    expect namesakes.size <= max_offered
    expect library.named_like(entry.name)[..namesakes.size] == namesakes
    expect library.named_like(entry.full_name())[0] == entry
  }
}
