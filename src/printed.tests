// Reads a page's words back out of its SVG.

// Returns the words of each piece of text, in the order that they're drawn.
pub fn texts(page: Str) -> List<Text> {
  page.lines().filter_map(line => {
    words: Text = try (try line.strip_suffix("</text>")).cut_last('>').1
    words
  })
}

// Returns the words from the start of the group that has this name to the next section's heading.
pub fn texts_of(page: Str, name: Str) -> List<Text> {
  rest = page.cut_text("<g class=\"{name}\">").1 else panic("the page has no {name}")
  texts(rest.cut_text("<g class=\"heading\">").0).filter(words => not words.starts_with("Puzzle "))
}
