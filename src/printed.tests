// Reads a page's words back out of its SVG.

// Cuts a file into its pages. An SVG file has just one.
pub fn pages(file: Str) -> List<Text> { file.split_text("<svg ").list()[1..].map(page => "{page}") }

// Returns the words of each piece of text, in the order that they're drawn.
pub fn texts(page: Str) -> List<Text> {
  page.lines().filter_map(line => {
    words: Text = try (try line.strip_suffix("</text>")).cut_last('>').1
    words
  })
}

// Returns the words from the start of the group that has this name to the next section's heading.
// In the last section, they run on to the end of the page, and so include its foot.
pub fn texts_of(page: Str, name: Str) -> List<Text> {
  rest = page.cut_text("<g class=\"{name}\">").1 else panic("the page has no {name}")
  texts(rest.cut_text("<g class=\"heading\">").0)
}
