// How a list's names are tidied is tested through `roster.names`, in roster.tests.

test "only a name that tidying would change is marked, and always in the same way" {
  font = Font { size: 12 }
  expect drawn(0, 0, `"Ben"`, font).text().starts_with(`<g class="verbatim">`)
  expect drawn(0, 0, each("Ben", `Ben "B" Lee`), font).text().starts_with("<text ")
}

test read_back {
  `"Ben"`, `<g class="verbatim">` => `"Ben"`
  `"Ben"`, ""                     => "Ben"
  "Ada\u{a0} Lee\u{200b}", ""     => "Ada Lee"
  `""`, ""                        => ""
}
