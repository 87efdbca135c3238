import ./printed { texts, texts_of }
import ./samples { nine_bees }

fn sample_sheet(outsider: Site) -> Text { sheet(nine_bees(), outsider).render("A foot").xml() }

test "the sheet names the outsider, and says how few bees want it" {
  expect texts(sample_sheet(3)).has("Make the Dovecote win.")
  expect sample_sheet(3).contains("No bee ranks it first")
  expect sample_sheet(2).contains("Just 2 bees rank it first")
}

test "the sheet prints each group's size and ranking" {
  expect texts_of(sample_sheet(3), "ballot") == [
    "Clover scouts", "4 bees", "Attic", "Dovecote", "Chimney", "Barrel",
    "Thistle scouts", "2 bees", "Chimney", "Dovecote", "Barrel", "Attic",
    "Poppy scouts", "3 bees", "Barrel", "Attic", "Dovecote", "Chimney",
  ]
}
