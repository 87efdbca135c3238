import ./printed { texts }
import ./samples { nine_bees }

test "the complete grid matches a count by hand" {
  expect texts(complete(nine_bees()).drawing.text()) == [
    "A", "B", "C", "D",
    "Attic", "4–5", "7–2", "7–2",
    "Barrel", "5–4", "3–6", "3–6",
    "Chimney", "2–7", "6–3", "2–7",
    "Dovecote", "2–7", "6–3", "7–2",
    "First", "choices", "4", "3", "2", "0",
    "Pairings", "won", "2", "1", "1", "2",
    "Brackets", "won", "2", "0", "0", "1",
  ]
}

test "the worksheet shows just the first pairing" {
  expect texts(worksheet(nine_bees()).drawing.text())
    == ["A", "B", "C", "D", "Attic", "4–5", "Barrel", "5–4", "Chimney", "Dovecote"]
}
