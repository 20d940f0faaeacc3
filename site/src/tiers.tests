import ./helpers/samples { as_seen, settled, tiers_of }

test "direction and materials go by the whole text" {
  plate = settled("12345678 123 שלום", :narrow)
  expect as_seen(plate) == "32187654321/םולש"
  cut = settled("{"!".repeat(17)}desert", :narrow)
  expect tiers_of(cut).ends_with("des/ert")
  expect cut.row.letters[17..].all(letter => letter.body.material == :sand)
}
