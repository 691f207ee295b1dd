import ../sample_rules

test "the landlord names the house's sizes" {
  said = Knock.all.map(knock => clue_text(sample_rules.snug, :knock(knock)))
  expect said == [
    "The landlord knocks on the tankard. Tink! It's small, 1 to 2.",
    "The landlord knocks on the tankard. Clonk! It's middling, 3 to 6.",
    "The landlord knocks on the tankard. Boom! It's large, 7 to 8.",
  ]
}
