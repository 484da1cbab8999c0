test "a name has 1 to 60 characters once it's trimmed" {
  expect name_from("\u{a0} a b\t") == "a b"
    and name_from(" \u{2003} ") is none
    and name_from("") is none
  for character in ["x", "é", "🌲"] {
    expect name_from(" {character.repeat(60)} ") == character.repeat(60)
    expect name_from(character.repeat(61)) is none
  }
}
