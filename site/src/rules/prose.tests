expect single_spaced(" It\tis \n due. ") == "It is due."
expect single_spaced("It \u{a0}is") == "It \u{a0}is"
expect single_spaced(with_plain_spaces("It \u{a0}is")) == "It is"

fn beginning(text: Str) -> List<Bool> {
  [begins_with_a_to_z(text), begins_in_any_lower_case(text), is_capitalized(text)]
}

test beginning {
  "elan" => [true, true, false]
  "élan" => [false, true, false]
  "Élan" => [false, false, true]
  "5 am" => [false, false, false]
  ""     => [false, false, false]
}

expect has_no_lower_case("- 12 -") and not is_in_capitals("- 12 -")
expect is_in_capitals("12 FEES") and not is_in_capitals("12 Fees")
