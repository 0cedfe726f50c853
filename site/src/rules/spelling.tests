fn known() -> List<Word> {
  words_in([`The "Merger" closes in ÉTÉ.`, "The fee is $1,000, in İzmir. Слияние"])
}

fn spelled(typed: Str) -> Text { json.encode(spell(typed.char_list(), known())) }

expect spelled("") == `{"parts":[],"capitals":[]}`
expect spelled("Merger") == `{"parts":[{"of_word":[1,1,1]}],"capitals":[0]}`

expect spelled("FEE is")
  == `{"parts":[{"of_word":[5,0,0]},{"absent":32},{"of_word":[6,0,0]}],"capitals":[0,1,2]}`

// A slip of the finger, or other capitals, mustn't give a word away.
expect spelled("mergr") == `{"parts":[{"of_word":[1,1,3]},{"of_word":[1,3,4]}],"capitals":[]}`
expect spelled("СЛИяние") == `{"parts":[{"of_word":[9,0,0]}],"capitals":[0,1,2]}`

test "a search reads back as it was typed" {
  typed = each(" the  FEE ", "été", "$1,0", "zebra", "İZMİR", "ẞ ǅ ς", "\t\u{a0}’", "合併 🙂")
  expect spell(typed.char_list(), known()).read(known()) == typed.char_list()
}

test "any search reads back, from any words" (typed: Text, texts: List<Text>) {
  words = words_in(texts)
  expect spell(typed.char_list(), words).read(words) == typed.char_list()
}

test "only the spaces are saved of a search for a contract's own text" (text: Text) {
  expect spell(text.char_list(), words_in([text])).parts
    .all(part => if part is :absent(code) { Char.of(code)?.is_space() else false } else { true })
}

test "a part that isn't among the words can't be read" {
  part = each(Part.of_word(10, 0, 0), Part.of_word(0, 2, 2), Part.absent(0xd800))
  expect not Spelling { parts: [part] }.fits(known())
}
