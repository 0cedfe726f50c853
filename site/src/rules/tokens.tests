fn texts(text: Str) -> Text { split(text).map(token => token.text).join(" ") }

expect texts("Pay  $1,000.50, or .5%.") == "pay $ 1,000.50 , or .5 % ."
expect texts("“Café’s” 3/1/2027 – 10–20") == `" café ' s " 3/1/2027 - 10-20`
expect split("a 1st ;").map(token => token.sort) == [:word, :number, :mark]

test "the tokens cover everything but the spaces" (text: Text) {
  covered = split(text).map(token => text[token.span.start..token.span.end]).join("")
  expect covered.char_list() == text.char_list().filter(c => c == '\n' or not c.is_space())
}
