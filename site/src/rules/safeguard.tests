import ./helpers { site_in }

test "it catches a digit or a negation however it's touched" {
  marked = each(
    `pay {~~3~>6~~}0 days`,
    `pay 1{--,--}000`,
    `pay {++.++}5%`,
    `pay {++½++}`,
    `pay {~~٣~>٤~~}`,
    `shall {--not --}pay`,
    `shall {~~not~>NOT~~} pay`,
    `is no{~~t~>w~~} due`,
    `can{++not++} pay`,
    `can{-- --}not pay`,
    `{--N--}either party`,
    `won{~~'~>’~~}t pay`,
    `a non{-----}exclusive right`,
  )
  expect touches_digit_or_negation(site_in(marked))
}

test "it leaves alone a word that only looks like one, or one that's further off" {
  marked =
    each(`{~~n~>N~~}otice is due`, `a mino{~~r~>R~~} fault`, `not the{++,++} same 30`, `{++ ++}`)
  expect not touches_digit_or_negation(site_in(marked))
}
