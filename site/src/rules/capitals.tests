import ./helpers { Format, contract_in, kinds_in, kinds_of, typed }
import ./kinds { Kind }

test "a word that loses its capital matters, even if no definition is in sight" {
  lines = [
    `2.1 Use. Buyer tells its {~~Affiliates~>affiliates~~}.`,
    `2.2 Web. {~~the~>The~~} list is on the {~~Internet~>internet~~}.`,
  ]
  expect kinds_in(contract_in(lines.join("\n"))) == [[:other], [:cosmetic], [:cosmetic]]
}

// The word goes in place of the @.
table Spot      | text: Str                           | is_style: Bool {
  middle        | "2.1 Use. Bo tells its @."          | false
  short_clause  | "2.1 Bo tells @."                   | false
  after_colon   | "Bo tells these: @."                | false
  after_inc     | "Bo tells Acme, Inc. @ too."        | false
  after_count   | "30 @ are told."                    | false
  after_mention | "Under clause (a) @ are told."      | false
  hyphenated    | "Bo tells non-@."                   | false
  quoted        | "Bo tells its “@”."                 | false
  in_item       | "Bo tells:\n(a) All @."             | false
  past_caption  | "2.1 Late Notice. Late @ are told." | false
  first         | "@ are told."                       | true
  second        | "It is so. “@” are told."           | true
  in_clause     | "Section 2.1 @ are told of it."     | true
  item          | "Bo tells:\n(a) (i) @ too."         | true
  in_digits     | "Bo tells:\n1. cats;\n2. @ too."    | true
  in_full       | "4.2(a) @ are told."                | true
  run_in        | "2.1 Those Told: (a) @ too."        | true
  caption       | "2.1 Notice to Late @. Bo pays."    | true
  item_caption  | "Bo pays.\n(a) Late @. Cy pays."    | true
  keyword       | "Section 2.1. Notice to @."         | true
  title         | "ARTICLE II\nNOTICE TO @"           | true
}

test "a first capital matters, except where a sentence, an item or a caption explains it" (
  format: Format,
) {
  spot = each(Spot.all)
  (upper, lower) = each(("AFFILIATES", "affiliates"), ("Équipes", "équipes"))
  if spot == :title and upper != "AFFILIATES" { return }
  change = each("\{~~{upper}~>{lower}~~}", "\{~~{lower}~>{upper}~~}")
  contract = typed(spot.text.replace("@", change).lines().map(it => Text(it)), format)
  expect kinds_in(contract) == [[if spot.is_style { Kind.cosmetic } else { Kind.other }]]
}

expect kinds_of(`It tells Bo{~~, Affiliates~> affiliates~~}.`) == [:other]
expect kinds_of(`It shall tell its {~~A~>a~~}ffiliates.`) == [:obligation]
expect kinds_of(`It packs{~~. We~>; we~~} ship.`) == [:punctuation]
expect kinds_of(`It is on {~~Acme’s Website~>ACME’S website~~}.`) == [:cosmetic]
