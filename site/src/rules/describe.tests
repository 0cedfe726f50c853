import ./helpers { contract_in }

fn said(marked: Str) -> Text {
  contract_in(marked).changes[0].description.trim_prefix("Unnamed author ")
}

expect said(`Pay $1{~~2~>8~~}{>>@Ann<<}0,000 per month.`)
  == "Ann changed “$120,000 per month” to “$180,000 per month”."

expect said(`It is 1{++.5++}% per {~~year~>month~~}.`) == "changed “1” to “1.5”."
expect said(`It is no{~~t~>w~~} due.`) == "changed “not” to “now”."
expect said(`It is {--not --}due.`) == "deleted “not”."
expect said(`It shall{++ not++} pay.`) == "changed “shall” to “shall not”."
expect said(`It ends. {++So do we.++}`) == "inserted all of this."
expect said(`{--It ends.--}`) == "deleted all of this."

expect said(`Nuts{++,++} and bolts.`) == "inserted a comma."
expect said(`Bo{~~'~>’~~}s.`) == "changed a straight apostrophe to a curly apostrophe."
expect said(`The {~~S~>s~~}ite.`) == "changed “Site” to “site”, in lower case."
expect said(`Keep it at {-----}10.`) == "changed “-10” to “10”, by deleting a hyphen."
