import ./helpers { contract_in, deeds_in }

fn described(marked: Str) -> Text { deeds_in(contract_in(marked))[0] }

expect described(`Pay $1{~~2~>8~~}{>>@Ann<<}0,000 per month.`)
  == "Ann changed “$120,000 per month” to “$180,000 per month”."

expect described(`It is 1{++.5++}% per {~~year~>month~~}.`) == "changed “1” to “1.5”."
expect described(`It is no{~~t~>w~~} due.`) == "changed “not” to “now”."
expect described(`It is {--not --}due.`) == "deleted “not”."
expect described(`It shall{++ not++} pay.`) == "changed “shall” to “shall not”."
expect described(`It ends. {++So do we.++}`) == "inserted all of this."
expect described(`{--It ends.--}`) == "deleted all of this."

expect described(`Nuts{++,++} and bolts.`) == "inserted a comma."
expect described(`Bo{~~'~>’~~}s.`) == "changed a straight apostrophe to a curly apostrophe."
expect described(`The {~~S~>s~~}ite.`) == "changed “Site” to “site”, in lower case."
expect described(`Keep it at {-----}10.`) == "changed “-10” to “10”, by deleting a hyphen."
