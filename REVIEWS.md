# Reviews

Bugs 1, 10, 11 and 14 have since been fixed, as has the "hundred and twenty days" of 12, and struck-through text now gets a warning. The owner has decided that the other bugs stay as limits, and that the other questions are settled as the page behaves today.

## 2027-01-08, at 8e86626

I drove the released page in Chromium, with marked text, HTML and Word files that I generated. I had no screen reader, and no file that Word wrote.

These held up:

- **Picking up:** odd searches, two tabs, putting a contract aside, the palette, damaged saves, and flagging from two tabs or on a full disk.
- **The proved rules, on the page:** punctuation, a space or a break beside a digit and each negating word, and the count beside each of the sample's kinds and authors.
- **Odd and large input:** about 17,000 random texts and HTML pages gave no panic, and as many listed changes as the count said. A Word file that's cut short is refused. 3,000 changes, 600 moved paragraphs or one paragraph with 1,500 changes each open in under 4 seconds.

### Bugs, worst first

A slash between inputs is a line break. The page gives no sign that it's unsure in any of these.

1. **"Only dates and deadlines" hides a changed deadline if a word comes before its unit.**
   - Input: `1.1 Closing. Buyer shall pay within {~~5~>60~~} trading days.` / `1.2 Cure. Buyer has {~~thirty (30)~>ninety (90)~~} additional days to cure.` Press D.
   - Right: both are shown. They're deadlines, which SPEC.md says she can narrow to. "5 Business Days" is found.
   - Seen: neither is shown. Each is "Amount. Altered number." The same goes for "banking days", "full days", "clear days", "successive years", "24 hrs" and the 10 of "10 to 30 days".
2. **An item with a typed hyphen or asterisk for its bullet loses its opening words, and its definition.**
   - Input: `3.1 Limits. Seller shall not:` / `- sell to {~~minors~>rivals~~};` / `- ship abroad.`
   - Right: "Seller shall not: - sell to rivals;", as an Obligation, which is what "•" gives. SPEC.md promises whole sentences, and README.md reads typed bullets as items, without limiting them to one sign.
   - Seen: "After: - sell to rivals;", with no "shall not". It's "Other wording", so O hides it. "*", "–" and "▪" do the same.
   - Likewise with `1.1 “Losses” means:` / `- fines;` / `- {~~fees~>lost profits~~}.` / `2.1 Pay. Seller shall pay all Losses.` README.md makes every item part of the definition, "however the list is written". But T shows nothing, and 2.1 isn't brought up.
3. **A raised note number after a figure is read as part of the figure.**
   - Input: `<p>1.1 Rent. Rent is <del>$500</del><ins>$600</ins><sup><a href="#fn1">1</a></sup> a month.</p>`
   - Right: "changed “$500” to “$600”", which is what the contract says.
   - Seen: "changed “$5001” to “$6001”", and "After: Rent is $6001 a month." A superscript run in a Word file does the same, and gave "$6,0001".
4. **"Only amounts" hides a change of currency.**
   - Input: `1.3 Price. Buyer shall pay {~~US~>C~~}$700,000.` Press A.
   - Right: it's shown, since the price has changed. "EUR 500" to "USD 500" is an Amount.
   - Seen: it's hidden. It reads "changed “US” to “C”. Obligation." Nor are these Amounts: `700,000 {~~U.S.~>Canadian~~} dollars`, `{~~CHF~>JPY~~} 900`, `{~~₹~>₩~~}800` and `$5 {~~m~>bn~~}`.
5. **A name in quotes that begins with a digit isn't a definition.**
   - Input: `1.4 Notes. Issuer shall issue {~~secured~>junior~~} notes (the “2027 Notes”).` / `1.5 Pay. Issuer shall repay the 2027 Notes.` Press T.
   - Right: the change is a Definition and brings up 1.5, as with (the “Senior Notes”). README.md says that a name in quotes and parentheses is one.
   - Seen: nothing is shown, and 1.5 is never brought up. (the “401(k) Plan”) does the same.
6. **An item labeled "1)" is cited as another clause.**
   - Input: `3.1 Limits. Tenant shall not:` / `1) sublet to {~~minors~>rivals~~};` / `2) paint.`
   - Right: item 1 of clause 3.1, such as "3.1(1) Limits", which is how README.md cites "1.".
   - Seen: "3.11) Limits", which names clause 3.11. Word's automatic "1)" and "2)" give "3.11)" and "3.12)". A Word file that's numbered "1)" and "a)" throughout gives "Paragraph 21)a)" for 1(a).
7. **Some clauses' changes are put under the clause before.** README.md says that a change under a numbered article never is.
   - `1 Price` / `1.1 Buyer shall pay $5.` / `2 Term` / `The lease lasts {~~two~>three~~} years.` / `3 Law`, with blank lines between. The change is in 2 Term, whose number is in step. The page says 1.1.
   - `3.1 Ohio law governs.` / `{++3.1A Venue. Suits go to Texas.++}` The change is a new clause, 3.1A. The page says 3.1.
   - `<article>1.1 Price. Buyer shall pay $5.</article>` / `<article>2.1 Time. Pay in <del>10</del><ins>30</ins> days.</article>` The change is in 2.1 Time. The page says 1.1 Price.
8. **A later number in a cross-reference is called an Amount.**
   - Input: `1.1 Survival. Sections 4.1 and {~~4.2~>9.3~~} survive.`
   - Right: Cross-reference, since it changes which section survives.
   - Seen: "Amount. Altered number.", so ticking Cross-reference misses it. `Section 4.1 through {~~4.7~>4.9~~}` does the same.
9. **A false warning about words and digits.**
   - Input: `1.1 Rent. Rent is fixed for Year One ({~~$50,000~>$55,000~~}) and Year Two ($60,000).`
   - Right: no warning, since "One" names the year and isn't the sum in words.
   - Seen: "Check this: the words say 1, but the digits say 55,000.", and the like for Year Two.

### For the owner to decide

README.md allows each of these, or leaves it open. I tried each, and it could hurt her.

- **Should "Ann or Bob" come back as "Ann"?** Tick both, and open the same text from a file that calls Bob "Robert". It opens "Narrowed to: by Ann. Picked up where you left off.", and hides a change that she had shown, without saying that an author was dropped. After one step there, Bob is gone for the first file too. The ticket says that a filter never comes back as a different choice.
- **Should "Only what matters" hide these?** `SOFR {++-++} 2%` is Punctuation, since spaces part the minus sign from the digit. So are `all claims{++,++} which arise in Ohio` and `twenty{~~-~>, ~~}five dollars`. `100 {~~MBps~>Mbps~~}`, an eighth of the speed, is Cosmetic.
- **Should the words after a figure take its kind?** D hides `30 days {~~before~>after~~} the closing`, and A hides `$9 a {~~year~>month~~}`.
- **Should items that begin with a capital keep their opening words?** After `Tenant shall not:`, both `A. sublet to…` and `1. Sublet to…` are read without the "shall not", and O hides them. The second is cited as clause 1, even with Word's own numbers.
- **Should two paragraphs that are pasted over at once be read as retyped?** With `{~~A` / `B~>A` / `B2~~}`, or the same in Word, she hears that A was deleted, that B was changed to A, and that B2 was inserted. The one real difference, an added "not", isn't singled out.
- **Should a definition reach through another?** If “Fees” changes and “Costs” means the Fees, a clause that pays "all Costs" isn't brought up.
- **Should "Five Thousand and 00/100 Dollars ($9,000)" get a warning?** It gets none.
- **Should typed contents be recognized?** An "Exhibit A" among them makes clause 1 "Exhibit A, 1 Price".
- **Should HTML that's cut short be refused?** A file that ends in `<del>$100</del><ins>$1` reads "changed “$100” to “$1”". Marked text with half a mark is refused.

## 2027-01-08, at 8d5b713

A second review of the same code, in Chromium, which looked where the first didn't. Nothing above is repeated, and none of it has been fixed yet. I too had no screen reader, and no file that Word wrote.

I tried the clause filter, about 40 ways to define or use a term, about 100 wordings of sums, dates and duties, what stands around a list, and Word's equations, hidden text and numbering. These held up:

- **The focus and the count,** through the help, the palette, a result that's filtered out under the focus, and a refused file.
- **The download,** which had the page's count, headings, changes and sentences under five filters of the sample.
- **Long contracts.** One of about 115,000 words, with 150 of its 300 definitions changed, opens in under 4 seconds, and the keys that I timed took 1.2 at most. 800 paragraphs replaced by 800 others open in 5.

### Bugs, worst first

The numbers go on from the first review's. A slash between inputs is a line break. The page gives no sign that it's unsure in any of these.

10. **Narrowing to a clause hides the changes in its subclauses.**
    - Input: `3. Goods` / `3.1 Limits. Seller shall {~~ship~>lend~~}.` / `3.1.1 Steel. Seller shall pay {~~$5~>$6~~}.` / `3.1.2 Copper. Seller shall pay {~~$7~>$8~~}.` Choose clause 3.1.
    - Right: 3 shown, since 3.1.1 and 3.1.2 are in 3.1. Choosing 3 does show all three.
    - Seen: "1 shown and 2 hidden, of 3 changes. Narrowed to: in 3.1 Limits." So she takes 3.1 to have one change, and misses both prices. Word's automatic numbers do the same. If 3.1 has no change of its own, it can't be chosen at all.
11. **A list that's named in parentheses isn't part of the definition.**
    - Input: `1.1 Assets. Seller shall sell the following (the “Assets”):` / `(a) the plant{++ and the brand++};` / `(b) the stock.` / `2.1 Title. Seller owns the Assets.` Press T.
    - Right: the change is a Definition and brings up 2.1, since the items are all that "Assets" means. README.md calls such a name a definition, and makes every item of a definition's list part of it.
    - Seen: nothing is shown, and 2.1 is never brought up. The same goes for `any of the following (each, an “Event of Default”):`, and for `(collectively, the “Purchased Assets”)` at the end of the last item.
12. **"Only dates and deadlines" hides a changed day after "Jan."**
    - Input: `2.1 Close. Buyer shall close by Jan. {~~5~>25~~}, 2027.` / `2.2 Pay. Buyer shall pay within {~~one~>three~~} hundred and twenty days.` Press D.
    - Right: both are shown, as they are with "January" and with "hundred twenty days".
    - Seen: neither is shown. Each is "Amount. Altered number." D also hides `due on {~~1/15~>6/30~~} each year` and `paid {~~semiannually~>biweekly~~}`.
13. **"Only amounts" hides a changed ratio, share or quantity.**
    - Input: `6.1 Leverage. Borrower shall keep its debt ratio below {~~3.00:1.00~>4.50:1.00~~}.` / `6.2 Split. Profits are split {~~50:50~>80:20~~}.` Press A.
    - Right: both are Amounts, and neither could be a time of day. README.md makes even a doubtful figure both an amount and a date.
    - Seen: neither is shown. Each is "Date or deadline. Altered number." A also hides `Buyer shall pay one-{~~third~>fifth~~} of the profits.`, which is only "Obligation", and `Seller shall schedule {~~2~>12~~} visits.`, which it calls a Cross-reference.
14. **The words that finish a sentence after its list are read without the rest of it.**
    - Input: `3.1 Limits. Seller shall not:` / `(a) sell the goods; or` / `(b) ship them,` / `to any {~~minor~>rival~~}.` Press O.
    - Right: it's shown, and read with "Seller shall not:", as an item is. SPEC.md promises whole sentences, and this changes whom a prohibition covers.
    - Seen: O hides it, as "Other wording". All that she hears of the sentence is "Before: to any minor. After: to any rival." A Word file does the same.
15. **A name in parentheses isn't a definition if other parentheses come before it in them.**
    - Input: `1.1 Term. This lasts {~~one year~>five years~~} (as extended under Section 2(a), the “Term”).` / `2.1 Pay. Buyer shall pay during the Term.` Press T.
    - Right: the change is a Definition and brings up 2.1, as it does with "Section 2" for "Section 2(a)".
    - Seen: nothing is shown, and 2.1 is never brought up.
16. **"Only obligations" hides a duty that's removed, or a right that becomes a ban.**
    - Input: `1.1 Sublet. Tenant is {~~permitted~>forbidden~~} to sublet.` / `1.2 Fix. Tenant has {~~an~>no~~} obligation to repair.` / `1.3 Fix. Tenant is prohibited from {~~painting~>subletting~~}.` Press O.
    - Right: all three are shown. Each changes what Tenant must or may do, which SPEC.md says she can narrow to.
    - Seen: "0 shown and 3 hidden". The second is only "Added negation", and the others are "Other wording".
17. **A sentence that begins with a captioned cross-reference starts an exhibit or a clause.**
    - Input: `1.1 Price. Buyer shall pay $5.` / `Schedule 1 (Services) lists the work.` / `2.1 Time. Pay in {~~10~>30~~} days.` / `3.1 Law. {~~Ohio~>Utah~~} law governs.`
    - Right: the changes are in 2.1 Time and 3.1 Law. README.md says that in a sentence, such a name is a cross-reference.
    - Seen: "Schedule 1, 2.1 Time" and "Schedule 1, 3.1 Law", so the rest of the contract is cited as a schedule. Likewise, a paragraph of 1.1 that reads `Section 9.2 (Liability) does not apply to {~~fees~>fines~~}.` is cited as 9.2.
18. **A fraction in a Word equation is read as one number.**
    - Input: a Word paragraph, `1.1 Interest. Each day’s interest is … of the rate.`, with an equation (`m:f`) of 1 over 365, in which 365 is tracked to 360.
    - Right: "changed “365” to “360”", and a sentence that says 1 over 360, or that it can't read the equation.
    - Seen: "Ann changed “1365” to “1360”", and "After: Each day’s interest is 1360 of the rate."
19. **A changed definition lists the wrong uses.**
    - Input: `1.1 “Affiliate(s)” means {~~parents~>rivals~~}.` / `2.1 Pay. Each Affiliate shall pay.` / `2.2 Use. Affiliates may use it.`
    - Right: 2.1 and 2.2 are brought up, since they have the term and its plural.
    - Seen: "No untouched sentence uses it." The other way round, a change to “Note” lists "SELLER IS NOT LIABLE." and "Not later than May 1, Buyer shall pay." as its uses.
20. **An HTML page's title is read as part of a sentence.**
    - Input: `<h1>Lease</h1><ol><li>Buyer shall pay $5.</li><li>Seller shall ship in <del>10</del><ins>30</ins> days.</li></ol>`
    - Right: "After: Seller shall ship in 30 days."
    - Seen: "After: Lease Seller shall ship in 30 days."

### For the owner to decide

README.md allows each of these, or leaves it open. I tried each, and it could hurt her.

- **Should the page say that a file has struck-through text that isn't tracked?** A redline that's marked partly by hand, with a struck "10" and an underlined "30", is read as "in 1030 days", and a struck "not" is read as if it stood. With `<s>` and `<u>`, or the same formatting in Word, the change isn't counted, and nothing is said. Hidden text is read as part of the contract too.
- **Should "Only what matters" hide these?** `at least BBB{++-++}` lowers a credit rating, and is Punctuation. `Tenant shall {~~furnish~>provide~~} the apartment` is a Stock phrase.
- **Should a cell be read with its row and column?** A changed price in a table of fees is only "Before: $5 After: $9", under the clause's name. She can't tell which service it's for.
- **Should a negation that stays be called dropped?** `Seller shall {~~not sell~>not lease~~} it` is "Dropped negation. Added negation." And N hides `The price {~~includes~>excludes~~} tax`.
- **Should these be definitions?** None is, so none brings up its uses: `“Term” shall be {~~one year~>five years~~}`, `“Territory” is {~~Ohio~>the world~~}`, `Any {~~felony~>mistake~~} shall constitute “Cause”`, and a later clause's `“Confidential Information” does not include {~~public~>oral~~} data`.
- **Should these get the warning about words and digits?** None does: `thirty days (60)`, `60 (thirty) days`, `the tenth (20th) day` and `Five Thousand Dollars (US$9,000)`.
- **Should these start a clause?** A change in `[1.2 Audit. …]`, in `Section 1.2—Time.`, or in a 1.2 that follows a line break in Word (Shift+Enter) is put under 1.1. A contract that's numbered `§ 1`, or in Markdown as `## 1.` or `**1.1`, has only "Paragraph 4" and the like.
