# Reviews

## 2027-01-08, at 8e86626

I drove the released page in Chromium, with marked text, HTML and Word files that I generated. I had no screen reader, and no file that Word wrote.

These held up:

- **Picking up:** odd searches, two tabs, putting a contract aside, the palette, damaged saves, and flagging from two tabs or on a full disk.
- **The proved rules, on the page:** punctuation, a space or a break beside a digit and each negating word, and the count beside each of the sample's kinds and authors.
- **Odd and large input:** about 17,000 random texts and HTML pages gave no panic, and as many listed changes as the count said. A Word file that's cut short is refused. 3,000 changes, 600 moved paragraphs or one paragraph with 1,500 changes each open in under 4 seconds.

### Bugs, worst first

A slash between inputs is a line break. The page gives no sign that it's unsure in any of these.

1. **"Only dates and deadlines" hides a changed deadline if a word comes before its unit.**
   - Input: `1.1 Closing. Buyer shall pay within {~~5~>60~~} trading days.` / `1.2 Cure. Buyer has {~~thirty (30)~>ninety (90)~~} additional days to cure.` Press D.
   - Right: both are shown. They're deadlines, which SPEC.md says she can narrow to. "5 Business Days" is found.
   - Seen: neither is shown. Each is "Amount. Altered number." The same goes for "banking days", "full days", "clear days", "successive years", "24 hrs" and the 10 of "10 to 30 days".
2. **An item with a typed hyphen or asterisk for its bullet loses its opening words, and its definition.**
   - Input: `3.1 Limits. Seller shall not:` / `- sell to {~~minors~>rivals~~};` / `- ship abroad.`
   - Right: "Seller shall not: - sell to rivals;", as an Obligation, which is what "•" gives. SPEC.md promises whole sentences, and README.md reads typed bullets as items, without limiting them to one sign.
   - Seen: "After: - sell to rivals;", with no "shall not". It's "Other wording", so O hides it. "*", "–" and "▪" do the same.
   - Likewise with `1.1 “Losses” means:` / `- fines;` / `- {~~fees~>lost profits~~}.` / `2.1 Pay. Seller shall pay all Losses.` README.md makes every item part of the definition, "however the list is written". But T shows nothing, and 2.1 isn't brought up.
3. **A raised note number after a figure is read as part of the figure.**
   - Input: `<p>1.1 Rent. Rent is <del>$500</del><ins>$600</ins><sup><a href="#fn1">1</a></sup> a month.</p>`
   - Right: "changed “$500” to “$600”", which is what the contract says.
   - Seen: "changed “$5001” to “$6001”", and "After: Rent is $6001 a month." A superscript run in a Word file does the same, and gave "$6,0001".
4. **"Only amounts" hides a change of currency.**
   - Input: `1.3 Price. Buyer shall pay {~~US~>C~~}$700,000.` Press A.
   - Right: it's shown, since the price has changed. "EUR 500" to "USD 500" is an Amount.
   - Seen: it's hidden. It reads "changed “US” to “C”. Obligation." Nor are these Amounts: `700,000 {~~U.S.~>Canadian~~} dollars`, `{~~CHF~>JPY~~} 900`, `{~~₹~>₩~~}800` and `$5 {~~m~>bn~~}`.
5. **A name in quotes that begins with a digit isn't a definition.**
   - Input: `1.4 Notes. Issuer shall issue {~~secured~>junior~~} notes (the “2027 Notes”).` / `1.5 Pay. Issuer shall repay the 2027 Notes.` Press T.
   - Right: the change is a Definition and brings up 1.5, as with (the “Senior Notes”). README.md says that a name in quotes and parentheses is one.
   - Seen: nothing is shown, and 1.5 is never brought up. (the “401(k) Plan”) does the same.
6. **An item labeled "1)" is cited as another clause.**
   - Input: `3.1 Limits. Tenant shall not:` / `1) sublet to {~~minors~>rivals~~};` / `2) paint.`
   - Right: item 1 of clause 3.1, such as "3.1(1) Limits", which is how README.md cites "1.".
   - Seen: "3.11) Limits", which names clause 3.11. Word's automatic "1)" and "2)" give "3.11)" and "3.12)". A Word file that's numbered "1)" and "a)" throughout gives "Paragraph 21)a)" for 1(a).
7. **Some clauses' changes are put under the clause before.** README.md says that a change under a numbered article never is.
   - `1 Price` / `1.1 Buyer shall pay $5.` / `2 Term` / `The lease lasts {~~two~>three~~} years.` / `3 Law`, with blank lines between. The change is in 2 Term, whose number is in step. The page says 1.1.
   - `3.1 Ohio law governs.` / `{++3.1A Venue. Suits go to Texas.++}` The change is a new clause, 3.1A. The page says 3.1.
   - `<article>1.1 Price. Buyer shall pay $5.</article>` / `<article>2.1 Time. Pay in <del>10</del><ins>30</ins> days.</article>` The change is in 2.1 Time. The page says 1.1 Price.
8. **A later number in a cross-reference is called an Amount.**
   - Input: `1.1 Survival. Sections 4.1 and {~~4.2~>9.3~~} survive.`
   - Right: Cross-reference, since it changes which section survives.
   - Seen: "Amount. Altered number.", so ticking Cross-reference misses it. `Section 4.1 through {~~4.7~>4.9~~}` does the same.
9. **A false warning about words and digits.**
   - Input: `1.1 Rent. Rent is fixed for Year One ({~~$50,000~>$55,000~~}) and Year Two ($60,000).`
   - Right: no warning, since "One" names the year and isn't the sum in words.
   - Seen: "Check this: the words say 1, but the digits say 55,000.", and the like for Year Two.

### For the owner to decide

README.md allows each of these, or leaves it open. I tried each, and it could hurt her.

- **Should "Ann or Bob" come back as "Ann"?** Tick both, and open the same text from a file that calls Bob "Robert". It opens "Narrowed to: by Ann. Picked up where you left off.", and hides a change that she had shown, without saying that an author was dropped. After one step there, Bob is gone for the first file too. The ticket says that a filter never comes back as a different choice.
- **Should "Only what matters" hide these?** `SOFR {++-++} 2%` is Punctuation, since spaces part the minus sign from the digit. So are `all claims{++,++} which arise in Ohio` and `twenty{~~-~>, ~~}five dollars`. `100 {~~MBps~>Mbps~~}`, an eighth of the speed, is Cosmetic.
- **Should the words after a figure take its kind?** D hides `30 days {~~before~>after~~} the closing`, and A hides `$9 a {~~year~>month~~}`.
- **Should items that begin with a capital keep their opening words?** After `Tenant shall not:`, both `A. sublet to…` and `1. Sublet to…` are read without the "shall not", and O hides them. The second is cited as clause 1, even with Word's own numbers.
- **Should two paragraphs that are pasted over at once be read as retyped?** With `{~~A` / `B~>A` / `B2~~}`, or the same in Word, she hears that A was deleted, that B was changed to A, and that B2 was inserted. The one real difference, an added "not", isn't singled out.
- **Should a definition reach through another?** If “Fees” changes and “Costs” means the Fees, a clause that pays "all Costs" isn't brought up.
- **Should "Five Thousand and 00/100 Dollars ($9,000)" get a warning?** It gets none.
- **Should typed contents be recognized?** An "Exhibit A" among them makes clause 1 "Exhibit A, 1 Price".
- **Should HTML that's cut short be refused?** A file that ends in `<del>$100</del><ins>$1` reads "changed “$100” to “$1”". Marked text with half a mark is refused.
