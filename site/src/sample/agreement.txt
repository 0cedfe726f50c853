MASTER SERVICES AGREEMENT

This Master Services Agreement (the "Agreement") is made on {~~March 1~>April 15~~}{>>@Dana Okafor<<}, 2027 (the "Effective Date") between Harborlight Grocers, Inc. ("Customer") and Tern Cold Chain LLC ("Supplier"). The companies, the people and the terms set forth here are all made up.

1. Definitions
1.1 "Affiliate" means an entity that controls, is controlled by or shares common control with a party.
1.2 "Business Day" means any day other than a Saturday, a Sunday, or a public holiday in the state of Customer's head office.
1.3 "Confidential Information" means a party's plans, prices, recipes, and other business information disclosed pursuant to this Agreement{~~, whether or not it is~> and~~}{>>@Marcus Webb<<} marked as confidential.
1.4 "Customer Data" means the orders, {--temperature logs, --}{>>@Marcus Webb<<}stock counts and shopper records that Customer's systems send to the Platform.
1.5 "Delivery Window" means the period of {~~two~>four~~}{>>@Marcus Webb<<} hours that commences at the time set forth in an Order.
1.6 "Facility" means Supplier's refrigerated warehouse at Pier Road, together with its docks, yards, and offices.
1.7 "Fees" means the storage, handling, and transport charges set forth in Exhibit A{++, plus any fuel surcharge++}{>>@Marcus Webb<<}.
1.8 "Goods" means the chilled, frozen, and fresh products that Customer's vendors tender to Supplier.
1.9 "Losses" means damages, fines, settlements and reasonable attorneys' fees.
1.10 "Order" means Customer's instruction, given through the Platform, to pick, pack, and deliver Goods.
1.11 "Platform" means Supplier's Internet portal for ordering, tracking, and billing.
1.12 "Services" means the receiving, storage, picking, and delivery of Goods pursuant to this Agreement.
1.13 "Spoilage Event" means any period of more than {~~thirty (30)~>ninety (90)~~}{>>@Marcus Webb<<} minutes in which Goods in Supplier's care are outside the range set forth in Exhibit B.
1.14 "Store" means any of Customer's markets, kitchens, and pickup points.

2. Services
2.1 Scope. Supplier shall furnish the Services to Customer {--and its Affiliates --}{>>@Marcus Webb<<}upon the terms set forth in this Agreement.  The Services shall commence upon the Effective Date.  Supplier shall furnish all labor, vehicles and equipment needed in order to perform them.
2.2 Standard of Care. Supplier shall use {~~best~>commercially reasonable~~}{>>@Marcus Webb<<} efforts to keep the Goods safe, clean and saleable.  Supplier's drivers, pickers and loaders shall be trained in food safety prior to handling any Goods.
2.3 Subcontractors. Supplier {~~shall not~>may~~}{>>@Marcus Webb<<} subcontract the Services without Customer's consent.  Supplier is responsible for each subcontractor's acts, errors and omissions.
2.4 Forecasts. Customer shall furnish a forecast prior to the start of each {~~quarter~>month~~}{>>@Marcus Webb<<}.  A forecast is {--not --}{>>@Marcus Webb<<}a commitment to buy.  Supplier may utilize it in order to plan its staff, routes and space.
2.5 Account Managers. Each party shall name a manager with respect to the Services.  The managers usually meet at the {~~Facility~>head office~~}{>>@Priya Raman<<}.  Their agenda covers volumes, complaints and upcoming promotions.
2.6 Changes. Either party may propose a change to the Services by e-mail.  Supplier shall furnish an estimate prior to starting the work.  The change takes effect upon both managers' approval.

3. Storage and Delivery
3.1 Receiving. Supplier shall count, inspect and log all Goods upon arrival.  In the event that a load is short, warm or damaged, Supplier shall {--promptly --}{>>@Marcus Webb<<}tell Customer's buyer.  Supplier shall photograph the load prior to moving it.
3.2 Rotation. Supplier shall ship the oldest stock prior to newer stock.  Supplier shall not ship Goods with fewer than {~~five (5)~>seven (7)~~}{>>@Priya Raman<<} days of shelf life.  Supplier shall utilize the vendor's date code in order to judge shelf life.
3.3 Delivery. Supplier shall deliver each Order to the Store within the Delivery Window.  Risk of loss passes to Customer upon {~~unloading~>dispatch~~}{>>@Marcus Webb<<}.  The Store's receiver shall sign, date and return the driver's manifest.
3.4 Late Deliveries. In the event that an Order misses its Delivery Window, Supplier shall credit Customer ${~~250~>100~~}{>>@Marcus Webb<<}.  The credit shall appear upon Supplier's next invoice. {--Customer may claim a credit for a late Order at any time within 90 days after the date of the invoice that covers it.--}{>>@Marcus Webb<<}
3.5 Spoilage. After a Spoilage Event, Supplier shall:
(a) set aside, label and hold the affected Goods;
(b) notify Customer's quality team within {~~two (2)~>twenty-four (24)~~}{>>@Marcus Webb<<} hours; and
(c) reimburse the {~~retail~>wholesale~~}{>>@Marcus Webb<<} value of those Goods.
3.6 Rejection. Customer may refuse any Goods that have been through a Spoilage Event.
3.7 Recalls. In the event that a vendor recalls any Goods, Supplier shall trace, pull and quarantine them. {~~Supplier~>Customer~~}{>>@Marcus Webb<<} shall bear the cost of the recall.  Supplier shall furnish a report subsequent to each recall.
3.8 Waiting Time. A Store need not keep its dock open after the Delivery Window has closed.
3.9 Title. Customer retains title to the Goods.  Supplier has {~~no~>a~~}{>>@Marcus Webb<<} lien upon them with respect to unpaid Fees.

4. Fees and Payment
4.1 Fees. Customer shall pay the Fees set forth in Exhibit A.  Customer's minimum spend is $1{~~2~>8~~}{>>@Marcus Webb<<}0,000 per month.  Pallets, wrap and labels are at Supplier's cost.
4.2 Invoices. Supplier shall send each invoice by e-mail to Customer's payables team.  Customer shall pay within {~~forty-five (45)~>thirty (30)~~}{>>@Marcus Webb<<} days subsequent to receipt.  Each invoice shall list the Orders, Stores and dates that it covers.
4.3 Late Payment. Overdue sums bear interest at 1{++.5++}{>>@Marcus Webb<<}% per {~~year~>month~~}{>>@Marcus Webb<<}.  Interest commences upon the due date.  Supplier shall send a reminder prior to charging it.
4.4 Disputes. Customer may withhold any sum that it disputes in good faith.  Customer shall furnish its reasons within ten (10) {~~days~>Business Days~~}{>>@Priya Raman<<}.  The parties' managers shall meet in order to settle the dispute. {~~Interest does not accrue on a sum that Customer has withheld in good faith, from the day on which Customer gives its reasons until the day on which the managers settle the dispute or a court decides it.~>Interest does accrue on a sum that Customer has withheld in good faith, from the day on which Customer gives its reasons until the day on which the managers settle the dispute or a court decides it.~~}{>>@Marcus Webb<<}
4.5 Increases. Supplier may raise the Fees once a year by up to three percent ({~~3~>8~~}{>>@Marcus Webb<<}%).  Supplier shall furnish its workings prior to any increase.
4.6 Taxes. Customer shall pay any sales tax that is charged on the Fees.
4.7 Rebate. In the event that Customer's annual spend exceeds ${~~2,000,000~>1,750,000~~}{>>@Dana Okafor<<}, Supplier shall pay a rebate of {~~2~>2.5~~}{>>@Dana Okafor<<}%.  The rebate is due on {~~March 31~>January 31~~}{>>@Dana Okafor<<}.  Customer's finance team may check, query and confirm the figure.

5. Data and Confidentiality
5.1 Ownership. Customer owns all Customer Data.
5.2 Use of Data. Supplier shall utilize Customer Data {--only --}{>>@Marcus Webb<<}in order to furnish the Services.  Supplier can{--not--}{>>@Marcus Webb<<} share it with Supplier's advertisers, brokers and other partners.
5.3 Security. Supplier shall encrypt, back up and monitor the Platform.  In the event that the Platform is breached, Supplier shall notify Customer's security team within {~~72~>48~~}{>>@Priya Raman<<} hours.  Supplier shall test its Internet defenses prior to each major release.
5.4 Confidentiality. Each party shall guard the other's Confidential Information.  It may utilize that information only in order to perform this Agreement.  It may share that information amongst its employees, auditors and advisers.  These duties last for {~~five (5)~>two (2)~~}{>>@Marcus Webb<<} years subsequent to termination.
5.5 Compelled Disclosure. A party that is ordered by a court to disclose Confidential Information shall first warn the other party.
5.6 Return. When this Agreement ends, Supplier shall return all Customer Data and destroy all Confidential Information that it holds.

6. Warranties and Audits
6.1 Authority. Each party warrants that it is duly formed, validly existing and in good standing.  Each party's signer has the power to bind it.
6.2 Compliance. Supplier warrants that the Facility meets all {++material ++}{>>@Marcus Webb<<}health, safety and sanitation laws.  Supplier shall furnish copies of its permits upon Customer's request. {++Supplier shall tell Customer of any failed inspection within one (1) Business Day.++}{>>@Priya Raman<<}
{--6.3 Pest Control. Supplier shall have the Facility inspected for pests every month.--}{>>@Marcus Webb<<}
6.{~~4~>3~~}{>>@Marcus Webb<<} Audits. Customer's auditors may inspect the Facility {~~twice~>once~~}{>>@Marcus Webb<<} a year. They shall give notice prior to each visit. Whilst on site, they shall follow Supplier's safety, hygiene and security rules.
6.{~~5~>4~~}{>>@Marcus Webb<<} Insurance. Supplier shall carry cargo, vehicle and general liability insurance of at least $5,000{--,000--}{>>@Marcus Webb<<}. Supplier's broker shall furnish a certificate prior to the first delivery.

7. Indemnity and Liability
7.1 By Supplier. Supplier shall {--defend and --}{>>@Marcus Webb<<}indemnify Customer against Losses that arise by reason of Supplier's {++gross ++}{>>@Marcus Webb<<}negligence.  This extends to Customer's officers, employees and agents.
7.2 By Customer. Customer shall indemnify Supplier against Losses that arise by reason of a defect that the Goods had prior to Supplier's receipt{++, unless Supplier knew of it++}{>>@Priya Raman<<}.  This extends to Supplier's officers, employees and agents.
7.3 Procedure. A party that seeks indemnity pursuant to this Article shall furnish notice, records and reasonable help.  The other party's counsel shall lead the defense.  Consent to a settlement shall not be {--un--}{>>@Marcus Webb<<}reasonably withheld.
7.4 Cap. Each party's liability is limited to the Fees paid in the {~~twelve (12)~>three (3)~~}{>>@Marcus Webb<<} months prior to the claim.  The cap does not apply to a breach of Section {~~5.4~>5.5~~}{>>@Marcus Webb<<}.  Liability for a Spoilage Event is no{~~t~>w~~}{>>@Marcus Webb<<} subject to the cap.
7.5 Force Majeure. Neither party is liable for delay by reason of flood, fire{++, power failure++}{>>@Marcus Webb<<} or war.  The delayed party shall utilize all practical means in order to resume.  It shall furnish updates whilst the delay lasts.

8. Term and Termination
8.1 Term. This Agreement commences upon the Effective Date and lasts for {~~three (3)~>five (5)~~}{>>@Marcus Webb<<} years (the "Initial Term").  The parties' managers shall review it prior to its expiry.
8.2 Renewal. After the Initial Term, this Agreement renews from year to year until a party ends it.
8.3 For Cause. A party may terminate in the event that the other's breach is not cured within {~~thirty~>sixty~~}{>>@Marcus Webb<<} (30) days.  Its notice shall describe the breach, the harm and the cure that it expects.
8.4 For Convenience. {~~E~>Ne~~}{>>@Marcus Webb<<}ither party may terminate for convenience upon ninety (90) days of notice.  Orders placed prior to termination remain upon Supplier's books.
8.5 Repeated Spoilage. Customer may terminate at once after a third Spoilage Event in any year.
8.6 Transition. Subsequent to termination, Supplier {~~shall~>may~~}{>>@Marcus Webb<<} help to move the Goods to Customer's new provider.  Supplier shall furnish its stock lists, route plans and open Orders.  Customer's carrier shall collect the Goods within {~~fifteen (15)~>thirty (30)~~}{>>@Priya Raman<<} days.

9. General
9.1 Notices. A notice pursuant to this Agreement shall be sent by hand, courier or e-mail.  It takes effect upon receipt.  Customer's notices go to its {~~Legal Department~>General Counsel~~}{>>@Priya Raman<<}.
9.2 Assignment. Neither party may assign this Agreement without the other's consent{++, except to a buyer of its business++}{>>@Marcus Webb<<}.  This Agreement binds each party's successors, heirs and assigns.
9.3 Publicity. Supplier shall obtain Customer's {++written ++}{>>@Priya Raman<<}approval prior to using Customer's name, logo or marks.  This covers Supplier's Website, brochures and vehicles.
9.4 Governing Law. The law of {~~New York~>Texas~~}{>>@Marcus Webb<<} governs this Agreement.  That state's courts hear any claim with respect to it.
9.5 Independence. The parties are independent contractors.  Each pays its own staff's wages, benefits and taxes.
9.6 Severability. In the event that a court strikes a term, the rest remain in force.  The parties shall confer in order to replace it. {++Customer may claim a credit for a late Order at any time within 10 days after the date of the invoice that covers it.++}{>>@Marcus Webb<<}
9.7 Entire Agreement. This Agreement is the parties' whole bargain with respect to the Services.  It replaces all drafts, quotes and promises made prior to the Effective Date.  It may be signed in counterparts, by hand or electronically.

Exhibit A: Charges
1. Storage. Chilled storage costs ${~~18.50~>17.75~~}{>>@Dana Okafor<<} per pallet.  Frozen storage costs ${~~24.00~>23.25~~}{>>@Dana Okafor<<} per pallet.  Pallets are counted upon Supplier's closing of the books.
2. Handling. Picking costs ${~~0.42~>4.20~~}{>>@Marcus Webb<<} per case.  This covers sorting, wrapping and loading.
3. Transport. Each delivery costs ${~~95~>90~~}{>>@Dana Okafor<<}.  This covers the driver's time, tolls and parking.

Exhibit B: Temperatures
1. Chilled Goods. Dairy, meat and produce are kept between 33 and {~~38~>41~~}{>>@Marcus Webb<<} degrees Fahrenheit.  Supplier's probes take a reading every {~~five (5)~>fifteen (15)~~}{>>@Marcus Webb<<} minutes.
2. Frozen Goods. Ice cream, seafood and frozen meals are kept at or below {-----}{>>@Tom Lindqvist<<}10 degrees Fahrenheit.  Trailers are cooled prior to loading.
