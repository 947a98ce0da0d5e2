# Reviews

## 2027-01-09, at d3ddc67

Three bugs were seen. None loses saved data, shows one grower another's stems or proposes a vase that breaks its class's rule.

In the cases below, all stems and classes are at the perfect stage, and stems are Good unless marked. She lists her stems, ranks the classes in the order of their numbers, and confirms each notice unless the case says otherwise.

### Bugs, worst first

**1. A choice is accepted although a higher class goes without.**
- Input: she has Peace #1 to #3, Elina #4, Gemini #5 and Alexander #6. Class 1 is for 2 different, class 2 for 3 matching, class 3 for 2 matching and class 4 for 1 stem. She chooses #1 and #4 for class 1. Class 2 is then short, class 3 has #2 and #3, and class 4 has #6. Now she chooses #4 for class 4.
- Right answer: class 3 keeps a vase, or else the chooser stays open and names it. NOTES.md says "A choice is refused if a higher class would go without", and class 3 is above class 4.
- What it did: the chooser closed, and class 4 has #4. Class 1 has #5 and #6, class 2 has #1 to #3, and the notice says "Class 3: this can't be filled now, so take out Peace #2 and Peace #3." It's the same if she had pressed "Keep this vase" on class 3, so a higher choice that she took no stem from is undone too.
- She does gain class 2, so the owner may prefer this outcome. If so, it's NOTES.md that is wrong. It's rare: on drawn benches of 24 or 30 stems and 8 classes, 3 of 40,000 accepted choices cost a higher class its vase or its choice.

**2. Entering or keeping one vase changes another that was still good, for nothing.**
- Input: she has Elina #1, Peace #2, Elina #3 (Outstanding), and Gemini #4 and #5. Classes 1 and 2 are for 1 stem, and have #3 and #1. She regrades #1 as blown, and is told "Class 2: take out Elina #1, and put in Peace #2." Without pressing "I've moved them", she enters class 1.
- Right answer: class 2 still has #2. NOTES.md says that a vase that's still good "only changes if that lets her fill a class that she otherwise couldn't, or makes it finer, or another vase needs its stems". None of those holds.
- What it did: class 2's card changed to Gemini #4, which is no finer, and #2 became spare. The notice says "Class 2: take out Elina #1 and Peace #2, and put in Gemini #4." If she had made the first move, she has to make another.
- "Keep this vase" does it too. She has Peace #1 to #3 and Elina #4 (Outstanding), and two classes for 1 stem have #4 and #1. She ranks class 2 first, so that class 1 is told to put in #2. Without confirming, she keeps class 2's vase, and class 1's card changes from #2 to #1.
- On drawn benches of 24 or 30 stems and 8 classes with a notice showing, about 1 in 80 of those presses changed other vases, and up to three at once.

**3. The chooser opens by itself.** This one is small.
- Input: she has Peace #1 and #2, and Elina #3. Class 1 is for 2 matching, and class 2 for 1 stem. While class 1's chooser is open, #1 is regraded as blown on her other device. Class 1 goes short, and the chooser goes away. Later, on the same screen, she taps #1 and regrades it as perfect.
- Right answer: class 1's card has its vase again, and no dialog is open, since she hasn't pressed "Choose stems".
- What it did: class 1's chooser opened again, over her vases.

### Known gaps that could hurt, for the owner to decide
README.md or NOTES.md names each of these, so they aren't counted as bugs.
- **Closing two classes in a row can leave her with a wrong vase, and no warning.** That's "the limit on the notice", and a secretary does it on any show morning. She has Peace #1 (Outstanding), #2 and #3 (Fair), in three classes for 1 stem. Class 1 closes, and class 3 is told to take out #3 and put in #2. She does, and hasn't yet confirmed when class 2 closes. The notice now says for class 3 to take out #3 and put in #1. If she does so, a vase for one stem has both #1 and #2. Likewise, if a class is closed and then reopened, the notice vanishes, though she may have made its moves.
- **On a larger bench, Enter or Keep can reshuffle vases that she has confirmed.** With no notice showing, that happened on 7 of 2,501 presses with 45 stems and 12 classes at one stage, and on 16 of 1,168 with 60 stems and 15 classes. One press changed up to 8 other vases.
- **On a crowded bench, undoing a slip doesn't always bring her classes back.** With 60 stems, 20 mostly matching classes and a notice unconfirmed, regrading a stem as blown and then as perfect again left a worse plan 13 times in 2,016. It never did in 964 tries where she had confirmed first.
- **The chooser says "These make a vase." even when a lower class will go without, or another of her choices will end.** She only learns it afterward, and an ended choice doesn't come back.

### What was tried, with nothing else found
- **The built server against a separate model that tries every plan:** 587,000 random steps on 22,000 benches of up to 11 stems and 5 classes. They added, regraded, discarded, ranked, chose, kept, entered, withdrew, confirmed, closed and reopened. Which classes were filled, which choices stayed, how fine each vase was and each short card's number always agreed, and no refusal changed her cards or notice. A grower who followed the notices had the vases on her cards, except 54 times, each just after she ranked a class. In the one that was traced, she had left that class's old vase standing, and the new one had no line (README.md's limit).
- **Larger benches:** about 210,000 steps with 24 to 300 stems. No change of quality cost a class, and adding stems never made a plan worse. Of 3,207 short cards on crowded benches, none asked for too few stems, and 2 asked for too many.
- **Time:** 334 drawn benches of up to 500 stems and 100 classes, and a search for the slowest bench of 30 stems and 8 classes. The slowest call took 0.26 s.
- **Strangers and races:** a visitor, another grower, and a secretary acting above her role. 100 races of two entries, a choice and a close. A kill and restart. Odd names of varieties, stem numbers and dates.
- **The page:** double presses, Discard and Undo, the chooser on a phone, and a choice sent offline, late or with its reply lost.

## 2027-01-09, second review, at 9661c8c

This one looked where the first didn't: at the secretary's edits, renames, accounts, older saved data, and the page in a real browser. It found one new bug, and another way into each of the first review's bugs 2 and 3. The code hasn't changed since that review. The cases follow its conventions.

### Bugs, worst first

**4. Reopening a class doesn't give her choice back, and a lower class keeps its stem.**
- Input: she has Peace #1. Classes 1 and 2 are for 1 stem, so class 2 is short. She presses "Keep this vase" on class 1. The secretary closes class 1, and the notice says "Class 2: put in Peace #1." She doesn't move it or confirm, but lists Elina #2. The secretary reopens class 1.
- Right answer: class 1 has #1 and says "Your choice", and class 2 has #2. NOTES.md says that the stems are "her choice again, unless one has gone to a vase that she has since confirmed, chosen, kept or entered, or that has just appeared". She did none of those. Class 2's vase didn't just appear either, since NOTES.md keeps those words for a vase that her own change brings about, and this one was in the notice.
- What it did: class 1 has #2, class 2 has #1, and neither is her choice. The notice says "Class 1: take out Peace #1, and put in Elina #2." So she's told to give the bloom that she picked for her dearest class to a lower one.
- Her choice does come back if she lists Elina after the reopening, or if class 2 had a Fair stem and wasn't short.
- It can also happen with no short class. She has Peace #1 (Outstanding) and #2, in two classes for 1 stem. She ranks class 2 first and, without confirming, keeps its vase, which has #1. Class 2 closes, she lists a bud, and it reopens. It has #1, but is no longer her choice.
- A choice was lost at a reopening on 18 of 25,000 drawn mornings, in which classes closed and reopened often.

**More of bug 2: "Let the app choose" also changes another vase for nothing.**
- Input: she has Elina #1 and Gemini #2, in two classes for 1 stem, and keeps class 1's vase. She lists Peace #3 and #4, both Outstanding, and class 2 is told to put in #3. Without confirming, she presses "Let the app choose" on class 1.
- Right answer: class 1 gets #4, which is spare and just like #3, and class 2 still has #3. That's by the rule that bug 2 quotes.
- What it did: class 1 got #3, and class 2 was told to take #3 out again and put in #4.

**More of bug 3: a stem's dialog opens by itself too.** This one is small.
- Input: she has Peace #1, in a class for 1 stem, and taps it. While its dialog is open, she enters the vase on her other device, and the dialog goes away. Later, on the first screen, she withdraws the vase.
- Right answer: no dialog is open, since she hasn't tapped a stem.
- What it did: #1's dialog opened again, over her vases.

### Known gaps that could hurt, for the owner to decide
- **A misspelled variety can't be corrected once a stem of the right spelling is entered.** She has Peace #1 and #2, and "Paece" #3. She enters #1 in class 1, which then closes. Class 2 is for 2 different, and its card has #2 and #3, which are really one variety. Renaming "Paece" is refused with "Stem 1 is entered in class 1. It can't be changed unless you withdraw that vase.", which she can no longer do. NOTES.md has that rule. Her way out is to discard #3 and list it again under a new number, and nothing tells her so.
- **The secretary can't tell namesakes' entries apart, or strike out a false one.** Anyone can join under a name that another grower has, and nobody can change a name after joining. The Entries screen, which is printed for the stewards, then has two lines for "ann", with no address on either. Disabling one of them leaves her entry there, unmarked, since only its grower can withdraw it.

### What was tried, with nothing else found
- **The built server against a new model that tries every plan:** 494,000 random steps on 25,000 benches of up to 10 stems and 4 classes, at mixed stages. Besides the first review's steps, she renamed, merged and recolored varieties, changed qualities and dropped classes, and the secretary retitled and removed classes and changed what they call for. The secretary never made two changes in a row, which is README.md's limit. Apart from bugs 2 and 4, the filled classes, choices and fineness agreed, and no vase changed for nothing while she had no notice. A grower who made some or all of each notice's moves had the vases on her cards once she followed the latest.
- **Races:** 300 of an entry against a new requirement, the class's removal or a merge of its varieties. Just one of the two won each time.
- **Accounts:** joining with an invited or disabled address, inviting a member or someone of higher rank, deleting a member, an admin demoting herself, bad addresses, and a restart with ADMIN_EMAIL set to a member's.
- **Saved data:** 150 shows saved by each of the two earlier formats' builds (b7c3db3 and 1ea560a) kept their cards and entries. Notices differed only where their rules have since changed. With its journal cut short, the server refused to start, and said why.
- **The page in Chromium:** double clicks on Close and Enter, two secretaries editing one class, a schedule of 300 classes, the print view, a show's five screens at a phone's width, and another time zone. Reranking by keyboard and typing during a save, both on a slow line. Entering 16 vases whose varieties and titles had control characters, markup or emoji.
- **Time:** 84 drawn benches of 24 to 150 stems, with mixed qualities. The slowest plan took 14 ms.
