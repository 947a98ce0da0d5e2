# Notes

README.md explains the words that are used here, and gives the limit of each rule that has one.

## Rules that must always hold
1. No stem is ever in two vases, whether they're proposed or entered.
2. Every vase that's proposed or entered has what its class calls for: the number of stems, the stage of bloom, and matching or different varieties.
3. Vases are proposed in the grower's order. A class goes without only if the stems that her entries and her higher classes leave can't fill it.
4. Replanning never touches an entered vase. Its stems can't be regraded, given another quality, renamed, recolored, discarded or proposed again while it's entered.
5. An entry is refused once the secretary has closed its class, and so is a withdrawal.
6. Nobody else can see or change a grower's stems, qualities, ranking, choices or vases. Only a secretary sees her entries, and then just each one's grower, varieties, colors and time.
7. Only a secretary sets up shows and classes. A published class never becomes a draft, and a class with entries can't be removed or given a new requirement.
8. The stems that a short card asks for are enough to fill its class, along with every higher class that now has a vase, whether or not she has confirmed her replans. Within the limit, one stem fewer wouldn't do.
9. If she does as the latest notice says, her vases are those on her cards, whichever earlier unconfirmed moves she had made. Whatever the secretary changes, the notice either has every move that this calls for, or tells her to check every vase, or else each one whose moves it may lack. This has a limit.
10. Adding stems never makes her plan worse in her order.
11. On any bench, no proposed vase that isn't her choice could be made finer by trading one stem for a spare one, or for one in a lower proposed vase that isn't her choice, with both vases still right.
12. Changing a stem's quality never costs her a class, and never changes a vase that she has chosen. The one exception is beyond the limit on the plan: a trade that rule 11 calls for is made even if rule 3 then fills a dearer class with a lower vase's stems.
13. Entering, keeping, withdrawing, choosing stems and letting the app choose change no other card for nothing, whether or not she has confirmed, and the first two change no other card's stems at all. That's exact for up to 30 stems and 8 ranked classes. Where starting from her confirmed vases would change a card, that plan and later ones stay close to the cards that she had as she pressed, and their lines stay in the notice.
14. The chooser's label for a stem, such as "For class 2", names the class whose card has it.
15. A choice that's canceled or refused changes nothing.

## Other rules that a user would notice

### Who may do what
- A visitor can only join or sign in. Whoever joins is a grower, and sees every show and its published classes.
- A secretary manages the classes of every show, and can invite and disable growers. She may compete, and then sees her rivals' entries, as she would on paper.
- An admin is a secretary who also gives out roles.

### Shows, classes and entries
- A class calls for 1 to 24 stems at exactly one stage: bud, perfect or full bloom. No class takes a blown rose. For a single stem, any variety will do.
- A class's number is from 1 to 999, and is unique in its show. A class begins as a draft, and can be removed until it has entries. A show can't be removed.
- No class closes at a set time. Only a secretary closes one, even after the show's date, and she can reopen it.
- A grower can rank 100 classes, but can't add one that has closed.
- She has at most one entry in a class, which stays entered if she drops the class from her ranking. She may withdraw it until its class closes.
- Entering a vase, keeping it and letting the app choose are refused if it has been replanned since she saw it.

### Stems and varieties
- Each show has its own stems, numbered from 1 for each grower. She can list 500, counting discarded ones, and up to 50 at a time. A discarded stem can be brought back, and its number isn't reused.
- A stem is Outstanding, Good or Fair, and is Good unless she says otherwise. Outstanding and Fair stems are marked in words wherever they're named, even in the notice.
- A blown stem isn't counted or labeled as spare. The Vases screen lists it under "Blown stems", where she can still tap it.
- Two names are one variety if they differ only in capitals, apostrophes, invisible characters, or the number or kind of spaces between their words. New stems take the spelling and the color that the variety already has.
- A variety can be renamed or recolored unless one of its own stems is entered, and its discarded stems change with it. Renaming it to another's name merges the two. Both then have the spelling and color that she gave, unless the other has an entered stem, in which case the renamed stems take that one's.
- When a change to an entered stem is refused, she's told to withdraw its vase only while its class is open. Otherwise it says, for example, "Stem 1 is entered in class 1, which has closed. It can't be changed." If several entries are in the way, a closed class is named first.
- A chooser or a stem's dialog goes away if a change elsewhere takes its vase or its stem, and stays shut if that's undone.

### The plan
- A plan is made in three steps, each of which only settles the ties that the one before leaves. First, going down her ranking, each class gets a vase if it can, and keeps her choice if it can, whatever the qualities. Then her first class's vase is as fine as it can be, then her second's, and so on. Last, it stays close to the vases that she has.
- One vase is finer than another if it has fewer Fair stems, or as few and more Outstanding ones.
- The vases that a replan stays close to are those that she was first shown, or last chose or confirmed. A vase that's still good only changes if that lets her fill a class that she otherwise couldn't, or makes it finer, or another vase needs its stems. Until she confirms, a change to her stems, ranking or classes starts from those vases again, so undoing a regrade puts its stem back.
- When a class closes before she has entered, its stems are free for her other classes, even if they were her choice. If it's reopened, the plan starts from those that she has left in its vase, and the notice allows for her having moved any that were proposed elsewhere meanwhile.
- The card of a vase that isn't her choice says "A finer vase would cost you a lower class." exactly when the stems that her entries, her choices and her higher vases leave could make a finer one.

### Short cards
- A short card's number allows for rearranging the higher vases that aren't her choice. It ignores qualities, entered and discarded stems, lower classes, and higher ones that go without. If one of those higher classes could use the stems that it asks for, that class gets them, by rule 3, and the card asks again.
- For a matching class, the card asks for stems of one variety, and names the first of hers that would do, alphabetically and ignoring capitals and accents. It says "of one variety" if she needs the whole vase, and "of a new variety" if she needs less and none of hers would do. For a class of different varieties, it counts new varieties, with one stem of each.
- Her varieties, for a card to name, are those of her stems that aren't entered or discarded, at any stage. So a card may ask for a perfect stem of a variety that she has only in bud.

### Her choices
- Choosing a vase's stems or pressing "Keep this vase" marks it "Your choice", and confirming a notice doesn't. A vase whose stems she chose has no line in the notice. Keeping one doesn't say that she has made its moves, so its line stays.
- A proposed vase has "Choose stems" whenever there's another stem to offer, and a short card never has. The chooser offers the vase's own stems, and those at its class's stage that are spare or proposed for her other classes. They go by variety, alphabetically and ignoring capitals and accents, and then by number. Its status line and buttons stay in view however long the list is.
- She may take several stems at once, from any of her proposed vases, even one that's her choice, and the rest is replanned. The stems that she took no longer count as part of the vases that a replan stays close to.
- A choice is refused if a higher class would go without, or could only be filled by undoing a higher choice that she took no stem from. That includes a short class which could be filled once the choice that she took from had ended. The chooser stays open, and its status line names the class.
- A choice may cost a lower class its vase. It may also cost a higher class its vase or its choice, if a still higher class that was short gains a vase by it, since that's better in her own order.
- Her choice gives way only when it no longer meets its class, or a higher class would otherwise go without. It's an ordinary vase from then on, even if she undoes the cause. "Let the app choose", choosing one of its stems for another class, entering the vase and dropping the class also end it.
- If a class closes and is reopened, its stems are her choice again, unless one has gone to a vase that she has since confirmed, chosen, kept or entered, or that has just appeared.

### The notice
- The notice counts every form that a vase has had since she last confirmed it, chose its stems or withdrew it, or since it appeared. Going without is a form with no stems. "Take out" names each stem that was in any of them and is neither proposed there now nor entered, and "put in" names each proposed stem that was missing from any. Confirming clears the notice, and entering a vase clears its line.
- A vase that her own change to her stems or ranking makes possible just appears, if none of those forms had any stems. One that comes about in any other way, as when a class closes, is in the notice, with the stems to put in.
- The notice adds "You may have made some of these moves already." when its lines come from more than one replan, even if each vase changed only once.
- Confirming is refused if the notice's classes or moves have changed since she saw it, or what it tells her to check. Stems are compared by their numbers, so a new name, stage or quality that changes no move doesn't make it stale.
- The Vases link has a badge while there's a notice, with the number of its lines, or "!" if it has no moves.

### Checking her vases
- A change is counted each time a class that she has ranked and not entered is closed, reopened, removed or given a new requirement, so closing two at once is two. After two, with no change or confirmation of hers between them, the notice adds "The classes changed more than once, so check every vase against its card." That shows whenever she has a card, even a short one, and even if the notice has no moves. It stays until she confirms.
- If a class is closed when she confirms that warning, and then reopens, the notice adds, for example, "Class 1 was closed when you checked your vases, so check it against its card." That stays until she confirms it, or enters or drops the class, and a new warning takes its place.
