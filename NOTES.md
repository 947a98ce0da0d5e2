# Notes

## Open questions
- Should a class that was closed when she confirmed "check every vase" get a sentence of its own when it reopens? Counting two changes isn't enough there: she had no card to check that vase against, and the reopening is just one change, so the vase could be wrong with nothing said. Rule 10 forbids that, so for now it gets the sentence that's given below. The warning itself follows the count exactly.

## Rules that must always hold
1. No stem is ever in two vases, whether they're proposed or entered.
2. Every vase that's proposed or entered has what its class calls for: the number of stems, the stage of bloom, and matching or different varieties.
3. Vases are proposed in the grower's order. A class goes without only if the stems that her entries and her higher classes leave can't fill it.
4. Replanning never touches an entered vase. Its stems can't be regraded, given another quality, discarded or proposed again while it's entered.
5. An entry is refused once the secretary has closed its class, and so is a withdrawal.
6. A grower can't see or change another's stems, ranking, vases or entries. A secretary sees entries, and none of the rest.
7. Only a secretary sets up shows and classes, and a class's requirement can't change while it has entries.
8. The stems that a short vase's card asks for are enough to fill its class, along with every higher class that now has a vase, whether or not she has confirmed her replans. README.md gives the limit.
9. On an ordinary bench, one stem fewer wouldn't do. README.md gives the limit.
10. If she does as the latest replan notice says, her vases are those on her cards, whichever earlier unconfirmed moves she had made. Whatever the secretary changes, the notice either has every move that this calls for, or tells her to check every vase, or else each one whose moves it may lack. README.md gives the limit.
11. Adding stems never makes her plan worse in her order.
12. A published class never becomes a draft.
13. Changing a stem's quality never costs her a class, and never changes a vase that she has chosen or entered. The one exception is beyond README.md's exact limit: a trade that rule 14 calls for is made even if rule 3 then fills a dearer class with a lower vase's stems.
14. On any bench, no proposed vase that isn't her choice could be made finer by trading one stem for a spare one, or for one in a lower proposed vase that isn't her choice, with both vases still right.
15. Nobody else learns her qualities or choices, not even a secretary from her entries.
16. The chooser's label for a stem names the class whose card has it.
17. A choice that's canceled or refused changes nothing.
18. With up to 30 stems and 8 ranked classes, entering or keeping a vase changes no other card's stems, whether or not she has confirmed.
19. Renaming a variety never changes an entered stem.

## Other rules that a user would notice
- A class calls for 1 to 24 stems at exactly one stage: bud, perfect or full bloom. No class takes a blown rose. For a single stem, any variety will do.
- A class's number is from 1 to 999, and is unique in its show. A class begins as a draft.
- No class closes at a set time. Only a secretary closes one, even after the show's date, and she can reopen it.
- A class can be removed until it has entries. A show can't be removed.
- A grower has at most one entry in a class. It stays entered if she drops the class from her ranking.
- A grower may take back an entry until its class closes. That's always her own act, and never the planner's.
- Each show has its own stems, numbered from 1 for each grower. A discarded stem can be brought back, and its number isn't reused.
- A blown stem isn't counted or labeled as spare. The Vases screen lists it under "Blown stems", where she can still tap it.
- A grower can list 500 stems for one show, counting discarded ones, and up to 50 at a time. She can rank 100 classes, but can't add one that has closed.
- Two names are one variety if they differ only in capitals, apostrophes, invisible characters, or the number or kind of spaces between their words. New stems take the spelling and the color that the variety already has.
- A variety can be renamed or recolored unless one of its own stems is entered. Renaming it to another's name merges the two. Both then have the spelling and color that she gave, unless the other has an entered stem, in which case the renamed stems take that one's.
- When a change to an entered stem is refused, she's told to withdraw its vase only while its class is open. Otherwise it says, for example, "Stem 1 is entered in class 1, which has closed. It can't be changed." If several entries are in the way, a closed class is named first.
- A stem is Outstanding, Good or Fair, and is Good unless she says otherwise. Outstanding and Fair stems are marked in words wherever they're named, even in the notice. One vase is finer than another if it has fewer Fair stems, or as few and more Outstanding ones.
- A plan is made in three steps, each of which only settles the ties that the one before leaves. First, going down her ranking, each class gets a vase if it can, and keeps her choice if it can, whatever the qualities. Then her first class's vase is as fine as it can be, then her second's, and so on. Last, it stays close to the vases that she has. README.md gives the limit.
- When a class closes before she has entered, its stems are free for her other classes. If it's reopened, the plan starts from those that she has left in its vase, and the notice allows for her having moved any that were proposed elsewhere meanwhile.
- A replan stays close to the vases that she was first shown, or last chose or confirmed. A vase that's still good only changes if that lets her fill a class that she otherwise couldn't, or makes it finer, or another vase needs its stems. Until she confirms, a change to her stems, ranking or classes starts from those vases again, so undoing a regrade puts its stem back.
- Entering, keeping, withdrawing, choosing stems and letting the app choose change no other card for nothing, confirmed or not. Where starting from her confirmed vases would change one, that plan and later ones stay close to the cards that she had as she pressed. Their lines stay in the notice. README.md gives the limit.
- The replan notice counts every form that a vase has had since she last confirmed it, chose its stems or withdrew it, or since it appeared. Going without is a form with no stems. "Take out" names each stem that was in any of them and is neither proposed there now nor entered, and "put in" names each proposed stem that was missing from any. Confirming clears the notice, and entering a vase clears its line.
- A change is counted each time a class that she has ranked and not entered is closed, reopened, removed or given a new requirement, so closing two at once is two. After two, with no change or confirmation of hers between them, the notice adds "The classes changed more than once, so check every vase against its card." That shows whenever she has a card, even a short one, and even if the notice has no moves. It stays until she confirms.
- If a class is closed when she confirms that warning, and then reopens, the notice adds, for example, "Class 1 was closed when you checked your vases, so check it against its card." That stays until she confirms it, or enters or drops the class, and a new warning takes its place.
- The Vases link has a badge while there's a notice, with the number of its lines, or "!" if it has no moves.
- Confirming is refused if the notice's classes or moves have changed since she saw it, or what it tells her to check. Stems are compared by their numbers, so a new name, stage or quality that changes no move doesn't make it stale.
- The notice adds "You may have made some of these moves already." when its lines come from more than one replan, even if each vase changed only once.
- A vase that her own change to her stems or ranking makes possible just appears, if none of those forms had any stems. One that comes about in any other way, as when a class closes, is in the replan notice, with the stems to put in.
- A short vase's card never asks for a quality, and allows for rearranging the higher vases that aren't her choice. It ignores entered and discarded stems, lower classes, and higher ones that go without.
- If a higher class that goes without could use the stems that a card asks for, it gets them, by rule 3, and the lower card then asks again.
- For a matching class, the card asks for stems of one variety, and names the first of hers that would do, alphabetically and ignoring capitals and accents. It says "of one variety" if she needs the whole vase, and "of a new variety" if she needs less and none of hers would do. For a class of different varieties, it counts new varieties, with one stem of each.
- Her varieties, for a card to name, are those of her stems that aren't entered or discarded, at any stage. So a card may ask for a perfect stem of a variety that she has only in bud.
- The card adds "or to rank this class higher" if her free stems could fill that class by itself.
- The card of a vase that isn't her choice says "A finer vase would cost you a lower class." exactly when the stems that her entries, her choices and her higher vases leave could make a finer one.
- A proposed vase has "Choose stems" whenever there's another stem to offer, and a short card never has. The chooser offers the vase's own stems, and those at its class's stage that are spare or proposed for her other classes, which are labeled as in "For class 2". They go by variety, alphabetically and ignoring capitals and accents, and then by number. Its status line and buttons stay in view however long the list is.
- She may take several stems at once, from any of her proposed vases, even one that's her choice. The vase that she chose has no line in the notice, and the rest is replanned. The stems that she took no longer count as part of the vases that a replan stays close to.
- A choice is refused if a higher class would go without, or could only be filled by undoing a higher choice that she took no stem from. That includes a short class which could be filled once the choice that she took from had ended. The chooser stays open, and its status line names the class. A lower class may go without. A choice may also cost a higher class its vase or its choice, if a still higher class that was short gains a vase by it, since that's better in her own order.
- Choosing a vase's stems or pressing "Keep this vase" marks it "Your choice", and confirming a notice doesn't. Keeping a vase doesn't say that she has made its moves, so its line stays in the notice.
- Her choice gives way only when it no longer meets its class, or a higher class would otherwise go without. It's an ordinary vase from then on, even if she undoes the cause. "Let the app choose", choosing one of its stems for another class, entering the vase and dropping the class also end it.
- A closed class holds no stems, even if they were her choice. If it's reopened, they're her choice again, unless one has gone to a vase that she has since confirmed, chosen, kept or entered, or that has just appeared.
- Entering a vase, keeping it and letting the app choose are refused if it has been replanned since she saw it.
- A chooser or a stem's dialog goes away if a change elsewhere takes its vase or its stem, and stays shut if that's undone.
- A secretary sees each entry's grower, varieties and time, but not its stems' numbers or qualities.

## Who may do what
- **A visitor** can only join or sign in. Whoever joins is a grower.
- **A grower** sees every show and its published classes. She lists, grades and discards her own stems, ranks classes, and enters and withdraws her own vases.
- **A secretary** can do all that. In every show she also drafts, publishes, closes and reopens classes, and sees the entries by class. She can invite and disable growers. She may compete, and then sees her rivals' entries, as she would on paper, but not their other stems.
- **An admin** is a secretary who also gives out roles.
