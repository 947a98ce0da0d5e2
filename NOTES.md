# Notes

## Open questions
None.

## Rules that must always hold
1. No stem is ever in two vases, whether they're proposed or entered.
2. Every vase that's proposed or entered has what its class calls for: the number of stems, the stage of bloom, and matching or different varieties.
3. Vases are proposed in the grower's order. A class goes without only if the stems that her entries and her higher classes leave can't fill it.
4. Replanning never touches an entered vase. Its stems can't be regraded, discarded or proposed again while it's entered.
5. An entry is refused once the secretary has closed its class, and so is a withdrawal.
6. A grower can't see or change another's stems, ranking, vases or entries. A secretary sees entries, and none of the rest.
7. Only a secretary sets up shows and classes, and a class's requirement can't change while it has entries.
8. The stems that a short vase's card asks for are enough to fill its class, along with every higher class that now has a vase, whether or not she has confirmed her replans. README.md gives the limit.
9. On an ordinary bench, one stem fewer wouldn't do. README.md gives the limit.
10. If she does as the latest replan notice says, her vases are those on her cards, whichever earlier unconfirmed moves she had made. README.md gives the limit.
11. Adding stems never makes her plan worse in her order.
12. A published class never becomes a draft.

## Other rules that a user would notice
- A class calls for 1 to 24 stems at exactly one stage: bud, perfect or full bloom. No class takes a blown rose. For a single stem, any variety will do.
- A class's number is from 1 to 999, and is unique in its show. A class begins as a draft.
- No class closes at a set time. Only a secretary closes one, even after the show's date, and she can reopen it.
- A class can be removed until it has entries. A show can't be removed.
- A grower has at most one entry in a class. It stays entered if she drops the class from her ranking.
- A grower may take back an entry until its class closes. That's always her own act, and never the planner's.
- Each show has its own stems, numbered from 1 for each grower. A discarded stem can be brought back, and its number isn't reused.
- A grower can list 500 stems for one show, counting discarded ones, and up to 50 at a time. She can rank 100 classes, but can't add one that has closed.
- Two names are one variety if they differ only in capitals, apostrophes, invisible characters, or the number or kind of spaces between their words. New stems take the spelling and the color that the variety already has.
- Renaming a variety to another's name merges the two. That's refused while a stem of either is entered.
- Where several vases would do for a class, the app picks one that leaves her lower classes fillable. It never gives up a higher class for lower ones.
- When a class closes before she has entered, its stems are free for her other classes. If it's reopened, the plan starts from those that she has left in its vase, and the notice allows for her having moved any that were proposed elsewhere meanwhile.
- A replan stays close to the vases that she was first shown, or last chose or confirmed. A vase that's still good only changes if that lets her fill a class that she otherwise couldn't, or another vase needs its stems.
- The replan notice counts every form that a vase has had since she last confirmed, chose or withdrew it, or since it appeared. Going without is a form with no stems. "Take out" names each stem that was in any of them and is neither proposed there now nor entered, and "put in" names each proposed stem that was missing from any. Confirming clears the notice, and entering a vase clears its line.
- The notice adds "You may have made some of these moves already." when its lines come from more than one replan, even if each vase changed only once.
- A vase that her own change to her stems or ranking makes possible just appears, if none of those forms had any stems. One that comes about in any other way, as when a class closes, is in the replan notice, with the stems to put in.
- A short vase's card allows for rearranging the higher vases. It ignores entered and discarded stems, lower classes, and higher ones that go without.
- If a higher class that goes without could use the stems that a card asks for, it gets them, by rule 3, and the lower card then asks again.
- For a matching class, the card asks for stems of one variety, and names the first of hers that would do, alphabetically and ignoring capitals and accents. It says "of one variety" if she needs the whole vase, and "of a new variety" if she needs less and none of hers would do. For a class of different varieties, it counts new varieties, with one stem of each.
- Her varieties, for a card to name, are those of her stems that aren't entered or discarded, at any stage. So a card may ask for a perfect stem of a variety that she has only in bud.
- The card adds "or to rank this class higher" if her free stems could fill that class by itself.
- She can choose a proposed vase's stems herself, from its own and her spare ones. A later replan may still change them.
- Entering is refused if the vase has been replanned since she saw it.
- A secretary sees each entry's grower, varieties and time, but not its stems' numbers.

## Who may do what
- **A visitor** can only join or sign in. Whoever joins is a grower.
- **A grower** sees every show and its published classes. She lists, grades and discards her own stems, ranks classes, and enters and withdraws her own vases.
- **A secretary** can do all that. In every show she also drafts, publishes, closes and reopens classes, and sees the entries by class. She can invite and disable growers. She may compete, and then sees her rivals' entries, as she would on paper, but not their other stems.
- **An admin** is a secretary who also gives out roles.
