# Notes

## Open questions
The brief is silent on these. Each has been decided as it says here.

- **May a grower take back an entry?** Yes, until its class closes. It's always her own act, and never the planner's.
- **Should a higher class get just any stems?** No. Where several vases would do for it, the app picks one that leaves her lower classes fillable. It never gives up a higher class for lower ones.
- **May a secretary compete?** Yes. She then sees her rivals' entries, as she would on paper, and still can't see their other stems.
- **Do classes close at a set time?** No. Only a secretary closes one, even after the show's date, and she can reopen it.

## Rules that must always hold
1. No stem is ever in two vases, whether they're proposed or entered.
2. Every vase that's proposed or entered has what its class calls for: the number of stems, the stage of bloom, and matching or different varieties.
3. Vases are proposed in the grower's order. A class goes without only if the stems that her entries and her higher classes leave can't fill it.
4. Replanning never touches an entered vase. Its stems can't be regraded, discarded or proposed again while it's entered.
5. An entry is refused once the secretary has closed its class, and so is a withdrawal.
6. A grower can't see or change another's stems, ranking, vases or entries. A secretary sees entries, and none of the rest.
7. Only a secretary sets up shows and classes, and a class's requirement can't change while it has entries.

## Who may do what
- **A visitor** can only join or sign in. Whoever joins is a grower.
- **A grower** sees every show and its published classes. She lists, grades and discards her own stems, ranks classes, and enters and withdraws her own vases.
- **A secretary** can do all that. In every show she also drafts, publishes, closes and reopens classes, and sees the entries by class. She can invite and disable growers.
- **An admin** is a secretary who also gives out roles.
