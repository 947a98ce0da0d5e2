# Rose Show Morning Guide

This is a web app for a rose society's shows. The secretary publishes classes, each of which calls for some stems at one stage of bloom. A grower lists her stems and ranks the classes, and the app divides her stems among vases in that order, with her finest blooms in her dearest classes. She can also choose a vase's stems herself. When a bloom opens too far, the app replans, and tells her which stems to move. She enters each vase when it's ready, and the secretary sees the entries by class.

SPEC.md is the owner's brief, and NOTES.md has the rules.

## A first morning
The app is written in Stet. Start the server, and open http://127.0.0.1:8080 once it says that it's ready.

    ADMIN_EMAIL=you@example.com ADMIN_PASSWORD=a-long-password stet run

1. Sign in with that address and password. You're an admin, so you can act as the secretary.
2. Press **New show**, give it a title and today's date, and save it.
3. Press **Add a class**, and save one with a title and 3 stems of matching varieties. Add a second for 2 stems of different varieties, and leave both at the perfect stage. Press **Publish 2 drafts**, and sign out.
4. Press **Create an account**, and join as Ann, with ann@example.com and a password. Her code is printed where the server is running, since no mail is sent.
5. Open the show. Under **Roses**, add 4 Peace, then 1 Elina, and then 1 Gemini. Under **Classes**, add class 1 and then class 2.
6. Under **Vases**, class 1 has Peace #1 to #3, and class 2 has Peace #4 and Elina #5. Tap stem 2, and grade it **Blown**. A notice says:

       Class 1: take out Peace #2, and put in Peace #4.
       Class 2: take out Peace #4, and put in Gemini #6.

7. Press **I've moved them**, and then **Enter this vase** on class 1.
8. Sign out, sign in as the admin, and open the show's **Entries**. Ann is listed under class 1, with "Peace × 3".

The admin appoints secretaries under People. Any admin can demote or disable another.

## What's proved, and what's only tested
These two commands check everything. The tests need Node 22.15 or later, Python 3 and Chromium. The scripts time the server, and may find it too slow without `--thorough`.

    stet prove --thorough
    stet test --thorough --scripts

A grower's *bench* is her stems, ranking and choices for one show. Her *plan* is the vases that are proposed from it, and the page shows each as a *card*. A card is *short* if its class goes without. The *notice* tells her which stems to move after a replan.

The proofs assume that Stet's store works, and that signing in finds the right person. They say nothing of a call that panics, or of how the page shows what it's sent.

### Proved
**Her cards** (src/vases.stet, src/plan.stet)
- She's sent all of her entries, and a card for each open class that she has ranked and not entered, in her order.
- No stem is in two proposed vases, or in a proposed vase and an entry.
- Every proposed vase meets its class's requirement, with stems of hers that aren't discarded. That two spellings are taken for one variety is only tested.
- A class goes without only if the stems that her entries and higher vases leave can't fill it.
- Just the short cards ask for stems, and never for more than a whole vase. They name only her own varieties, and only for a matching class. One says "or to rank this class higher" exactly when ranking it first would fill it.
- No vase in a plan could be made finer by trading one stem for a spare one, or for one in a lower vase. Her choices take no part in that. Keeping track of those, and putting this plan on her cards, are only tested.

**Every change to the saved data** (src/state.stet, src/entries.stet)
- No stem is in two entries, and an entered stem is never changed or discarded. Data that another build saved is checked for this when the server starts.
- Only its grower makes or withdraws an entry, and only while its class is open. It's never edited, and no other entry changes. It's the vase that her page says she saw, and that the page sends the one which it showed is only tested.
- An entry meets its class's requirement. That rests on a check which is made on every entry.
- A published class never becomes a draft. One that's found to have entries keeps its requirement and isn't removed, and finding them is only tested.
- Closing, reopening or removing a published class, or changing its requirement, raises its count of changes, which never falls. That it rises by just one, and that the notice goes by it, are only tested.
- Only its grower changes a bench, and only a secretary changes shows and classes.

**The notice and the chooser** (src/replanning.stet, src/history.stet, site/src/choose_dialog.stet)
- The notice never has her move an entered stem. Given a plan and each vase's saved forms, it names every other stem that has to move, and each move is toward that plan. Saving a form forgets no other. It's only tested that the right forms are saved, and that this is the plan on her cards.
- The chooser's list has every stem at the class's stage from her other proposed vases, and each label names another class whose card has that stem. The rest are the vase's own, or are listed as spare. That those really are spare, and are all offered, is only tested.

**Privacy** (src/privacy.stet, src/entry_book.stet)
- Other people's benches and entries make no difference to what a grower's queries about shows send her, or to how they're refused.
- No bench makes any difference to the secretary's entry book or schedule, and an entry's qualities make none to the roses that the book lists for it.
- That leaves out mutations, queries about accounts, how long a reply takes, and when a page is told to refresh.

### Only tested
- The plan fills the best classes that it can, keeps each choice that it can, and is then as fine as it can be. Slow models that try everything check this on small benches, and check a short card's number and variety, the remark about a finer vase, and which choices are refused. That an accepted choice is in the new plan is also checked on every call.
- Changing a quality costs her no class or choice, adding stems never makes her plan worse, and a button on one vase changes no other for nothing.
- Even where the searches give up, a vase that's still good is only lost to a higher class, and swapping a stem for one of its variety, with a vase that isn't her choice, costs her no class.
- A grower who does as the notice says has the vases on her cards, or is told which to check. A replan moves few stems, though not always the fewest. The longest notice can be confirmed within the 2 MB limit on a call.
- Mutations tell nobody of another's bench, and only secretaries of entries. The entry book has every entry, and no stem's number.
- A fair request isn't refused, and a vase is entered just once through lost replies, races and crashes. Races are started in every order, but their timing is only sampled.
- The other rules in NOTES.md, the rest of the page and everything about accounts are only tested too.

## Limits
**The plan** is exact for up to 30 stems and 8 ranked classes. Beyond that its searches may give up, so that a change takes under a second on 500 stems and 100 classes. A search for a way to fill the classes has 200,000 steps. At each stage, the search for the finest vases has 10 million, and so has the search for ones that are close to hers.
- A class may then go without, or a choice give way or be refused, when it needn't. If a trade happens to leave enough for such a class, it's filled, even at the cost of a lower one.
- A finer plan may exist, though none that one trade would reach. Any later change may come upon it, even entering or keeping a vase, and move many stems for it.
- On a crowded bench, undoing a slip may not bring her classes back.

**A short card's number** is the fewest unless its searches give up, which takes many classes at one stage. A plan's cards share 20 million steps. It may then be too high, or the variety not the first, but it's never too low. The planner finds the way to fill her highest short class with those stems by going back to her last 24 plans. It keeps only the latest once she changes her stems or ranking in any way but adding stems. So on a crowded bench, a card that she read before such a change, or over 24 replans ago, may no longer hold.

**The notice** only knows of a plan once she has changed or confirmed something.
- If her classes change twice with nothing of hers between, it doesn't undo moves that she made for the plan in between. It tells her to check every vase instead, even if no plan differed, and takes her word when she confirms. That plan ends no choice either.
- It only covers vases that have cards, so it never has her empty one whose class has closed or been dropped. A vase that her own change makes possible has no line, and she fills it from its card.

**The entry book** lists growers by name alone, so namesakes' entries can't be told apart.

## Finding your way
- src/state.stet has the saved data and its rules. access.stet says who may see what.
- A plan is never saved, but is worked out for each query, by plan.stet. lookahead.stet and refining.stet suggest vases, and settling.stet keeps those close to hers. planner.stet, filling.stet and trading.stet, which are proved, decide. shortfall.stet works out what a short card asks for.
- saving.stet saves each act of a grower's, and `note` in record.stet lists what that records. replanning.stet makes the notice from that record, and doubts.stet says when she has to check her vases.
- The files in src/ with exports answer the screens in site/src/, and share/ has what both sides use. The tests are beside the code, and the helpers that they share are in src/helpers/.
- `stet run --watch` serves the app on port 8081, and follows your edits. After a change to the saved types, run `stet accept`.

The page uses Stet's data table for the schedule, its sortable list for the ranking, and its dialogs, menus, toasts, tooltips and combobox. The entries aren't in a grouped data table, since a class with no entries would have no group, and still needs its Close button. A show's screens are links and not tabs, so that each has an address. Stems and vases are cards, and People is the starter's list.

## Putting it online
Stet's pages are experimental, and `stet doc KNOWN.pages` lists their known bugs.

For a hosting service, run `stet release --verify --target x86_64-linux-gnu` and then `stet deploy docker`, which adds a Dockerfile and out/backup. Ship everything in out/, and give it these settings. `stet doc DEPLOY BACKUPS` has the rest.
- HOST=0.0.0.0 serves other machines, and PORT is 8080 by default. HOSTS lists the names that people call it by, separated by commas, such as notes.example.com or a router's nas.lan or nas.fritz.box. The server refuses any other, apart from an address or a local name such as localhost.
- STET_BEHIND_PROXY=https says that a proxy in front of it handles TLS. With no proxy, as on a local network, set it to `none`. Passwords and cookies then travel unencrypted.
- DATA is the folder that it saves in, which has to be on a disk that lasts. After the first start, set DATA_THERE=1, so that it won't start empty if that disk is missing. Back it up with `out/backup --from FOLDER --to NEW_FOLDER`, and never with cp.
- ADMIN_EMAIL and ADMIN_PASSWORD add an admin. Use an address that's yours, since its mail can reset the password. If no admin can sign in, a new address adds another.
- SMTP is the mail relay's HOST:PORT, and SMTP_LOGIN is user:password@HOST if it needs a login. MAIL_FROM is the sender's address, and SITE_URL is where a mail's links lead.
