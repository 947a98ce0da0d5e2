# Rose Show Morning Guide

A web app for a rose society's shows. The secretary publishes classes. A grower lists her stems, grades them and ranks the classes that she cares about, and the app divides her stems among vases in that order, with her finest blooms in her dearest classes. She can make any vase her own choice, even with stems from her other proposed vases. When a bloom opens too far, it replans, and tells her which stems to move. She enters each vase when it's ready, and the secretary sees the entries by class.

## Starting it
It's written in Stet. Its tests and `stet run --watch` need Node 22.15 or later.

    ADMIN_EMAIL=you@example.com ADMIN_PASSWORD=… stet run --watch    # serves http://127.0.0.1:8081
    stet prove --thorough
    stet test --thorough --scripts    # the scripts also need Python 3 and Chromium

Sign in as that admin, add a show, and draft and publish its classes. Anyone can then join as a grower, with a code that's mailed to them, which `stet run` prints. The admin appoints secretaries under People. Any admin can demote or disable another.

NOTES.md has the rules, and what was decided where SPEC.md is silent.

## How sure each rule is
The proofs take it that Stet's store works as it says, and that signing in finds the right person. They say nothing of a call that panics, or of how the page shows what it's sent.

Below, a grower's *bench* is her stems, ranking and choices for one show. Her *plan* is the vases that are proposed from it, and the page shows each as a *card*. A card is *short* if its class goes without. The *notice* tells her which stems to move after a replan.

**Proved of the vases that a grower is sent,** from the saved rows to the reply (src/vases.stet):
- She's sent all of her entries in the show. She has a card for each open class that she has ranked and not entered, in her order.
- No stem is in two proposed vases, or in both a proposed vase and one of her entries.
- Every proposed vase has the number of stems, the stage and the matching or different varieties that its class calls for. Its stems are hers, and none is discarded or blown. Varieties are compared by their saved names, and that two ways of typing one get the same name is only tested.
- A class goes without only if the stems that her entries and her higher vases leave can't fill it.
- A card asks for more stems exactly when its vase has none, and never for more than a whole vase. It names a variety only for a matching class, and only one of hers.
- A short card says "or to rank this class higher" exactly when the stems that she hasn't entered or discarded could fill that class by itself. A plan that has the class first then does fill it.

**Proved of each plan** (src/plan.stet), on any bench: no vase could be made finer by trading one stem for a spare one, or for one in a lower vase, with both vases still right. Vases that are her own choice take no part. Keeping track of which those are, and putting this plan on her cards, are only tested.

**Proved of every change to the saved data,** and checked on every save as well (src/state.stet):
- No stem is in two entries, and an entered stem isn't regraded, given another quality, renamed or discarded. Data that another build saved is checked for this when the server starts.
- An entry is only made or withdrawn while its class is open, and only by its grower. It's never edited.
- An entry meets its class's requirement. The proof rests on a check that's made each time she enters a vase.
- A class that's found to have entries keeps its requirement and isn't removed. Finding its entries is only tested.
- A published class never becomes a draft.
- Closing, reopening or removing a published class, or changing its requirement, raises its count of changes, and no count ever falls. That it rises by just one, and that the notice goes by it, are only tested.
- Only its grower changes her stems, her ranking and her choices, and only a secretary changes shows and classes.

**Proved of entering and withdrawing** (src/entries.stet): what's saved or removed is the vase that her page says she saw, and no other entry changes. An entry's class still calls for what she saw. That the page sends the vase which it showed is only tested.

**Proved of the replan notice** (src/replanning.stet): it never has her move a stem that she has entered.

That following the notice gives her the vases on her cards is only partly proved, and has a limit, which is below. The app saves the earlier versions of each vase, and saving one forgets no other (src/history.stet). Given those and a plan, it's proved that the notice names every unentered stem that has to go in or come out, and that each move is toward that plan. It's only tested that this is the plan on her cards, and that the versions which she was shown are saved.

**Proved of the chooser's list** (site/src/choose_dialog.stet), before it's sorted and drawn: it has every stem at the class's stage from her other proposed vases, and a label such as "For class 2" names another class whose card has that stem. A stem with no label is the vase's own, or one that the server lists as spare. That those stems really are spare, and that her own and spare stems are all offered, is only tested.

**Proved of the queries about shows** (src/privacy.stet):
- Other people's stems, qualities, choices, rankings, vases and entries make no difference to the shows, vases, stems, ranking or replans that a grower is sent, or to how those queries are refused.
- Nobody's unentered stems, ranking, choices or proposed vases make any difference to the secretary's entry book or schedule. The varieties, colors and counts that the book lists for an entry don't depend on its stems' qualities (src/entry_book.stet).
- That covers just the queries which that file lists. It leaves out mutations, the queries about accounts, how long a reply takes, and when a page is told to refresh.

**Only tested:**
- A mutation's reply or refusal tells nobody of another's stems or ranking, and tells only secretaries of entries. The compiler lets just three functions open those rows, and tests compare an outsider's replies with a secret and without it.
- The secretary's entry book has every entry, under its class. A grower can't open it, and it leaves out stems' numbers. Nothing else that a secretary is sent gives an entry's qualities.
- The plan fills the best classes that any plan could. That's compared with trying every plan, on small benches. The search is bounded, so on a very large bench it may miss a way to fit in a lower class.
- The plan keeps each choice that it can, and its vases are then as fine as they can be, in her order. That's compared with a model that tries every vase, on up to 30 stems and 8 classes. The limit is below.
- Changing a quality costs her no class and changes none of her choices. A choice begins and ends as NOTES.md says, and on drawn mornings, one comes back just when it should as its class reopens.
- Entering or keeping a vase changes no other card, and no other button on a vase changes one that could have been left alone. That's tried with replans unconfirmed, on drawn benches of up to 30 stems and 8 classes. The limit is below.
- A variety is renamed just if none of its stems is entered, and a merge has the right spelling and color.
- A choice of stems is made just when the best plan keeps it. That's compared with the model, on up to 12 stems and 5 classes, and that the new plan has her choice is checked on every call. One that's canceled or refused changes nothing, and a refusal names a higher class. Swapping a stem for one of its variety, with a vase that isn't her choice, costs her no class even where the searches give up.
- A card says "A finer vase would cost you a lower class." exactly when the stems that her entries, choices and higher vases leave could make a finer one. That needs no search, so it has no limit.
- The longest notice can be confirmed within the 2 MB limit on a call, and a stale one is refused.
- The stems that a short vase's card asks for are enough, are the fewest that would do, and are of the right variety. That's compared with trying every way to fill the vases, on small benches, both fresh and after a regrade, and by cutting what the card's words ask for. The limit is below.
- Adding, regrading and ranking save what she asked for, and her spare stems and missed classes are listed rightly.
- A replan moves few stems, though not always the fewest. A grower who does as the latest notice says has the vases that her cards show, whether she or the secretary changed the plan, and whichever earlier moves she had made without confirming them. The notice has no other moves, and says when it covers several replans.
- Whatever run of changes the secretary makes, the notice has every move or tells her which vases to check. It says to check them all just when NOTES.md's count calls for it.
- Even when the searches give up, a good vase that's on record is only lost to a higher class, and adding stems never makes her plan worse in her order.
- A fair request isn't refused. A vase that's right is accepted, once, through lost replies, races and crashes. Each race is started in every order of its calls, and from each start the simulator samples about 15 orders of the server's tasks.
- Everything else about the page, and everything about accounts.

**The limit on the notice.** A plan is only noted when the grower changes something, or confirms a notice. So if her classes change twice with nothing of hers between, the plan between those two is left out, and the notice's lines don't undo moves that she made for it. It tells her to check every vase instead, even if no plan differed, and takes her word when she confirms. Nor does that plan end a choice, so if the second change undoes the first, her choice is back. The notice only covers vases that have cards, so it never tells her to empty one whose class has closed, or that she has dropped. A vase that her own change to her stems or ranking makes possible has no line, and she fills that one from its card.

**The limit on the plan.** Which classes get vases, which choices stay, and how fine each vase is are exact for up to 30 stems and 8 ranked classes. Beyond that the searches are bounded, so that a change takes under a second on 500 stems and 100 classes.
- Each search for a way to fill a class, or to keep a choice, has 200,000 steps. In a trial by hand, no bench of 30 stems and 8 classes needed over 25,000. Where one gives up, a class may go without, or a choice give way or be refused, when it needn't.
- On a larger bench, the search for the finest vases has 10 million steps at each stage, and starts with her first class. Where it gives up, a finer plan may exist, though none that one trade would reach. In a trial by hand, ten times the steps found a finer plan on 3 of 40 benches of 60 stems and 15 classes at one stage, and on 26 of 40 with twice those. On just 2 of the 80 was that for one of the first three classes. Any later change may come upon such a plan, even entering or keeping a vase, and move many stems for it.
- Keeping those vases close to hers has 10 million steps too, and 200,000 for each try at one vase.
- If the first search gave up on a class, a trade may happen to leave enough for it. It's then filled, even at the cost of a lower class, since she gains the dearer one. In a trial by hand on crowded benches, none of 19,200 changes of quality did that.

**The limit on a card's number.** It's the fewest unless a search gives up. Each search has at most 200,000 steps, and all of a plan's cards share 20 million. What uses them up is many classes at one stage, and matching ones most of all. In a trial by hand against an exhaustive search, every card was exact on 4,000 drawn benches of up to 60 stems and 15 classes at one stage. With 20 classes, 2 benches in 2,000 had a card that wasn't. Past the limit, the number may be too high, or the variety not the first, but the number is never too low: there's always a way to fill the vases with those stems. The planner's own search is bounded too, but it also goes by the plans that she has been shown, confirmed or not. So it finds that way for her highest short class, even if she lists the stems one at a time. It keeps 24 such plans, and only the latest once she regrades, changes a quality, discards, renames or reranks. So on a crowded bench, a card that she read before such a change, or over 24 replans ago, may no longer hold. In a trial by hand with 100 to 400 stems and 28 or 70 classes at one stage, it missed none of 10,373 such cards.

## Finding your way
- src/state.stet has the saved data and its rules, with those about entered stems in entered_stems.stet. access.stet says who may see what, and privacy.stet proves that the queries keep to it.
- A plan is never saved, but is worked out for each query, by src/plan.stet. lookahead.stet suggests vases, with the help of division.stet and settling.stet. refining.stet makes them finer, with the help of finest.stet and resettling.stet. planner.stet, filling.stet and trading.stet, which are proved, decide. shortfall.stet works out what a short vase's card asks for.
- record.stet notes the plans that she has been shown, history.stet sums up each vase's forms, doubts.stet says which vases she has to check since a plan may be missing, and replanning.stet makes the notice from those.
- The other files in src/ export what the screens in site/src/ call, and share/ has the types that both sides use.
- After a change to the saved types, run `stet accept`. `stet release` writes the server, with the page in it, to out/.

The page uses Stet's data table for the schedule, its sortable list for the ranking, and its dialogs, menus, toasts, tooltips and combobox. Two parts that might have fitted were left. The entries aren't in a grouped data table, since a class with no entries would have no group, and the secretary still needs its Close button. A show's screens are links and not tabs, so that each has an address. Stems and vases are cards, and People is the starter's list.

## Putting it online
Stet's pages are experimental, and `stet doc KNOWN.pages` lists their known bugs.

For a hosting service, run `stet release --verify --target x86_64-linux-gnu` and then `stet deploy docker`, which adds a Dockerfile and out/backup. Ship everything in out/, and give it these settings. `stet doc DEPLOY BACKUPS` has the rest.
- HOST=0.0.0.0 serves other machines, and PORT is 8080 by default. HOSTS lists the names that people call it by, separated by commas, such as notes.example.com or a router's nas.lan or nas.fritz.box. The server refuses any other, apart from an address or a local name such as localhost.
- STET_BEHIND_PROXY=https says that a proxy in front of it handles TLS. With no proxy, as on a local network, set it to `none`. Passwords and cookies then travel unencrypted.
- DATA is the folder that it saves in, which has to be on a disk that lasts. After the first start, set DATA_THERE=1, so that it won't start empty if that disk is missing. Back it up with `out/backup --from FOLDER --to NEW_FOLDER`, and never with cp.
- ADMIN_EMAIL and ADMIN_PASSWORD add an admin. Use an address that's yours, since its mail can reset the password. If no admin can sign in, a new address adds another.
- SMTP is the mail relay's HOST:PORT, and SMTP_LOGIN is user:password@HOST if it needs a login. MAIL_FROM is the sender's address, and SITE_URL is where a mail's links lead.
