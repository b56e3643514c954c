# Who Comes to the Dol

A guest list interview for a dol, a Korean baby's first birthday. It learns where the parents draw the line, follows the obligations from one invitation to the next, and recommends a room, from a family meal to a banquet. It has no server, and keeps everything in the browser.

It's written in Stet, whose pages are experimental. This one has only been tried in Chromium.

    stet run --watch    # serves the page, and needs Node 22.15 or later
    stet test           # runs the tests, some of them in Chromium
    stet prove          # proves the claims
    stet release        # writes the site to site/dist

## Using it

Start your own list, or try the sample family.

1. **People.** List households, with each person's age, and circles such as cousins or coworkers. A circle takes all of its households at once, one on each line, and shows what it makes of them.
2. **Interview.** Say whether this aunt means that one, whether a circle is all or none, and how much you want each group. The question that could add the most people comes first, and each answer shows what it would do, what it would cost, and who would lose a seat, before you give it.
3. **Obligations.** See the groups that must come together, and add or remove a tie by hand.
4. **One more?** See whom each extra invitation brings, why, which room that would take, what it would cost, and who else would gain or lose a seat.
5. **Guest list.** See why each household is on it and what the bill comes to, take a household off once you've seen what that leads to, and print the list, or copy it without the reasons, ages or money.

The recommended room is always alongside, with a dot for each guest. You can pick a room there, give your own rooms and their prices, or set a budget. The ⋯ menu saves everything to a file, which the first screen opens.

## The rules

- Every proposed list honors all the stated obligations, including circular ones.
- A household is never split.
- A person in several circles is counted once.
- If the essential guests exceed every room, the page says so and drops nobody.
- After an answer, the total and the room are those that it showed, and just the households that it named have lost their seats.
- No answer moves you out of a room that you picked while it holds your essential guests.
- Saving a circle adds exactly the new households and people that its form showed.
- No list costs more than the budget unless its essential guests alone do. Then it costs just what they do, says how far over, and drops none of them.
- Saving money never breaks an obligation or splits a household.
- After an answer or an invitation, the cost is the one that it showed, and the budget has changed only if the button said so.
- After "Take off", that household is off the list, and the total, the room and the cost are those that it showed. One Undo puts everything back as it was.
- A household that you take off stays off, whatever room you press, budget you set or other household you take off.
- After "No, and nobody else does", the interview doesn't ask whether anyone then in that household's circles brings it.
- The printed guest list shows every household that's on the screen's list. Each row is in full, on A4 and Letter, with nothing over it.

The brief left these open, so they were decided here.

- Everyone takes a seat, including the parents and the baby.
- An obligation outweighs a wish, so "only if we have to" is invited when you have to. Whoever an essential guest brings is essential too.
- An all-or-none circle is set off by any of its members, even one who's only there as someone's spouse.
- Those who are essential or worth a bigger room, and all whom they bring, are *above the line*. Without a budget, the recommendation is the smallest room that holds them, or else the largest, as long as that holds the essential guests.
- Spare seats go first to those who are worth a bigger room, and then to "if there's space". Within each, those who bring the fewest people go first. An undecided household only comes by obligation.
- The interview only asks about a pair who share a circle, when the list has one and not the other. So trying another room can raise new questions.
- "No, it doesn't" rules out one tie. "No, and nobody else does" rules out a tie to that household from every household that then shares a circle with it, on the list or not, and whatever the circle's rule. It's offered whenever that's more than the tie being asked about. Ties that you've stated stay, and a circle's own rule is still asked about. Stating a tie later takes back its no, and "Ask me again", under Obligations, takes back them all.
- Before it's given, an answer shows the total and the room that it leads to, and counts and names any who would lose their seats. A list of more than four households is folded, and opens without giving the answer. "Still" means the same households in the same room.
- Pressing a room makes it your pick, even if it's the recommended one, and it stays so if you rename it. The panel then says "Your choice", and which room is recommended. Whenever there's a pick, "Follow the recommendation" clears it.
- A pick that's too small for the essential guests gives way to the recommendation, and returns when they fit again. Meanwhile the panel says how many seats short it is, even if no room is big enough. A room that's already too small can't be pressed.
- No form gives two rooms, two circles or two households the same name. A file is refused if two rooms or two circles are spelled exactly alike.
- Names are the same if they differ only in capitals, the width of their letters or gaps, or characters that don't show. A name with nothing to see is blank wherever it's typed, so the baby is then "Baby", and it makes no circle. That means a name of only gaps and the characters that Unicode calls ignorable, such as a Hangul filler or a zero-width space. A saved list whose baby has such a name opens with "Baby". One that has such a circle keeps it.
- Invite, under "One more?", marks a group as worth a bigger room, and moves to the room that it named. That room becomes your pick, unless it's the recommended one and you hadn't picked it. If others would still take the seats or the money, it marks the group as essential. It says if anyone lost a seat.
- A card under "One more?" gives the total and the room that Invite leads to. Its "+2" and its chain, like the outlines on the floor plan, are the group and whom it obliges. Apart from those, it counts and names any who would come on through spare seats, and any who would lose their seats. A list of more than four households is folded. A card that no room holds gives today's total plus its own.
- On a circle's lines of new households, people are separated by a comma, by "&", or by the word "and" standing alone, in capitals or not. A household's name before a colon is kept as typed. If the people on a line have a "+" among them, or a number in round brackets, as in "(4)", "(4명)" or "(family of 4)", nothing is saved, and the page quotes the line and asks for each person's name. An ordinal, as in "(2nd cousin)", isn't a count. Full-width forms of the separators, the colon, "+" and the brackets count too, and "、" is a comma.
- That rule has a limit: the page doesn't know what words mean. "The Parks", "The Parks: 4", "The Parks (4): Insook", "Hana; Kevin", "Hana/Kevin", "Minsu with his wife" and "하나와 케빈" each get one seat. The form for a single household takes each name as typed, so use it for a name that really has "and" or "+" in it. Lists that are already saved aren't read again.
- As you type, a circle's form shows the household that each line makes, its people and how many they are, and then their total. A line that can't be read is marked, and adds nothing. A line whose name is already taken can be read, so it's counted, though Save refuses it.
- A household that's given no name is called after its members, as "Hana", "Hana and Kevin" or, from three people on, "Hana's family". If it has exactly that name when its form opens, the name follows the members, and the form shows it. Once you type in that field, what you typed wins, even if it's the old name. Any other name stays.
- Changing the baby's name from the menu also renames the last member of the parents' own household who has the old name, in capitals or not. That name is "Baby" while none is given. Nobody else is renamed, and nor is any household. The parents' own household is the one that the list started with, whatever it's called now. If it's removed, no other takes its place.
- The page can't know that two entries are one person. When a name is repeated, it won't save until you say that they're different people. It won't notice one person under two spellings.
- A circle isn't saved while a name has been typed in its search and not picked.
- Escape and a reload ask before they discard any change to a form, even one that can't be saved yet, though a phone may not ask at a reload. Cancel doesn't ask. That's for the forms that open in a dialog, and not the first screen's name or a half-chosen tie.
- The notice after Take off, Invite or Remove goes at the next change to the list, including Undo, Redo and another tab's. Opening a Take off dialog clears it too.
- A tab that has missed another's save doesn't save over it, and says so. Two tabs that save within a few milliseconds can still lose one change, since the browser has no lock.

### Ages, prices and the budget

- Each person is an adult, a child or a baby, as set in their household's form. A new list's own baby is a baby, and anyone else starts as an adult.
- On a circle's line, "(child)" or "(baby)" after a name sets the age and isn't part of the name. Capitals and full-width brackets don't matter. If a name has both, the last one counts. One that stands alone is refused, like a count, and one before a name is part of that name.
- A room may have an adult price, and with it a child price (blank means the adult price), a fee and a minimum number of adults (blank means 0). A list costs the fee, plus the adult price times its adults or the minimum, whichever is more, plus the child price times its children. Babies are free.
- A room without prices shows no cost. Prices alone change no list or recommendation. While there's a budget, every room needs an adult price.
- Amounts are whole won from 0. Prices and fees go up to 100,000,000, the budget to 1,000,000,000,000, and a minimum to the room's seats. Commas are optional, but have to be between thousands, since "50,00" is probably a slip. A form or a file that breaks these rules is refused.
- With a budget, spare seats go in the same order, but a household is passed over if it and those it brings would take the cost above the budget. Where the essential guests alone cost more, that cost is the limit.
- With a budget, of the rooms that seat the essential guests, the one where they alone are least over budget is recommended, counting anything within it as 0. Ties go to the room whose list cuts the fewest people above the line, then the smallest, then the cheapest for everyone above the line, then the first listed. A pick is kept while it seats the essential guests, even over budget.
- The panel says what's left or over, and why it recommends its room. If people above the line are cut, and some room seats them all, it gives the least that they'd all cost, and that room. A budget of that much brings them, once the recommendation is followed. With a pick, it may be less than today's budget.
- A cost shows in the panel and its bar on a phone, on each room that isn't too small, and on each answer and card, and is marked if it's over today's budget. When no room is big enough, the list is priced in the largest. A card that no room holds has no cost.
- A card chooses its room by seats. It gives the cost that its button leads to, and the change from today's if both rooms have prices. If today's list, with the group and whom it obliges, would exceed the budget there, the button raises the budget to that cost and invites, in one step for Undo. Spare seats are then given out afresh, so the list may end up costing less than that.
- The guest list shows ages and itemizes the bill, including meals that are only paid for to reach the minimum. Its copy has no money or ages in it.
- A new list has no prices, and the sample has prices and no budget. An older list opens with the same plan, all adults, and no prices.

### Taking a household off

- Every row of the guest list has "Take off", except the parents' own. It asks first, in a dialog, so the rows have no figures to read past.
- The dialog gives the total, the room and the cost, and the change from today's if both rooms have prices. It counts and names any others who would gain or lose a seat. A list of more than four households is folded.
- The household is marked "Only if we have to", and nothing is deleted. The ties, the circles, the pick and the budget stay, and the room and the spare seats are worked out as after an answer. So the list may grow, or cost more. The page then says what changed, in a notice.
- An obligation outweighs a wish, so a household only comes off if those that bring it do. Every household that brings it, directly or through others, and is essential, worth a bigger room or "if there's space", is marked "Only if we have to" too, whether or not it's on today's list. The dialog names each, with the wish that it has now. Nobody else's wish changes. A later answer, Invite, wish, tie or circle can still bring the household back.
- An open dialog follows another tab's changes, and closes if its household goes off the list.
- The parents' own household is never marked. If it brings the household, Take off is refused, whatever the parents' own wish. The dialog then shows the chain, and changes nothing.

## Known limits

- A comma, "and" or colon splits a circle's line even inside brackets, so "Doyun (child, nut allergy)" is two adults. The form shows this first.
- A count without "+" or brackets is taken for a name, so "Hana, Kevin, 2 kids" gets three seats and "Park 외 2명" gets one.
- A tab doesn't separate people, so a row that's pasted from a spreadsheet is one person. Only "(child)" and "(baby)" set an age, and "(아기)" and "(babies)" don't.
- A half-typed name among a person's circles, such as "Cous", makes a new circle on Save. So does a circle's name that's typed with another kind of apostrophe, and one with a comma in it makes two. Pick it from the list instead.
- Save drops a person's row that has an age and no name, without saying so.
- An answer about a group replaces the wishes that its households already had, without saying so.
- If the browser can't save, the page warns once. After that's dismissed, later changes bring no warning, and a reload loses them without asking.
- One tick of "They're different people" covers that name for as long as the form is open, so a third Sora isn't asked about.
- Another tab's change ends an open form. It can't be saved, and has to be filled in again. If the other tab starts over, it's closed.
- A browser that's killed can lose the last minute of answers. "Save to a file" is the backup.
- Each tie that's ruled out is saved, so "No, and nobody else does" about everyone in a circle of over 450 households would fill the browser's storage.
- While a dialog is open, the browser prints that in place of the page.
- A hand-edited list that's already in the browser isn't repaired. If it has two rooms or circles with one name, a pick or a household's form takes the first of them.

## What's proved

These hold for any households, circles, ties and rooms. The claims are in site/src/rules, in the files that are named below. They all stop at the same places:

- They cover what the page works out. What it draws, what its buttons do with that, saving in the browser and Undo are only tested.
- They don't rule out a panic or a hang.
- They take each entry as a different person. Whether two names are the same, and whether a name is blank, are only tested.

### The list

- The list for any room has every essential household, and honors every tie and every all-or-none circle (obligations.stet, plan.stet).
- Following the obligations adds nobody who could have been left out (obligations.stet).
- An undecided or "only if we have to" household is only on a list if it's brought by one there that's essential, worth a bigger room or "if there's space" (plan.stet).
- A household is invited whole or not at all. Each guest is counted once, however many circles they're in (guests.stet).
- A list only overflows its room if the essential guests do, and then it has them and nobody else (plan.stet).
- Spare seats go to those who are worth a bigger room, and then to "if there's space". Within each, those who bring the fewest people go first. A household is only passed over if, at its turn, the seats or the money that are left won't cover it and those it brings (plan.stet, spare_seats.stet). Who goes first of two that bring equally many is only tested.
- The guest list has each invited household once, with all of its members and their ages, and no other household. Its copy has one line for each, with no reason, age or money in it (invitations.stet). The copy's heading and the order of its lines are only tested.
- A tie or a circle that's given as a reason was really stated, and comes from a household earlier on the list (reasons.stet). That it's the strongest reason is only tested.
- Under "Where you draw the line", each household is in one band. It's that of the strongest wish among the household and those that bring it, though an undecided one lifts nobody (bands.stet). A band's count is only tested.

### The room

- If the essential guests exceed every room, none is recommended, and the plan is for the largest. Otherwise a room is recommended, and everyone on the list has a seat (plan.stet).
- Without a budget, if some room holds everyone above the line, the smallest such room is recommended, and its list has them all. If none does, the largest is, as long as it holds the essential guests (plan.stet).
- Your pick is kept while it holds the essential guests. When it doesn't, the plan follows the recommendation, and the pick's shortfall is their number less its seats (plan.stet).

### Costs and the budget

- A list's cost follows the rule under "Ages, prices and the budget", and a room without prices gives none. The bill's items add up to that cost (costs.stet, plan.stet). How it's divided among them is only tested.
- No room's list costs more than the budget, unless its essential guests alone do, and then it costs just what they do. A budget never drops one of them, breaks an obligation or splits a household (plan.stet).
- With a budget, the plan always has a cost. Without a pick, it's within the budget if any room seats the essential guests within it (plan.stet). The amount over is the cost less the budget (costs.stet).
- If a room has the seats and the budget has the money for everyone above the line, that room's list has them all (plan.stet).
- With a budget, the recommended room is the best of those that seat the essential guests. Best means that they're least over budget there, then that it cuts the fewest people above the line, then that it's the smallest, and then the cheapest for everyone above the line (plan.stet). That the first listed wins a tie, and the reason that the panel gives, are only tested.
- The amount that "would bring everyone above the line" is what they'd all cost in the room that's named. That room seats them, and no room that does is cheaper. It's given just when there's a budget, one of them is cut and some room seats them all (advice.stet). That this budget really brings them to that room, and that no lower one does, are only tested, with no pick.
- No list has an amount outside its limits, or a budget while a room has no prices. That's checked whenever a list is read or changed (party.stet). How an amount is read from a form is only tested.

### The interview

- An answer is kept, and changes nothing else, except that yes to a tie takes back an earlier no. No answer that the interview offers removes an obligation (interview.stet).
- The total, the room and the cost that are worked out for an answer are those that it leads to, and so are the households that would lose their seats. It's only "Still" if the households and the room stay the same (interview.stet).
- No answer moves you out of your pick while that holds the essential guests (interview.stet).
- The answers that a question offers are about that question (views/prompts.stet). That their labels say what they do is only tested.
- A tie's third answer says no to that pair alone. Its fourth says no to every tie to that household from the others in its circles, and is offered just when another of those is neither stated nor ruled out. A tie that has had a no isn't asked about (views/prompts.stet, interview.stet).
- A question's stake is the number of people who are off the list and would have to come if its households were invited. The questions are in order of their stakes (interview.stet).
- Each question is about something that's still undecided, and every undecided household that's off the list is in some question (interview.stet). One undecided household is enough for a question about its whole group, and the answer then replaces the others' wishes too.
- The ties to a household that could be asked about are just those from invited households in its pick-and-choose circles, less any that you've ruled out (interview.stet). Which of those, and which circles, do get asked about is only tested, as is that the interview ends.

### One more?

- Every household that's off the list is on one card, with its whole group, and no other is on any. The card's "+2" is the number of people who are off the list and would have to come. Its room is today's if they fit, or else the smallest that holds the list with them (extras.stet).
- Invite puts the whole group on the list, in the room that the card named. It changes only that group's wish, the pick, and the budget if the card asked for that, and keeps the pick if that's the named room. It only makes the group essential if it would otherwise be left off (extras.stet).
- A card asks to raise the budget just when today's list, with the group and whom it obliges, would exceed it in that room, and asks for exactly that cost. After Invite, the budget is that or else unchanged, and the list is within it (extras.stet).
- The total, the room and the cost that are worked out for a card are those that Invite leads to. So are the households that would lose their seats, and those that would join through spare seats (extras.stet).
- The chain on a card or a question has just the households that would have to come, each once (reasons.stet).

What's said above of keeping a pick, and of Invite's room and budget, needs the rooms' names to differ. That's proved of a new list, the rooms' form and an opened file (starts.stet, editing.stet). A list that's already in the browser isn't checked again.

### Take off

- After Take off, that household is off the list, and the list honors every obligation. The total, the room and the cost that are worked out for the dialog are that list's, and so are the households that would gain or lose a seat (trimming.stet).
- The household stays off with any rooms, pick and budget, and after any other Take off (trimming.stet).
- It marks that household "Only if we have to", along with just those that bring it and are essential, worth a bigger room or "if there's space". Those are the ones that the dialog is given to name. Nothing else changes, so the members, ages, circles, ties, pick and budget stay (trimming.stet).
- It never marks the parents' own household, and every essential household that doesn't bring this one keeps its seat (trimming.stet).
- Take off is refused for the parents' own household and any that they bring, and for no other (trimming.stet). The chain that the dialog then shows is only tested.

### Editing

These say what a form does if it's saved. When a form is refused is only tested. So is that it opens with what you last saved, apart from a household's name, people and ages.

- Adding a tie keeps the others, and adds no other. Removing a household takes only itself and its own ties (party.stet, editing.stet). Removing a tie is only tested.
- Saving a household changes no other household, and no tie, room or circle that was there. It has its form's wish, and just the people who are named on it, with their ages, so a row with a blank name is dropped (editing.stet). That its people join the circles on the form is only tested.
- A household's form opens with its people, their ages and its name. The name follows the members only if it's the page's own name for them. Saving gives it the name that was typed, or else the page's name for its new members (editing.stet). How the page words its own name, and that typing stops a name from following, are only tested.
- Saving or removing a circle drops nobody, and changes no age, wish, tie or other circle. Of the people who were already listed, a saved circle has just those on its form (editing.stet).
- Saving a circle adds one household for each line that its form read, with that name, those people and their ages, and no other household. The list grows by the form's total, and nothing is saved if a line can't be read (editing.stet). How a line is read, and that its first person joins the circle, are only tested.
- Saving the rooms changes only them, the budget and the pick, which follows its room to a new name (editing.stet). That the seats, the prices and the budget are saved as typed is only tested.
- A new household inherits no tie from one that was removed, and a new circle inherits no members. No two circles in an opened file are spelled exactly alike (editing.stet, starts.stet). That a good file opens is only tested.
- Changing the baby's name renames just the last member of the parents' own household who has the old name. Every other name, every age, and every household's size, wish and circles, stay as they were, as do the ties and the rooms (editing.stet). That the same people are then invited is only tested.

## What's checked on every call

The groups that must come together are found by a library's search, which isn't proved. Its answer has to pass a check, or the page panics. The check is proved to pass only if each household is in one group, with just those that it brings and that bring it (groups.stet). What's proved of spare seats, questions and cards rests on that check. That the search always passes is only tested.

## What's only tested

Besides what's named above:

- On generated parties: that the obligations, the spare seats, and each list, cost and recommendation under a budget agree with slow models, that prices and ages alone change no list or recommendation, that an interview ends without repeating itself or asking what "nobody else" has answered, that a saved file opens as the same party, that saving an unchanged form changes no circle or plan, and that the baby's name doesn't change who's invited, even once the family's form is saved. Plans, groups, reasons, Invite and Take off are run on these too, which would show a panic or a hang.
- On generated lines: that each person gets a seat however they're separated, and the age that's after their name, that the total counts them all, and that a count is refused.
- On generated names: that one with nothing to see is blank, and that a repeated name is noticed. The proofs count each entry once, so this is all that stops someone who's typed in twice from getting two seats.
- By examples: how the forms are read, that an older file opens and one with bad amounts doesn't, and that Invite only picks a room when it has to.
- By page tests: what the page shows and what its buttons do, including that the page after an answer, Invite or Take off shows what that had said. They also cover undo, saving, two tabs at once, leaving a form, when a notice goes, a phone's screen, a party of 450 with and without a budget, and random clicking.
- By page tests with the print styles, at the size of A4 and Letter: that every row is there, with nothing over it or cut off. Those can't split the page into sheets, so where the sheets end was only checked by hand, in PDFs.

## The code

site/src/rules has the rules, with no vars or views, and its proofs/ has most of their lemmas. state.stet keeps the party, views/ draws it, and app.stet puts the views together.

The page uses Stet's look, data_table, tabs, dialog, menus, toasts, tooltips, combobox, uploads, icons and undo. It leaves out these, which might have fitted:

- data_table, for the list under a circle's lines, because that has to keep the order that was typed, and a line that can't be read has no columns.
- tree_view, because the chain that an invitation brings is short, and should be seen whole, with no branches to open.
- sortable, because a household's band follows from obligations as well as wishes, so a dropped one might not stay where it was put. A menu sets the wish.
- zoomable, because the floor plan shows how full a room is, and isn't a seating chart to study.
- shortcuts, because the page has too few commands to need a palette.
