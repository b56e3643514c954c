# Who Comes to the Dol

A dol is a Korean baby's first birthday, and parents who plan one are often torn between a family meal and a banquet. This page interviews them about their guests, follows the obligations from one invitation to the next, and recommends a room. It has no server, and keeps everything in the browser.

The page uses these words:

- A **household** is people who are invited together or not at all, such as an aunt, her husband and their child. Everyone takes a seat, including the parents and the baby.
- A **circle** is people who belong together, such as cousins or coworkers. It can be "all or none", or one where you can "pick and choose".
- A **tie** says that inviting one household means inviting another. Ties and all-or-none circles are the *obligations*, and a household *brings* all those that it obliges, directly or down a chain. Households that all bring each other are a *group*.
- A **wish** says how much you want a household: "Essential", "Worth a bigger room", "If there's space", "Not decided yet" or "Only if we have to". The first three are *hoped for*. An obligation outweighs a wish, so whoever an essential guest brings is essential too.
- Those who are essential or worth a bigger room, and all whom they bring, are **above the line**. The page looks for a room that holds them.
- Your **pick** is a room that you've chosen yourself, which may be the recommended one.

## Try it

The page is written in Stet, whose pages are experimental, and it has only been tried in Chromium. You need Stet, and Node 22.15 or later. Run this from the project's top, and open http://127.0.0.1:8080.

    stet run --watch

1. Type "Bom" as the baby's name, and press **Start our list**. Your own household of three is already listed.
2. Press **Add a circle**, name it "Dad's side", type these lines as its new households, and press **Save**.

       Grandparents: Soonja, Youngsoo
       Aunt Eunsook: Eunsook, Daeho, Yuna (child)
       Aunt Eunhee: Eunhee, Jaesuk, Jiho, Nari, Doyun (child)

3. Open **Interview**, and give these answers. The panel alongside shows the room and the number of guests.

   | The page asks | You answer | The panel then shows |
   |-|-|-|
   | If you invite anyone from Dad's side, must you invite them all? | No, we can pick and choose | Family meal, 3 people |
   | How much do you want Dad's side there? | It depends on the household | Family meal, 3 people |
   | How much do you want Aunt Eunhee there? | Only if we have to | Family meal, 3 people |
   | How much do you want Aunt Eunsook there? | We'd book a bigger room for them | Family meal, 6 people |
   | Does inviting Aunt Eunsook mean inviting Aunt Eunhee? | Yes, it does | Family meal, 11 people |
   | Does inviting Aunt Eunsook mean inviting Grandparents? | Yes, it does | Private dining room, 13 people |

4. The page concludes, "It's a dol for 13 people. Private dining room has a seat for everyone." Press **See the guest list**, where the reason for Aunt Eunhee is "Comes with Aunt Eunsook". You can print the list, copy it or take a household off it.

For a larger example with prices, press **Try a sample family** on the first screen. **Obligations** shows the groups, and lets you add or remove a tie. **One more?** has a card for each group that's off the list, which shows what inviting it would bring. In the panel, which draws a dot for each guest, you can pick a room, give your own rooms and prices, or set a budget. The ⋯ menu saves everything to a file, which the first screen opens.

## What's proved, and what's only tested

`stet prove` proves these promises for any households, circles, ties, rooms and budget.

- Every proposed list has all the essential guests, and honors every obligation, including circular ones. Following the obligations adds nobody who could have been left out.
- A household is never split, and a person in several circles is counted once.
- If the essential guests exceed every room, none is recommended, and the list has them all and nobody else. Otherwise a room is recommended, and everyone on the list has a seat.
- No list costs more than the budget unless its essential guests alone do, and then it costs just what they do.
- An answer, Invite and Take off each lead to the total, the room and the cost that were worked out for them beforehand. The households that lose their seats are just those that were named, and for Invite and Take off, so are those that gain one.
- A household that you take off stays off, whatever room you pick, budget you set or other household you take off.

The rules below say which of the finer points are proved too. All the proofs stop at the same places.

- They cover what the page works out, and not what it draws, what its buttons do with that, saving in the browser or Undo.
- They don't rule out a panic or a hang.
- They take each entry as a different person. Only the tested check for a repeated name stops someone who's typed in twice from getting two seats.
- The groups are found by a library's search, which isn't proved. Its answer is checked on every call, and the page panics if that fails. The check is proved to pass only the true groups, and what's proved of spare seats, questions and cards rests on it.
- What's proved of keeping a pick, and of Invite's room and budget, needs the rooms' names to differ. That's proved of a new list, the rooms' form and an opened file, but not of a list that's already in the browser.

Everything else is only tested, by `stet test`.

- Generated parties compare the obligations, the spare seats, and each list, cost and recommendation under a budget with slow models. They also run the search for groups, whole interviews, Invite and Take off, which would show a panic or a hang, and check that a saved file or an unchanged form gives the same plan.
- Generated lines and names, and examples, check how the forms and files are read.
- Page tests read back what the page shows and what its buttons do, including the example above. They cover Undo, saving, two tabs at once, a phone's screen, a party of 450 and random clicking.
- Page tests check the print styles at the size of A4 and Letter. They can't split the page into sheets, so where the sheets end was only checked by hand, in PDFs.

## The rules

### The list

These are proved.

- A household that isn't hoped for only comes if a hoped-for one on the list brings it. Any member sets off an all-or-none circle, even one who's only there as someone's spouse.
- If a room has the seats, and any budget has the money, for everyone above the line, that room's list has them all.
- Spare seats go to those who are worth a bigger room, and then to "If there's space". Within each, those who bring the fewest people go first. A household is only passed over if, at its turn, the seats or the money that are left won't cover it and those it brings. The money is the budget, or what the essential guests cost if that's more.
- The guest list has each invited household once, with all of its members and their ages. A tie or a circle that it gives as a reason was really stated, and comes from a household earlier on the list. Its copy has one line for each household, with no reasons, ages or money.
- Under "Where you draw the line", each household is in the band of the strongest wish among it and those that bring it, though an undecided one lifts nobody.

These are only tested.

- Of two households that bring equally many, the first listed gets a spare seat first.
- The guest list gives each household's strongest reason. Its copy has a heading, and keeps the order in which the households were listed. A band gives its number of people.
- The printed guest list has every row of the screen's in full, on A4 and Letter, with nothing over it.

### The room

These are proved.

- Without a budget, the recommendation is the smallest room that holds everyone above the line, or else the largest, as long as that holds the essential guests. When no room does, the list is planned and priced in the largest.
- With a budget, it's the best of the rooms that seat the essential guests. Best means that they alone are least over budget there, counting anything within it as 0. Ties go to the room that cuts the fewest people above the line, then the smallest, and then the cheapest for everyone above the line. So without a pick, the list is within the budget if any room seats the essential guests within it.
- Your pick is kept while it holds the essential guests, even over budget, and no answer moves you out of it. One that's too small gives way to the recommendation, and returns when they fit again. Its shortfall is their number less its seats.

These are only tested.

- Of rooms that do equally well, the first listed is recommended. The panel says why it recommends its room, or that none is big enough.
- Pressing a room makes it your pick, unless it's too small to be pressed. The panel then says "Your choice", and which room is recommended. It gives a pick's shortfall even if no room is big enough. Whenever there's a pick, "Follow the recommendation" clears it.

### Ages, prices and the budget

These are proved.

- A list costs its room's fee, plus the adult price times its adults or the room's minimum of adults, whichever is more, plus the child price times its children. Babies are free, and a room without prices gives no cost. With a budget, there's always a cost. The bill's items add up to the cost, and the amount over budget is the cost less the budget.
- If the budget cuts someone above the line, and some room seats them all, the panel is given the least that they'd all cost in such a room, and that room. With a pick, that may be less than today's budget.

These are checked whenever a list is read or changed.

- Amounts are whole won from 0. Prices and fees go up to 100,000,000, the budget to 1,000,000,000,000, and a minimum to the room's seats. While there's a budget, every room needs an adult price.

These are only tested.

- A form or a file that breaks those limits is refused. Commas are optional, but have to be between thousands, since "50,00" is probably a slip. A room needs an adult price to have any other. A blank child price means the adult price, and a blank fee or minimum means 0.
- Each person is an adult, a child or a baby, as set in their household's form. A new list's own baby is a baby, and anyone else starts as an adult.
- A new list has no prices, and the sample has prices and no budget. A list from before there were prices opens with none, and with everyone an adult. Prices and ages alone change no list or recommendation.
- The panel says what's left or over. A budget of the least amount that it gives brings everyone above the line to that room, once the recommendation is followed, and no lower one does.
- A cost shows in the panel and its bar on a phone, on each room that isn't too small, and on each answer and card. It's marked if it's over today's budget. A card and the Take off dialog also give the change from today's cost, if both rooms have prices.
- The guest list itemizes the bill, including meals that are only paid for to reach the minimum.

### The interview

These are proved.

- A question's *stake* is the number of people who are off the list and would have to come if its households were invited. The largest stake comes first. The chain on a question or a card has just the households that would have to come, each once.
- Each question is about something that's still undecided, and every undecided household that's off the list is in some question.
- A tie is only asked about from a household on the list to one that's off it, and never after a no. So trying another room can raise new questions. The ties that are considered are just those within a pick-and-choose circle.
- The answers that are offered are about their question. Each is kept, removes no obligation and changes nothing else, except that stating a tie takes back its no. It's only "Still" if it leaves the same households in the same room.
- "No, it doesn't" rules out one tie. "No, and nobody else does" rules out a tie to that household from every household that then shares a circle with it, on the list or not, and whatever the circle's rule. It's offered just when another of those ties is neither stated nor ruled out. Ties that you've stated stay.

These are only tested.

- Each answer's label says what it does. Which of those ties, and which circles, do get asked about is only tested too, as is that the interview ends without repeating itself.
- After "nobody else", a circle's own rule is still asked about. "Ask me again", under Obligations, takes back every no.
- An answer, a card and the Take off dialog show the total and the room that they lead to, and count and name those whose seats would change. A list of more than four households is folded, and opens without pressing the button.

### One more?

These are proved.

- Every household that's off the list is on one card, with its whole group, and no other is on any. The card's "+2" is the number of people who would have to come, and leaves out any who would join through spare seats. Its room is today's if they fit, or else the smallest that holds the list with them.
- Invite puts the whole group on the list, in the card's room, and marks it as worth a bigger room. If others would still take the seats or the money, it marks the group as essential. No other wish changes.
- That room is then your pick, or else it's the recommended one and you have none. It stays your pick if it already was.
- If today's list, with the group and whom it obliges, would exceed the budget in that room, the button raises the budget to exactly that cost. Otherwise the budget stays. Either way the list is then within it, and may cost less, since spare seats are given out afresh.

These are only tested.

- Invite only picks a room when it has to. It's one step for Undo, and its notice says if anyone lost a seat.
- The floor plan outlines the group and whom it obliges. A card that no room holds gives today's total plus its own, and no cost.

### Taking a household off

These are proved.

- Take off marks the household "Only if we have to", along with every hoped-for household that brings it, whether or not that's on today's list. Nothing else changes, and nothing is deleted. The room and the spare seats are then worked out afresh, so the list may grow, or cost more.
- Every essential household that doesn't bring this one keeps its seat.
- It's refused for the parents' own household and any that they bring, whatever their own wish, and for no other. So their household is never marked.

These are only tested.

- Every row of the guest list but the parents' has "Take off", which asks first, in a dialog. That names each household to be marked, with the wish that it has now, or shows the chain from the parents if it's refused. An open dialog follows another tab's changes, and closes if its household goes off the list.
- A notice then says what changed, and one Undo puts everything back. A later answer, Invite, wish, tie or circle can also bring the household back.

### Forms and names

These are proved. They say what a form does if it's saved, and not when it's refused.

- Saving a household gives it the form's wish, and just the people who are named on it, with their ages. It changes no other household, and no tie, room or circle that was there.
- A household's form opens with its people, their ages and its name. If that's exactly the page's own name for them, it follows the members. Saving gives it the name that was typed, or else the page's name for its new members.
- Saving a circle adds exactly the households, people and ages that its form read from its lines, and nothing is saved if a line can't be read. Of the people who were already listed, the circle has just those on its form. Saving or removing a circle drops nobody, and changes no age, wish, tie or other circle.
- Adding or removing a tie leaves the others. Removing a household takes only itself and its own ties. A new household inherits no tie from one that was removed, and a new circle inherits no members.
- Saving the rooms changes only them, the budget and the pick, which follows its room to a new name.
- Changing the baby's name also renames the last member of the parents' own household who has the old name, which is "Baby" while none is given. Nobody else is renamed, nor is any household, and nothing else changes.
- A file is refused if two of its rooms or circles are spelled exactly alike.

These are only tested.

- A form opens with what you last saved, and a good file opens. A household's people join the circles on its form, and the rooms' seats, prices and budget are saved as typed.
- Names are the same if they differ only in capitals, the width of their letters or gaps, or characters that don't show. No form gives two rooms, two circles or two households the same name.
- When a person's name is repeated, a form won't save until you say that they're different people.
- A name with nothing to see is blank wherever it's typed, so the baby is then "Baby", and it makes no circle. That means a name of only gaps and the characters that Unicode calls ignorable, such as a Hangul filler or a zero-width space. A saved list whose baby has such a name opens with "Baby", and one that has such a circle keeps it.
- The page's own name for a household is "Hana", "Hana and Kevin" or, from three people on, "Hana's family". The form shows it as it follows. Once you type in that field, what you typed wins, even if it's the old name.
- The parents' own household is the one that the list started with, whatever it's called now. If it's removed, no other takes its place. The baby's name never changes who's invited.
- A circle isn't saved while a name has been typed in its search and not picked.
- Escape and a reload ask before they discard any change to a dialog's form, even one that can't be saved yet. Cancel doesn't ask.
- The notice after Take off, Invite or Remove goes at the next change to the list, including Undo, Redo and another tab's. Opening a Take off dialog clears it too.
- A tab that has missed another's save doesn't save over it, and says so.

### A circle's lines

These are only tested.

- Each line makes a household, whose first person joins the circle. A household's name before a colon is kept as typed. People are separated by a comma, by "&", or by the word "and" standing alone.
- "(child)" or "(baby)" after a name sets the age, and isn't part of the name. If a name has both, the last one counts. One before a name is part of that name.
- A line is refused if its people have a "+" among them, an age that stands alone, or a number in round brackets, as in "(4)", "(4명)" or "(family of 4)". The page quotes the line, and asks for each person's name. An ordinal, as in "(2nd cousin)", isn't a count.
- Capitals don't matter in "and" or an age. Full-width forms of the separators, the colon, "+" and the brackets count too, and "、" is a comma.
- As you type, the form shows each line's household, its people and how many they are, and then their total. A line that can't be read is marked, and adds nothing. A line whose name is already taken is counted, though Save refuses it.

## Known limits

- The page doesn't know what the words on a circle's line mean, though the form shows how it has read them. The form for a single household takes each name as typed, so use it for a name that really has "and" or "+" in it.
  - "The Parks", "The Parks: 4", "The Parks (4): Insook", "Park 외 2명", "Hana; Kevin", "Hana/Kevin", "Minsu with his wife" and "하나와 케빈" each get one seat, and "Hana, Kevin, 2 kids" gets three.
  - A comma, "and" or colon splits a line even inside brackets, so "Doyun (child, nut allergy)" is two adults.
  - A tab doesn't separate people, so a row that's pasted from a spreadsheet is one person.
  - "(아기)" and "(babies)" don't set an age.
- The page won't notice one person under two spellings. One tick of "They're different people" covers that name for as long as the form is open, so a third Sora isn't asked about.
- A half-typed name among a person's circles, such as "Cous", makes a new circle on Save. So does a circle's name that's typed with another kind of apostrophe, and one with a comma in it makes two. Pick it from the list instead.
- Save drops a person's row that has an age and no name, without saying so.
- One undecided household is enough for a question about its whole group, and the answer replaces the wishes that the others already had, without saying so.
- A reload doesn't ask about the first screen's name or a half-chosen tie, and a phone may not ask at all.
- Another tab's change ends an open form, which can't be saved and has to be filled in again. If the other tab starts over, it's closed. Two tabs that save within a few milliseconds can lose one change, since the browser has no lock.
- If the browser can't save, the page warns once. After that's dismissed, later changes bring no warning, and a reload loses them without asking. A browser that's killed can lose the last minute of answers. "Save to a file" is the backup.
- Each tie that's ruled out is saved, so "No, and nobody else does" about everyone in a circle of over 450 households would fill the browser's storage.
- While a dialog is open, the browser prints that in place of the page.
- A hand-edited list that's already in the browser isn't repaired. If it has two rooms or circles with one name, a pick or a household's form takes the first of them.

## The code

    stet test       # runs the tests, some of them in Chromium
    stet prove      # proves the claims
    stet release    # writes the site to site/dist

In site/src, rules/ has the rules and their claims, with no vars or views. state.stet keeps the party, views/ draws it, and app.stet puts the views together. The page tests share their steps through views/steps.tests and views/controls.tests.

| For | Look in rules/ at |
|-|-|
| What's saved, and how a list starts or an older one opens | party, starts, older_lists |
| Who brings whom, and why | obligations, groups, reasons |
| Who's above the line | above_line, bands |
| A room's list | proposals, spare_seats, limits, guests, costs, invitations |
| Which room | rooms, pick, plan, advice |
| An answer, Invite and Take off, and what each would do | interview, extras, trimming, previews |
| The forms, names and a circle's lines | editing/ |
| Most of the lemmas | proofs/ |

The claims about a question's answers are in views/prompts.stet. Some spec functions and slow models look like copies of the code that they check, such as `cost_of` and those in rules/model.tests. Keep them apart from it, since one slip would otherwise change both.

The page uses Stet's look, data_table, tabs, dialog, menus, toasts, tooltips, combobox, uploads, icons and undo. It leaves out these, which might have fitted:

- data_table, for the list under a circle's lines, because that has to keep the order that was typed, and a line that can't be read has no columns.
- tree_view, because the chain that an invitation brings is short, and should be seen whole, with no branches to open.
- sortable, because a household's band follows from obligations as well as wishes, so a dropped one might not stay where it was put. A menu sets the wish.
- zoomable, because the floor plan shows how full a room is, and isn't a seating chart to study.
- shortcuts, because the page has too few commands to need a palette.
