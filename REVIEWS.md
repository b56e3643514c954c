# Reviews

## 2027-01-08, at ce6a1b2

Two small bugs. No list broke an obligation or split a household, and no cost was wrong.

### What was tried

All of it was on the built page, in Chromium.

- 344 random parties, with rings of ties, all-or-none circles, equal rooms, picks and budgets, against a separate model of README.md's rules. Through 559 Take offs, 333 answers and 322 Invites, each with Undo and Redo, the list, the room and the cost matched the model and what had been shown.
- Two tabs, with a household removed under each section, and starting over under an open dialog. Saving to a file, starting over and getting it back. A file that's cut short or doubled, and a damaged list in the browser.
- Double clicks, a double tap at a phone's size, a sorted guest list, Korean typed through an input method, and odd names, lines and numbers of seats.
- Size, on a budget. With 300 people, no step took much over 2 s. With 999, opening "One more?" and each Invite took up to 13 s, and other steps under 2 s.

### Bugs

**1. A baby whose name can't be seen later loses its seat, without a word.**

- Input: on the first screen, give the baby's name as just a Hangul filler (U+3164), which is a usual way to leave a name blank in Korean apps. Press "Start our list", open "Our family" under People, change nothing, and press Save.
- Right answer: 3 people, with the baby listed as "Baby". README.md says that a name with nothing to see is blank, that the name is "Baby" while none is given, and that the baby takes a seat.
- What it did: the heading read "Who comes to ㅤ's dol", and the baby had no name to see. After Save, the baby was gone from the household, and the panel said 2 people.
- "Change the baby's name" does the same: with a zero-width space (U+200B), the sample went from 10 people to 9. Likewise, U+3164 among a person's circles saves a circle with no name to see.

**2. Take off changes the wish of a household that would have stayed off anyway.**

- Input: in the sample, make Aunt Eunhee "Essential" and Cousin Jiho "If there's space". On the guest list, take off Cousin Mina.
- Right answer: only Mina and Aunt Eunhee become "Only if we have to". Marking those two by hand gives 10 people in Family meal, with Jiho off the list, since the 11 cousins don't fit in 2 seats. README.md says that "a household that stays off the list anyway keeps its own" wish.
- What it did: it gave the same 10 people, but marked Jiho too, as its dialog said it would. Pressing Private dining room then gives 10 people, where Jiho's wish would have made it 21.
- Of the 125 random Take offs that marked others, 20 made a mark that the resulting list didn't need.

### For the owner to decide

Each of these was seen, and README.md allows it or doesn't say.

1. **Should the page warn when someone who was taken off comes back?** In the sample, add a tie from Hana and Kevin to Dongwook, make both "If there's space", and take Dongwook off. Pressing Private dining room puts him back, with no notice. So does taking off Aunt Eunsook, though that dialog names him. The cure for bug 2 would make this more common, so settle the two together.
2. **Should a comma, "and" or colon inside brackets split a circle's line?** "Jiho, Nari, Doyun (child, nut allergy)" is saved as four adults, one of them "nut allergy)". "Mina, Daniel (arrives 12:30)" is saved as one person, called "30)". The form shows this first, but doesn't refuse it.
3. **Should more lines be refused as counts?** "The Parks: 4" and "하나와 케빈" get one seat each, as README.md says, and "Hana, Kevin, 2 kids" gets three. The room may then be too small.
4. **Should Save make a circle of a half-typed name?** In Aunt Eunsook's form, type "Cous" in Yuna's circles, and press Save while "Cousins" is on offer. That makes a new circle, "Cous", and the list stays at 10, where Cousins would make it 21. A circle's own form refuses a name that's typed and not picked.
5. **Should Save drop a row that has an age and no name?** Add a person to a household, choose Baby, and press Save. The form closes, and that person gets no seat. A row with a circle and no name is refused.
6. **Should an answer about a group replace a wish that was already given?** In the sample, press Family meal, and make Cousin Jiho "Worth a bigger room". The interview still asks how much you want Cousins, and "Only if we have to" replaces his wish too, without saying so.

## 2027-01-08, a second look, at 22f8d22

Two more bugs, in printing and in leaving a form. The code is the same as above, so the numbers go on from there.

### What was tried

All of it was on the built page, in Chromium, and away from what's above.

- 260 random parties, each interviewed to its end, which took about 750 answers. The stakes, the chains, the bands, the groups, each card's "+2", the reasons, the bill and the copied list matched a separate model. Saving an unchanged form changed no plan, and Undo brought back a removed household and circle. In 10 of them, the budget that "would bring everyone above the line" did, and ₩1 less didn't.
- Printing, on A4 and Letter. Scrolling through tables of 123 and 140 households, screens from 320 pixels wide, the keyboard, and held keys.
- Leaving a form by Escape, pressed up to eight times, and by a reload. Double clicks that open a form or remove one of its rows.
- A browser whose storage is full, and one where it's blocked. Names with a NUL, half an emoji or markup, through a reload.
- Size. With an all-or-none circle of 200 households among 400, on a budget, "One more?" and Invite took up to 6 s. With 300 lines in a circle's form, a paste or a key took about 1 s.

### Bugs

**3. A printed guest list can leave out a household, with no sign that it has.**

- Input: in the sample, press Invite under "One more?" until no card is left. Open the guest list, and print it or save it as a PDF, on A4 with the default settings.
- Right answer: all 21 households and 51 people, as on the screen and in the printed heading. README.md says that the guest list has each invited household once, and parents would check guests off from this paper.
- What it did: it printed 20 households and 49 people. Page 1 ends with Hana and Kevin, and page 2 begins with Minseok and Yuri. Where Director Han's row should be, there's "51 people, Banquet hall ₩3,150,000", which looks like an ordinary footer.
- A list of 40 households lost its 19th in the same way. How much is lost depends on where the page ends: on Letter, the sample only lost part of Dongwook's row.

**4. Escape or a reload discards the people picked for a new circle, without asking.**

- Input: in the sample, press "Add a circle" under People. Before typing anything, click "People you've already listed", and click Soonja, Youngsoo and Dad in its list. Press Escape.
- Right answer: "Discard your changes?". README.md says that "Escape and a reload ask before they discard a form's changes".
- What it did: the form closed at once, and the three were lost. A reload doesn't ask either, though it does after the same kind of pick in a circle that's already saved.

### For the owner to decide

Each of these was seen, and README.md allows it or doesn't say.

7. **Should the interview ask less about a large pick-and-choose circle?** Take a circle of coworkers who each come alone. Want every second one, give the rest "Only if we have to", and say no to every tie, by "No, and nobody else on the list does" wherever it's offered. Ten coworkers take 34 questions, 20 take 94, and 40 take 289. Each new invitation asks again about everyone who's been left out, even after "nobody else".
8. **Should typing a circle's whole name always join that circle?** In the sample, rename Cousins to "Cousins, Seoul". Type exactly that in Yuna's circles, in Aunt Eunsook's form, and save. That makes two new circles, "Cousins" and "Seoul", and the list stays at 10, where a name with no comma makes it 21. Likewise, for a circle called "Dad's cousins", typing "Dad’s cousins" with a curly apostrophe and leaving the field makes a second circle that looks the same. Settle this with question 4.
9. **Should the page go on warning that it can't save?** With the browser's storage blocked, it says "Your changes couldn't be saved on this device." After Dismiss, later answers bring no warning, and a reload loses the whole list without asking.
10. **Should a tab separate people on a circle's line?** A row that's pasted from a spreadsheet, with Minsu, Yuna and Doha in three cells, is read as one person. So is "Park 외 2명". "Io (아기)" and "Seoa and Seojun (babies)" are read as adults, so they'd be charged for. The form shows each of these first. Settle this with question 3.

## What became of these

All four bugs are settled. The owner's new rule for Take off answers bug 2 and question 1, and "No, and nobody else does" answers question 7. For the other questions, the owner kept the behavior, and README.md gives each under "Known limits".
