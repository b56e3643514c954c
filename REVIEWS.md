# Reviews

## 2027-01-08, at ce6a1b2

Two small bugs. No list broke an obligation or split a household, and no cost was wrong.

### What was tried

All of it was on the built page, in Chromium.

- 344 random parties, with rings of ties, all-or-none circles, equal rooms, picks and budgets, against a separate model of README.md's rules. Through 559 Take offs, 333 answers and 322 Invites, each with Undo and Redo, the list, the room and the cost matched the model and what had been shown.
- Two tabs, with a household removed under each section, and starting over under an open dialog. Saving to a file, starting over and getting it back. A file that's cut short or doubled, and a damaged list in the browser.
- Double clicks, a double tap at a phone's size, a sorted guest list, Korean typed through an input method, and odd names, lines and numbers of seats.
- Size, on a budget. With 300 people, no step took much over 2 s. With 999, opening "One more?" and each Invite took up to 13 s, and other steps under 2 s.

### Bugs

**1. A baby whose name can't be seen later loses its seat, without a word.**

- Input: on the first screen, give the baby's name as just a Hangul filler (U+3164), which is a usual way to leave a name blank in Korean apps. Press "Start our list", open "Our family" under People, change nothing, and press Save.
- Right answer: 3 people, with the baby listed as "Baby". README.md says that a name with nothing to see is blank, that the name is "Baby" while none is given, and that the baby takes a seat.
- What it did: the heading read "Who comes to ㅤ's dol", and the baby had no name to see. After Save, the baby was gone from the household, and the panel said 2 people.
- "Change the baby's name" does the same: with a zero-width space (U+200B), the sample went from 10 people to 9. Likewise, U+3164 among a person's circles saves a circle with no name to see.

**2. Take off changes the wish of a household that would have stayed off anyway.**

- Input: in the sample, make Aunt Eunhee "Essential" and Cousin Jiho "If there's space". On the guest list, take off Cousin Mina.
- Right answer: only Mina and Aunt Eunhee become "Only if we have to". Marking those two by hand gives 10 people in Family meal, with Jiho off the list, since the 11 cousins don't fit in 2 seats. README.md says that "a household that stays off the list anyway keeps its own" wish.
- What it did: it gave the same 10 people, but marked Jiho too, as its dialog said it would. Pressing Private dining room then gives 10 people, where Jiho's wish would have made it 21.
- Of the 125 random Take offs that marked others, 20 made a mark that the resulting list didn't need.

### For the owner to decide

Each of these was seen, and README.md allows it or doesn't say.

1. **Should the page warn when someone who was taken off comes back?** In the sample, add a tie from Hana and Kevin to Dongwook, make both "If there's space", and take Dongwook off. Pressing Private dining room puts him back, with no notice. So does taking off Aunt Eunsook, though that dialog names him. The cure for bug 2 would make this more common, so settle the two together.
2. **Should a comma, "and" or colon inside brackets split a circle's line?** "Jiho, Nari, Doyun (child, nut allergy)" is saved as four adults, one of them "nut allergy)". "Mina, Daniel (arrives 12:30)" is saved as one person, called "30)". The form shows this first, but doesn't refuse it.
3. **Should more lines be refused as counts?** "The Parks: 4" and "하나와 케빈" get one seat each, as README.md says, and "Hana, Kevin, 2 kids" gets three. The room may then be too small.
4. **Should Save make a circle of a half-typed name?** In Aunt Eunsook's form, type "Cous" in Yuna's circles, and press Save while "Cousins" is on offer. That makes a new circle, "Cous", and the list stays at 10, where Cousins would make it 21. A circle's own form refuses a name that's typed and not picked.
5. **Should Save drop a row that has an age and no name?** Add a person to a household, choose Baby, and press Save. The form closes, and that person gets no seat. A row with a circle and no name is refused.
6. **Should an answer about a group replace a wish that was already given?** In the sample, press Family meal, and make Cousin Jiho "Worth a bigger room". The interview still asks how much you want Cousins, and "Only if we have to" replaces his wish too, without saying so.
