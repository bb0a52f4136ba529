# Reviews

## 2027-01-08, at ed99ae8

One bug. Unless a case says otherwise, today is Monday, March 1, 2027, and every day has 60 minutes free.

### What was tried

All of it was through the page, in Chromium or the simulated browser.

- Days off in 60 drawn plans, checking rules 1, 2, 3, 6 and 7, and then Undo, Redo and a reload. Also 12 random
  sessions of 120 steps. No rule broke, and nothing panicked.
- Crowded days with waits and deadlines, by a day off and by deferring. This found the bug.
- Double clicks and double taps, keys pressed in a dialog, two tabs, midnight, time zones and a phone's screen.
- Full storage and saved data that's cut short, which are both reported. Odd minutes, counts, dates and pasted lines.
- Pasted lists of 300 and 1,000 tasks, and a chain of 200. Previewing the 1,000 lines took 3 s, and every other
  step under half a second.

### Bug: a less urgent task gets the day first, so a firm deadline is missed for no reason

**Input.** Give Tuesday, March 2, 150 minutes, add these tasks, and take Tuesday off.

| Task | Minutes | Due on | |
|-|-|-|-|
| Form | 40 | Tue, Mar 2 | firm deadline Wed, Mar 3 |
| Sand | 60 | Tue, Mar 2 | |
| Iron | 20 | Tue, Mar 2 | |
| Call | 10 | Wed, Mar 3 | |
| Paint | 30 | Wed, Mar 3 | waits on Sand |

**The right answer.** Form goes to Wednesday, nothing is late, and it takes one press. Sand can't fit beside Call,
so Paint has to leave Wednesday whatever happens, and that day has 50 minutes. README.md says that a pushed task's
room "includes minutes that another has left", and that "those with the nearest deadlines pick first". Only Form
has a deadline.

**What it did.** Wednesday goes to Iron, Thursday to Form, Friday to Sand and Saturday to Paint. The page says
"“Form” is due by Wed, Mar 3, and would be 1 day late", and the day can't be taken off without agreeing to that.
Without Iron, Form does get Wednesday. So it does if Paint starts on Thursday.

**Deferring does it too.** Call (10m) is overdue. So are Form (40m, deadline March 2), Sand (60m) and Iron (20m,
deadline March 15), which all wait on Call. Paint (30m, deadline March 20) is on Tuesday, and waits on Sand.
Deferring Call to the offered Tuesday should put Form there too. It puts Iron there, and Form on Wednesday, a day
late. Make room isn't offered.

### For the owner to decide

Each of these was seen. The written rules allow them, but they could hurt, the first ones most.

1. **A day off can be refused with a message that isn't so.** Tuesday has 90 minutes, with Call (10m) and Piano
   (80m). Wednesday has 80, and is empty. Taking Tuesday off says "No day in the coming year has room for “Piano”",
   though Piano fits Wednesday and Call fits Thursday. Should it try another order, or say that Call took the room?
2. **Picking in turn can miss a deadline that another order would meet.** Tuesday has 80 minutes, with Call (20m) and
   Form (60m), both due by Thursday. Shed (30m) is on Thursday. Taking Tuesday off puts Call on Wednesday and Form
   on Friday, late. Form on Wednesday and Call on Thursday would do. The question offers no way out but Cancel.
3. **Dropping the middle of a chain frees its ends.** Paint waits on Prime, which waits on Sand. After Prime is
   dropped, days off put Sand after Paint. The drop only warns that Paint will go ahead without Prime.
4. **A pasted length can be half read.** "Call 1 hour and 30 minutes" and "Prep 1h, 30m" each become 30 minutes,
   and the preview doesn't mark that as a guess. "- [x] Done thing (10m)", as Copy as text writes a ticked task,
   is read as a task to do.
5. **The message outlasts Undo.** After Undo, the page still says "Tue, Mar 2 is off. “Mow” is now on Wed, Mar 3."
6. **A clock that goes forward and back leaves marks.** Make any change while the device is a day ahead, as after
   a change of time zone. Once it's back, today's ticked tasks are gone and their minutes are free again, and a task
   that was chosen for today has a put-off.
7. **A day off gets round rule 4.** Take off the day of a task that has four put-offs, and give the day its minutes
   again. The task is a day later, with no reason and no count. The ticket asks for each half of this.
8. **A day off can come back on.** Tuesdays usually have 0 minutes, and March 2 has 60. Take it off, and then give
   a usual Tuesday 45. March 2 now has 45.
9. **Ties depend on unrelated tasks.** First and Second (40m each) are on a Tuesday of 80 minutes, and taking it off
   gives First the Wednesday. If a task that was entered before them has been dropped, Second gets it.
