# Reviews

The three bugs below have since been fixed, and so have points 10 and 12. The owner chose to leave the other points.

## 2027-01-08, at ed99ae8

One bug. Unless a case says otherwise, today is Monday, March 1, 2027, and every day has 60 minutes free.

### What was tried

All of it was through the page, in Chromium or the simulated browser.

- Days off in 60 drawn plans, checking rules 1, 2, 3, 6 and 7, and then Undo, Redo and a reload. Also 12 random
  sessions of 120 steps. No rule broke, and nothing panicked.
- Crowded days with waits and deadlines, by a day off and by deferring. This found the bug.
- Double clicks and double taps, keys pressed in a dialog, two tabs, midnight, time zones and a phone's screen.
- Full storage and saved data that's cut short, which are both reported. Odd minutes, counts, dates and pasted lines.
- Pasted lists of 300 and 1,000 tasks, and a chain of 200. Previewing the 1,000 lines took 3 s, and every other
  step under half a second.

### Bug: a less urgent task gets the day first, so a firm deadline is missed for no reason

**Input.** Give Tuesday, March 2, 150 minutes, add these tasks, and take Tuesday off.

| Task | Minutes | Due on | |
|-|-|-|-|
| Form | 40 | Tue, Mar 2 | firm deadline Wed, Mar 3 |
| Sand | 60 | Tue, Mar 2 | |
| Iron | 20 | Tue, Mar 2 | |
| Call | 10 | Wed, Mar 3 | |
| Paint | 30 | Wed, Mar 3 | waits on Sand |

**The right answer.** Form goes to Wednesday, nothing is late, and it takes one press. Sand can't fit beside Call,
so Paint has to leave Wednesday whatever happens, and that day has 50 minutes. README.md says that a pushed task's
room "includes minutes that another has left", and that "those with the nearest deadlines pick first". Only Form
has a deadline.

**What it did.** Wednesday goes to Iron, Thursday to Form, Friday to Sand and Saturday to Paint. The page says
"“Form” is due by Wed, Mar 3, and would be 1 day late", and the day can't be taken off without agreeing to that.
Without Iron, Form does get Wednesday. So it does if Paint starts on Thursday.

**Deferring does it too.** Call (10m) is overdue. So are Form (40m, deadline March 2), Sand (60m) and Iron (20m,
deadline March 15), which all wait on Call. Paint (30m, deadline March 20) is on Tuesday, and waits on Sand.
Deferring Call to the offered Tuesday should put Form there too. It puts Iron there, and Form on Wednesday, a day
late. Make room isn't offered.

### For the owner to decide

Each of these was seen. The written rules allow them, but they could hurt, the first ones most.

1. **A day off can be refused with a message that isn't so.** Tuesday has 90 minutes, with Call (10m) and Piano
   (80m). Wednesday has 80, and is empty. Taking Tuesday off says "No day in the coming year has room for “Piano”",
   though Piano fits Wednesday and Call fits Thursday. Should it try another order, or say that Call took the room?
2. **Picking in turn can miss a deadline that another order would meet.** Tuesday has 80 minutes, with Call (20m) and
   Form (60m), both due by Thursday. Shed (30m) is on Thursday. Taking Tuesday off puts Call on Wednesday and Form
   on Friday, late. Form on Wednesday and Call on Thursday would do. The question offers no way out but Cancel.
3. **Dropping the middle of a chain frees its ends.** Paint waits on Prime, which waits on Sand. After Prime is
   dropped, days off put Sand after Paint. The drop only warns that Paint will go ahead without Prime.
4. **A pasted length can be half read.** "Call 1 hour and 30 minutes" and "Prep 1h, 30m" each become 30 minutes,
   and the preview doesn't mark that as a guess. "- [x] Done thing (10m)", as Copy as text writes a ticked task,
   is read as a task to do.
5. **The message outlasts Undo.** After Undo, the page still says "Tue, Mar 2 is off. “Mow” is now on Wed, Mar 3."
6. **A clock that goes forward and back leaves marks.** Make any change while the device is a day ahead, as after
   a change of time zone. Once it's back, today's ticked tasks are gone and their minutes are free again, and a task
   that was chosen for today has a put-off.
7. **A day off gets round rule 4.** Take off the day of a task that has four put-offs, and give the day its minutes
   again. The task is a day later, with no reason and no count. The ticket asks for each half of this.
8. **A day off can come back on.** Tuesdays usually have 0 minutes, and March 2 has 60. Take it off, and then give
   a usual Tuesday 45. March 2 now has 45.
9. **Ties depend on unrelated tasks.** First and Second (40m each) are on a Tuesday of 80 minutes, and taking it off
   gives First the Wednesday. If a task that was entered before them has been dropped, Second gets it.

## 2027-01-08, second review, at bd4ad31

Two more bugs. The code is the same as above, and so are the date and the free minutes.

### What was tried

Apart from the drawn plans, all of it was on the released page in Chromium, with real keys and clicks.

- 900,000 drawn plans of up to 12 tasks, given straight to the rules. Each offer, way out and day off was checked
  against README.md's words on who stays and who picks first, without the tests' model. This found the first bug.
  In making room I read the smallest case of each kind that was flagged, and none plainly broke a rule.
- The editor: half-typed and impossible dates, years from 0 to 20277, huge counts and a reload, and another tab's
  Undo while it's open. This found the second bug.
- Held keys, Undo while storage is full, a split of a task that was chosen for today, the closing summary, the
  table's search and sorting, printing in dark mode, and a browser in German, Arabic, Persian or Thai.
- Making room among 700 planned tasks, of which 235 moved. No step took over a second.

### Bug: a task is pushed past its deadline by one that it doesn't wait on

**Input.** Add these tasks, and take Tuesday off.

| Task | Minutes | Due on | |
|-|-|-|-|
| Sand | 40 | Tue, Mar 2 | |
| Call | 20 | Tue, Mar 2 | |
| Paint | 20 | Wed, Mar 3 | waits on Sand, firm deadline Wed, Mar 3 |
| Email | 10 | Wed, Mar 3 | waits on Call |

**The right answer.** Sand goes to Wednesday, and Paint stays there, since the two just fill it. Call and Email go
to Thursday. Nothing is late, and it takes one press. README.md says that of the tasks that wait on a pushed one,
"the ones that still fit stay, nearest deadline first", and that no task takes the minutes "of one that doesn't wait
on it". Paint doesn't wait on Call, and has the only deadline.

**What it did.** Wednesday goes to Sand and Call, and Paint and Email are pushed to Thursday. The page says
"“Paint” is due by Wed, Mar 3, and would be 1 day late", and the day can't be taken off without agreeing to that.
Without Email, Paint does stay. So it does if Email starts on Thursday.

**Deferring does it too.** Buy (10m) is overdue. So are Sand (30m) and Call (20m), which wait on Buy. Tuesday has
Paint (20m, waits on Sand, deadline March 2) and Email (10m, waits on Call). Deferring Buy to the offered Tuesday
should leave Paint there. It gives Paint's minutes to Call, and makes Paint a day late. Here Make room is offered,
and saves it.

The first review's bug is about two tasks that both have to move. Here Paint needn't move at all, so try both cases
on any fix.

### Bug: a wait on a task that was undone passes to the next new task, or makes Split panic

**Input.** Paint (30m) is overdue, and the page is open in two tabs.

1. In the second tab, add a task called Oops.
2. In the first, edit Paint, and pick Oops under Waits on.
3. In the second, press Undo. Oops goes, from the first tab's editor too.
4. In the first, press Save. The table shows that Paint waits on nothing.

**The right answer.** Paint waits on nothing, as the editor and the table showed. It can be split, and adding
another task doesn't touch it.

**What it did.** Either of these, even after a reload:

- Paste "Dentist 10m". Paint now waits on Dentist, and nothing said that it would. If Paint was planned for March 2,
  then adding Dentist for March 20 pushes Paint 18 days. That push is listed, but nobody asked for the wait.
- Or split Paint. Once both steps have titles, the page panics, and "Something went wrong" replaces the dialog.

### For the owner to decide

Each of these was seen too. The numbers go on from the first review's.

10. **Holding Ctrl+Enter decides one task after another.** With the usual key repeat, holding it for 0.6 s deferred
    two tasks, and for 1.5 s four. Each gets a put-off, with no time to read what it pushes. Holding Enter on the
    button decides only one.
11. **Splitting a task that was chosen for today undoes that choice.** Do Shed (60m), and split it. Its steps now
    count as able to wait, so Do it today on another task has both give way to Tuesday. They're listed first.
12. **A wait that's typed but not picked is dropped.** Type "Sand", the whole title of a task, under Waits on, and
    click Save. The editor closes with no wait and no warning, so rule 2 doesn't protect that task.
13. **The closing summary can disagree with the lists.** Paint waits on Sand, and both are overdue. Skip Sand, do
    Paint, and defer Sand, which pushes Paint. The summary has one task "To do today", over "Nothing is planned."
14. **"Review 1 overdue" can open a task that isn't overdue.** Under Tasks, press a planned task's Review button,
    go back, and press "Review 1 overdue". The card still has the planned task, ready to be deferred.
15. **A deadline in the wrong year looks right.** On the card, March 5, 2028 is "Firm deadline Sun, Mar 5". Only the
    table and the editor give the year.
16. **An edit can offer a day that has passed.** Make Form (due February 20, deadline February 24) wait on Photos
    (due February 27). The editor says "It will go on Sat, Feb 27", and asks you to let it be "3 days late", though
    it's 5 days late already.
