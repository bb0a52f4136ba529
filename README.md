# Overdue Task Reckoning

Forty overdue tasks won't fit in tomorrow. This page takes you through them one at a time, to **do**,
**defer**, **delegate** or **drop** each. Deferring offers the earliest day with room, and draws the
later tasks that it would push. You end with a list for each day, to tick off, copy or print.

It opens on an example. Press "Clear it and use my own tasks", and paste a list:

    Book the dentist 10m
    Get passport photos 30m
    then Send the form 1h 15m

Add deadlines and other waits under **Tasks**, set your minutes under **Free time**, and go to
**Review**. Press `?` for the keys. Everything stays in your browser, and Undo works until you reload.

The page is written in Stet, whose pages are experimental. It has been tried only in Chromium.

    stet run --watch    # serves it, with Node 22.15 or later
    stet prove
    stet test
    stet release        # writes the site to site/dist

## The rules

1. No day is given more minutes than it has free.
2. A task is never dated before something that it waits on.
3. A deferral that would push a task past a firm deadline names that task first. You tick a box for
   each one, and tick it again if you try another day. Doing, delegating, editing and taking a day off ask too.
4. A task that has been put off three times has to be split or reconsidered before it's deferred again,
   or given more time while it's delegated. From four on, an overdue one needs the same before it goes on
   today's list, and so does a delegated one, overdue or not. Ticking, dropping and "It's already done"
   never need a reason.
5. A task gives way only if it can wait, only if it no longer fits its day or would be too early, and only
   after you've seen it listed and confirmed.
6. Once a day is off, none of your own work is left on it, and no task is lost.
7. Taking a day off changes no task's count of put-offs, and no other day's free time.
8. A task that has to leave a day anyway keeps no other task off that day, and costs none its place there.
   This has a limit when three or more tasks on a day are in each other's way (see Who gets a day).
9. A task never gains a wait that you didn't ask for, and one that you type and save is never lost without a word.
   While **Waits on** holds text that isn't blank, the editor doesn't save, and asks you to pick a task or clear it.
10. One press of a key decides at most one task, however long it's held.

## Who gets a day

Pushed tasks are given their days one day at a time. **The tasks that stay on a day keep their minutes, and the
others pick in turn from what's left.** So a task that leaves holds no minutes, and what a task waits on gets no
earlier turn for helping it to stay. The nearest deadline has the first turn, except in making room.

Who stays is found by trying the day out:

- The tasks that are on it hold their minutes, in turn, as far as they fit. One holds none if it couldn't share
  the day with all that it waits on.
- The others pick. If one has room only by taking the minutes of tasks that wait on it, or some task is left without
  what it waits on, they can't all stay. Of those that are still waiting then, the last in turn is left out, and
  the day is tried again.
- Once the rest all stay, each that was left out gets its place back, in turn, if it can stay along with them.

**The limit.** This isn't the best packing, and it doesn't try every choice of who stays. So a deadline can be missed
that another order would meet. And when three or more tasks on a day are in each other's way, one that's tried and
left out can tip which of the others stay. It still takes none of the day's minutes.

## Making room

An open task **can wait** if neither it nor any open task that waits on it, directly or through others, has
a deadline or was chosen for today with Do. When the day that deferring offers would miss a deadline, the
warning has up to two ways out:

- **Make room** defers the task to the day that would be offered without the tasks that can wait. It counts
  as a put-off, and needs a reason when any deferral would.
- **Do it today** is Do, for an overdue task. It makes room only if plain Do would be refused for room, its
  own or a pushed task's, or would leave more days late than making room does.

A way is offered only if it's possible, and leaves fewer days late than the plain offer, added up over all
tasks. Choosing one shows what it would move, and clears the boxes. You then confirm it, or leave it by going
back or picking another day or verb. The keys are `m`, `t` and `b`.

The task, and those that it pushes which can't wait, are placed as if the tasks that can wait weren't there.
Those then fit around them, a day at a time, as in Who gets a day but with other turns:

- **Who stays.** The ones that still fit their day, and aren't too early: the most often put off first, then
  the longest, then the first entered. None has its turn before a task that it waits on, and a delegated
  one, which needs no room, goes ahead of the rest.
- **Who picks first.** The rest give way, each to the first later day with room for it, like any pushed task.
  The one from the earliest day picks first, and those from the same day go in the order above.
- A task's put-offs don't protect what it waits on, which takes its turn by its own count and length.
- Giving way isn't a put-off, and needs no reason. An overdue task stays overdue.

Three things that the ticket left open:

- A stuck task shows its ways out before you give a reason, since Do may need none. A way that does need one
  asks for it when it's chosen.
- A task that's already late, and doesn't move, needs no box, as with any change. Each way says that it's late.
- If the plan changes while a way is chosen, the card shows that way for the new plan, or else the plain offer.

## Taking a day off

From tomorrow on, each day's list has **Take the day off**, unless the day has no free minutes. It isn't printed.

- That date gets 0 free minutes, as if you'd typed them. The usual week stays as it is.
- Each of your own tasks on it is pushed to the first later day with room, and pushes what waits on it. They
  and what waits on them pick in the order that pushed tasks do. Nothing else moves.
- It isn't a put-off, and needs no reason. A penciled-in task is still to be reviewed.
- A delegated task that's due back that day stays, unless it waits on one that moves.
- A message says which day is off and where each task went, or how many moved if that's more than five.
- If a task finds no day in a year, nothing changes, and the message names it.
- It takes one press, unless a task would move to a day past its firm deadline. Then the press first shows what would
  move, with a box for each late task (rule 3). Nothing changes until you've ticked them all and confirmed.
- One Undo takes it all back. Giving the day its minutes again moves nothing.

Two things that the ticket left open:

- A day that has a ticked-off task can't be taken off, since that task stays and its minutes are spent (rule 1).
  The message names it. A later day only has one if the clock has gone back.
- The lists that end the review are the same lists, so they have the button too.

## Where the brief was silent

- **A day's room for a task** includes the minutes of the open tasks that wait on it, directly or through
  others. That goes for the offer, a day that you pick, doing today, an edit and each pushed task. Of those
  that wait on it there, the ones that still fit stay, nearest deadline first, and the rest are pushed. No
  task takes the minutes of one that's ticked off. Nor, unless you make room, does it take those of one that
  doesn't wait on it, unless that one is leaving (see Who gets a day). A split moves nothing.
- **A pushed task** goes to the first day with room, which includes minutes that another has left. Those
  with the nearest deadlines pick first, counting the deadlines of what waits on them, so it isn't always
  the best packing. The search stops after 365 days.
- A task may share a day with what it waits on, and is listed after it. One that's ticked off, done or
  dropped holds nothing up, and a ticked one stays where it is.
- An overdue task that gets pushed is *penciled in*. It takes room, but is still to be reviewed. So a
  stuck one can be penciled in, even for today, and still needs its reason when you decide about it.
- A delegated task takes none of your minutes, and what waits on it waits until it's due back. Doing,
  deferring or splitting it takes it back.
- **Putting off** is deferring a task, or choosing to do it today and not ticking it off. So is delegating
  one that's already delegated, to anyone, if it's overdue or the new day is later. Delegating a task of
  your own doesn't count, nor does being pushed, or moving because of an edit.
- **Reconsidering** means writing down why the task matters. That lasts until the next put-off, of any
  kind. The steps of a split start again from none.
- **"It's already done"** ticks off a task of your own that's planned for today, so it stays on the list
  and its minutes stay spent. Any other task leaves the plan, even one that's penciled in for today.
- Free time can't be set below what's already planned. Move a task first, or take the day off.
- A pasted task counts as due yesterday, and as 30 minutes long if it doesn't say.
- If the clock goes back, the plan follows it, unless overdue tasks would then overfill a day. Until they
  fit it stays on the later date, and every screen gives both dates and a day that's in the way.
- The chart outlines a moved task's old place, with no label if another task covers any of it. It runs on to
  the last move, up to eight weeks, and you can ask for more.
- Escape or a reload discards a half-typed form.
- If midnight or another tab has changed the plan and the screen doesn't show that yet, any change to
  a task is refused, and you see the new plan. What you're typing stays, unless another tab deals with
  that very task. In an open editor, the fields that you haven't changed follow the other tab.
- A wait that you've picked in the editor goes if its task leaves the plan, as it does when another tab undoes it.
- A tick can't be taken back if that would break a rule, or move another task, which is then named.

## What's proved

These claims are in site/src/rules, which has no state or views. Make room and Do it today are decisions,
so what's said of deferring and doing goes for them too.

The proofs leave out three things, wherever they come up below:

- **Who gets the room.** When several tasks want a day, which of them get it is only tested, and so is rule 8.
  Nothing proves that a deadline that you're asked to miss couldn't have been met.
- **Whether another order would fit.** "Finds no room" means that, with the other tasks pushed in some order,
  none of 365 days has room for it. Another order might have found some.
- **The list of moves that you see.** The list that's worked out is proved to have every task that moves, and to
  mark just those that give way. That it reaches the screen whole is only tested.

A claim says nothing about a call that panics or never ends. Working out which tasks move is proved to end. These
are proved never to panic, and the rest of the code isn't:

- previewing a decision, an edit or a day off, and comparing the ways out
- deciding, taking a day off and starting a new day
- making the queue and the lists

**Every plan** keeps rule 1 from today on. Among the tasks that aren't ticked off, it keeps rule 2 and
has no circle of waits.

**Deadlines**
- No decision, edit, new task or day off puts a task past its deadline without consent for that task on
  that very day. One that's already late, and doesn't move, needs none.
- Consent starts empty. Ticking a box gives it for one task on one day, and unticking takes that back.
- Only the warning about missed deadlines can give consent, and the page adds, moves or removes a task only
  by the changes below. Those claims are in site/src/app.stet.
- The exceptions replace the whole plan: Undo and Redo, which are only tested, and clearing the example, which
  needs a yes unless the example is untouched.

**Decisions**
- A decision or an edit gives just the plan that was previewed. One that's refused changes nothing.
- Doing puts the task on today, deferring on the chosen day, and delegating on the day that it's due
  back. It keeps its title, minutes, waits and deadline, and the free time stays as it was.
- "It's already done" ticks off an open task of your own that's planned for today, and removes any other
  open task. It moves nothing.
- The day that deferring offers has room, and no earlier one would do, counting from tomorrow, or from
  the day after a planned task's.
- A deferral or a delegation that puts off a task adds one to its count. From three put-offs on, it's refused
  unless the task has been reconsidered since the last one. No other decision changes the count, or whether
  the task has been reconsidered. Reconsidering needs a reason, and keeps the count.
- From four put-offs on, an overdue task that hasn't been reconsidered can't be chosen for today. No decision
  takes it out of the review, except finishing, dropping or delegating it. If such a task is delegated, overdue
  or not, no decision takes it back.
- A decision's preview is only refused for a reason that's true: the task is gone or stuck, the name is
  blank, the day is too soon, too full or before what the task waits on, or a task finds no room.

**Pushes**
- A decision or an edit loses no other task, and adds none. Unless room is being made, it only pushes tasks
  that wait on the moved one.
- A pushed task only moves later. It keeps its minutes, waits, deadline and count, and stays overdue if it was.
- It goes no further than it has to, given where the others end up. Its old day, and each day that it skips,
  is too full for it or is before something that it waits on.
- The room that a day offers a task is its free time, less the minutes of the tasks there that are ticked
  off or don't wait on it.

**Making room**
- Another task moves only if it can wait, or waits on the one under review. Like any pushed task, it goes no
  further than it has to.
- The tasks that can't wait go just where they would if the others weren't in the plan.
- A moved task counts as giving way just if it doesn't wait on the one under review.
- A way is offered only if the plain offer misses a deadline, and the way is possible and leaves fewer days
  late. It's offered with the same preview that choosing it gives. Do it today is only for an overdue task.

**A day off**
- It's for a day after today, which is left with no free minutes, and no task but delegated ones. Every other
  day's free time stays as it was, and so does the usual week.
- No task is lost or added. Each keeps its minutes, waits, deadline and count of put-offs, and is still to be
  reviewed just if it was.
- A task moves only if it's your own on that day, or waits on one that is, directly or through others. A
  delegated one moves only if one that it waits on does.
- Like any pushed task, it only moves later, and goes no further than it has to.
- A day off gives just the plan that was previewed. One that's refused changes nothing.
- It's only refused for a reason that's true: the day is too soon, a task there is ticked off, a deadline
  lacks consent, or a task that it moves finds no room.

**Other changes**
- A split's steps are shorter than the task, and on its day. Each waits on all that the task did, and on
  the steps before it. Each has the deadline, and whatever waited on the whole waits on every step.
  Nothing else changes about another task, or about the free time.
- A later day always starts, and so does an earlier one unless a day would be overfull. That removes only
  tasks that were ticked off on a day that has passed. A task that you chose to do and didn't is counted as
  put off, once, and no other task changes.
- Ticking a task, or taking that back, changes nothing else about it, and no other task. Nor does giving a
  reason change another.
- Setting free time changes only that day, or those of that weekday that have no minutes of their own.
  It changes no task, and no change to one task changes the free time.
- In a plan that has just been read from the browser, no task waits on an id that a new task could get. Reading it
  changes no task.

**Lists.** The queue has every overdue task and no other, and each day's list has just that day's tasks.
Neither repeats a task, or has an open task before one that it waits on. Skip isn't covered: it sends a task to
the back of the queue, even behind those that wait on it.

## What's checked as it runs

- A plan that's loaded, turned to another day, given other free time or given a split's steps is checked
  against the rules that this could break. That check is proved exact.
- A new task's id isn't in use, and no task waits on it already.
- The plan that's changed is the one that was on the screen. By a claim in site/src/app.stet, the only
  changes that skip this check are pasting a list and setting free time. Undo and Redo aren't covered.

## What's only tested

- All that's drawn, and the handlers. That includes putting each late task's name and day beside its
  box, the notice about the clock, naming what an untick would move, and passing the editor's fields to
  the rules.
- Who gets a day, and rule 8. In drawn days off, deferrals and ways of making room, a task is only kept off a day by
  those that stay there or pick before it. It only loses its own day to those that stay, unless one that it waits
  on has come there or gone past (site/src/rules/sharing.tests, residents.tests and site/src/pushing.tests).
- Among the tasks that wait on the moved one: which stay on a day, which gets first pick of the room, and
  that one is only pushed if something that it waits on has come to its day or gone past (site/src/rules/crowding.tests).
- In making room: who stays, who picks first, and that one which gives way only pushes what waits on it
  (site/src/rules/giving_way.tests).
- That every way that helps is offered, which day Make room picks, and when Do it today makes room
  (site/src/rules/ways_out.tests).
- That a way is listed before it can be confirmed, that it clears the boxes, and finding a stuck task's ways
  as if it had its reason (site/src/views/ways.tests).
- On a day off: who picks first, who stays on a later day, and that a task there is only pushed for one that
  it waits on (site/src/rules/day_off.tests and crowding.tests). Also which lists have the button, the message,
  and naming late tasks first (site/src/views/day_off_button.tests).
- The queue's order by deadline and age, that a split or a tick isn't refused without cause, and that
  taking each offer ends the review. For these, site/src/rules/moves.tests draws runs of changes, on
  uneven days, and compares each with a plain model.
- Midnight and a second tab, even one whose change this tab hasn't heard of (site/src/session.tests),
  and that typing outlasts them (site/src/typing.tests).
- Rule 9: that Undo gives no id out twice, that the editor saves just the waits that it shows, and that a plan
  which was saved with a wait on an undone task still opens (site/src/waits.tests). Also that text under Waits on
  stops the save (site/src/views/editor.tests).
- Rule 10, for every shortcut and each control that decides (site/src/held_keys.tests).
- Which weekday's minutes a date gets, reading a pasted list, saving and Undo.

## Stet's parts

The page uses the starter's look, icons, data_table, undo, dialog, toasts, tabs, tooltips, shortcuts and
combobox's MultiSelect. It leaves out:

- **sortable**, since a drop would move a task at once, and here its cost has to be seen first. The
  order within a day comes from what waits on what.
- **tree_view**, since a task can wait on several others, so the pushes aren't a tree.
- **menus** and **panes**, since every action fits on the card, and there's nothing worth resizing.
