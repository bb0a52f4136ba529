# Overdue Task Reckoning

Forty overdue tasks won't fit in tomorrow. This page takes you through them one at a time, to **do**,
**defer**, **delegate** or **drop** each. Deferring offers the earliest day with room, and draws the
later tasks that it would push. You end with a list for each day, to tick off, copy or print.

It opens on an example. Press "Clear it and use my own tasks", and paste a list:

    Book the dentist 10m
    Get passport photos 30m
    then Send the form 1h 15m

Add deadlines and other waits under **Tasks**, set your minutes under **Free time**, and go to
**Review**. Press `?` for the keys. Everything stays in your browser, and Undo works until you reload.

The page is written in Stet, whose pages are experimental. It has been tried only in Chromium.

    stet run --watch    # serves it, with Node 22.15 or later
    stet prove
    stet test
    stet release        # writes the site to site/dist

## The rules

1. No day is given more minutes than it has free.
2. A task is never dated before something that it waits on.
3. A deferral that would push a task past a firm deadline names that task first. You tick a box for
   each one, and tick it again if you try another day. Doing, delegating and editing ask too.
4. A task that has been put off three times has to be split or reconsidered before it's deferred again.

## Where the brief was silent

- **Room** is what a day has left before the move. A task never takes another's minutes, even those of
  one that it's about to push. A pushed task goes to the first day with room, and those with the nearest
  deadlines go first, so it isn't always the best packing. The search stops after 365 days.
- A task may share a day with what it waits on, and is listed after it. One that's ticked off, done or
  dropped holds nothing up, and a ticked one stays where it is.
- An overdue task that gets pushed is *penciled in*. It takes room, but is still to be reviewed.
- A delegated task takes none of your minutes, and what waits on it waits until it's due back.
- **Putting off** is deferring a task, or choosing to do it today and not ticking it off. Being pushed
  doesn't count, nor does moving because of an edit. Reconsidering means writing down why the task
  matters, and allows one more deferral. The steps of a split start again from none.
- Free time can't be set below what's already planned. Move a task first.
- A pasted task counts as due yesterday, and as 30 minutes long if it doesn't say.

## What's proved

These claims are in site/src/rules, which has no state or views. They cover the calls that return. It
isn't proved that the code never panics, or that it always ends.

- Every plan keeps rule 1 from today on, and rule 2 among the tasks that aren't ticked off. Moving,
  pushing and removing are proved to keep them. A plan that's loaded, turned to a new day or given other
  free time is checked against them each time, and that check is proved exact.
- No decision moves a task to a day past its deadline unless that task is among those accepted. None
  changes a deadline or loses another task.
- A decision does just what its preview says, and one that's refused changes nothing. The preview lists
  every other task that would move. Those only move later, and only if they'd otherwise be too early.
- The day that deferring offers has room, and no earlier one would do, counting from tomorrow, or from
  the day after a planned task's.
- A decision to put off a task adds one to its count, and is refused from three on unless the task is
  marked as reconsidered. It uses up that mark.
- The queue has every overdue task and no other, and each day's list has just that day's tasks.

## What's only tested

- All that's drawn, and the handlers. That includes the part of rule 3 that puts the names on the
  screen, and accepts only those whose boxes you ticked.
- That a preview isn't refused without cause, so that taking each offer ends the review.
- Which day a pushed task gets, the order of the queue and of each list, and refusing a circle of waits.
- Splitting, reconsidering, editing, ticking off, what counts as overdue, and what a new day changes.
- Which weekday's minutes a date gets, reading a pasted list, saving, Undo, and two tabs at once.

## Stet's parts

The page uses the starter's look, icons, data_table, undo, dialog, toasts, tabs, tooltips, shortcuts and
combobox's MultiSelect. It leaves out:

- **sortable**, since a drop would move a task at once, and here its cost has to be seen first. The
  order within a day comes from what waits on what.
- **tree_view**, since a task can wait on several others, so the pushes aren't a tree.
- **menus** and **panes**, since every action fits on the card, and there's nothing worth resizing.
