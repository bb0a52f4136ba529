# Overdue Task Reckoning

Forty overdue tasks won't fit in tomorrow. This page takes you through them one at a time, to **do**, **defer**,
**delegate** or **drop** each. Deferring offers the earliest day with room, and draws the later tasks that it would
push. You end with a list for each day, to tick off, copy or print. Everything stays in your browser.

## Running it

The page is written in Stet. Run these commands in this folder, with Node 22.15 or later.

    stet run --watch    # serves the page at http://127.0.0.1:8080
    stet prove          # proves the claims
    stet test           # runs the tests
    stet release        # writes the site to site/dist

## Reviewing a list

The dates here are for a first visit on Monday, March 1, 2027. Until you change them, each weekday has 90 minutes
free, and Saturday and Sunday have 180.

1. The page opens on an example. Press **Clear it and use my own tasks**, and paste these lines. "then" makes a task
   wait on the one above it.

       Book the dentist 10m
       Get passport photos 30m
       then Send the form 1h 15m

2. Press **Add 3 tasks**, and then **Review 3 overdue**.
3. The photos come up first, and are offered Tuesday. The form won't fit beside them, so the card lists it as
   "Overdue → Wed, Mar 3" and "still to review". Press **Defer to Tue, Mar 2**.
4. The dentist comes next, and then the form. Take each offer.

The page now says "Nothing is overdue". Tuesday's list has the dentist and the photos, with "40m of 1h 30m", and
Wednesday's has the form, with "1h 15m of 1h 30m".

For your own list, add deadlines and other waits under **Tasks**, and set your minutes under **Free time**. Press `?`
to see the keys.

## The rules

The ten numbered rules are the page's main promises.

### Room and order

**Rule 1.** No day is given more minutes than it has free.

**Rule 2.** A task is never dated before something that it waits on.

- A task's *followers* are the open tasks that wait on it, directly or through others. One may share its day, and is
  listed after it. A task that's ticked off, done or dropped holds nothing up.
- A day's room for a task includes its followers' minutes, but no other task's unless you make room. That goes for the
  offer, a day that you pick, doing it today, an edit and each pushed task.
- Moving a task *pushes* the followers that would be too early, or no longer fit. An overdue task that's pushed is only
  *penciled in*: it takes room, but is still to be reviewed.
- A ticked task stays where it is, and keeps its minutes. A tick can't be taken back if that would break a rule, or
  move another task, which is then named.
- Free time can't be set below what's already planned. Move a task first, or take the day off.

### Deadlines

**Rule 3.** A deferral that would push a task past a firm deadline names that task first. You tick a box for each one,
and tick it again if you try another day.

Doing, delegating, editing and taking a day off ask too. A task that's already late, and doesn't move, needs no box.

### Deciding and putting off

**Rule 4.** A task that has been put off three times is *stuck*. It has to be split or reconsidered before it's
deferred again, or given more time while it's delegated. From four on, an overdue one needs the same before it goes on
today's list, and so does a delegated one, overdue or not. Ticking, dropping and "It's already done" never need a reason.

- You *put off* a task by deferring it, or by choosing to do it today and not ticking it off. You also do so by
  delegating one that's already delegated, to anyone, if it's overdue or the new day is later.
- Delegating a task of your own isn't a put-off, and nor is bringing it forward. Neither is being pushed, giving way or
  moving because of an edit, and none of these needs a reason. So a stuck task can be penciled in, even for today, and
  still needs its reason when you decide about it.
- You *reconsider* a task by writing down why it matters. That lasts until its next put-off, of any kind.
- A split moves nothing, and its steps start with no put-offs.
- A delegated task takes none of your minutes, and what waits on it waits until it's due back. Doing, deferring or
  splitting it takes it back.
- "It's already done" ticks off a task of your own that's planned for today. Any other task leaves the plan, even one
  that's penciled in for today.
- The review takes the nearest deadlines first, and then the oldest tasks. Skip sends a task to the back, even behind
  its followers.

### Making room

**Rule 5.** A task gives way only if it can wait, only if it no longer fits its day or would be too early, and only
after you've seen it listed and confirmed.

An open task *can wait* if neither it nor any of its followers has a deadline, or was chosen for today with Do. When
the day that deferring offers would miss a deadline, the warning has up to two ways out:

- **Make room** defers the task to the day that would be offered without the tasks that can wait. It's a put-off, like
  any deferral.
- **Do it today** is Do, for an overdue task. It makes room only if plain Do would be refused for room, its own or a
  pushed task's, or would leave more days late than making room does.

When room is made, the task and those that it pushes which can't wait are placed as if the tasks that can wait weren't
there. Those then fit around them, and any that have to move *give way*. An overdue one stays overdue.

A way is offered only if it's possible, and leaves fewer days late than the plain offer, added up over all tasks. It
says what would still be late, and what was late already. A stuck task shows its ways before you give a reason, and a
way that needs one asks for it when it's chosen.

Choosing a way shows what it would move, and clears the boxes. You then confirm it, or leave it by going back or by
picking another day or verb. If the plan changes meanwhile, the card shows that way for the new plan, or else the
plain offer.

### Taking a day off

**Rule 6.** Once a day is off, none of your own work is left on it, and no task is lost.

**Rule 7.** Taking a day off changes no task's count of put-offs, and no other day's free time.

- From tomorrow on, each day's list has **Take the day off**, unless the day has no free minutes. The lists that end
  the review have it too, and it isn't printed.
- That date gets 0 free minutes, as if you'd typed them. Your own tasks on it are pushed, and push their followers.
  Nothing else moves, so a delegated task that's due back that day stays, unless it waits on one that moves.
- It takes one press, unless a deadline would be missed. Then it shows what would move, and changes nothing until you
  confirm.
- A message says which day is off and where each task went, or how many moved if that's more than five.
- It's refused if a task finds no day, or if one on that day is ticked off, which only happens after the clock has gone
  back. The message names the task.
- One Undo takes it all back. Giving the day its minutes again moves nothing.

### Who gets a day

**Rule 8.** A task that has to leave a day anyway keeps no other task off that day, and costs none its place there.
This rule has a limit when three or more tasks on a day are in each other's way, which is the first under
[Limits](#limits).

After a move, making room or a day off, the days are shared out one at a time. The tasks that stay on a day keep their
minutes, and the others pick in turn from what's left, which includes the minutes of those that leave. So each pushed
task goes to the first day that has room at its turn. What a task waits on gets no earlier turn for helping it to stay.

No task has its turn before one that it waits on. Otherwise the turns go like this:

- Among pushed tasks, the nearest deadline goes first, counting the deadlines of a task's followers.
- Among tasks that can wait, when room is made, the one from the earliest day goes first. Within a day, a delegated one
  goes first, since it needs no room. Then comes the most often put off, then the longest, and then the first entered.
  A task's put-offs don't protect what it waits on.

Who stays is found by trying the day out:

1. The tasks that are on it hold their minutes, in turn, as far as they fit. One holds none if it couldn't share the
   day with all that it waits on.
2. The others pick. If one has room only by taking its followers' minutes, or some task is left without what it waits
   on, they can't all stay. Of those that are still waiting then, the last in turn is left out, and the day is tried
   again.
3. Once the rest all stay, each that was left out gets its place back, in turn, if it can stay along with them.

### Adding and editing

**Rule 9.** A task never gains a wait that you didn't ask for, and one that you type and save is never lost without a
word. While **Waits on** holds text that isn't blank, the editor doesn't save, and asks you to pick a task or clear it.

- A wait that you've picked in the editor goes if its task leaves the plan, as it does when another tab undoes it.
- A pasted task counts as due yesterday, and as 30 minutes long if it doesn't say.
- Escape or a reload discards a half-typed form.

### Keys, the chart, other tabs and the clock

**Rule 10.** One press of a key decides at most one task, however long it's held.

- The chart outlines a moved task's old place, with no label if another task covers any of it. It runs on to the last
  move, up to eight weeks, and you can ask for more.
- If midnight or another tab has changed the plan and the screen doesn't show that yet, any change to a task is refused,
  and you see the new plan. What you're typing stays, unless another tab deals with that very task. In an open editor,
  the fields that you haven't changed follow the other tab.
- If the clock goes back, the plan follows it, unless overdue tasks would then overfill a day. Until they fit, it stays
  on the later date, and every screen gives both dates and a day that's in the way.

## Limits

- **Rule 8 isn't exact on a crowded day.** When three or more tasks on a day are in each other's way, one that's tried
  and left out can tip which of the others stay, though it takes none of the day's minutes. Say that every day has an
  hour, and you take off a Tuesday that holds Sand (25m) and Form (35m, due by Friday). Wednesday holds Prime (25m),
  Paint (20m) and Rinse (5m), entered in that order, which all wait on Sand. All three go to Thursday, but if Paint had
  started there, Prime and Rinse would have stayed.
- Picking in turn isn't the best packing, so it can miss a deadline that another order would meet. A day off then offers
  no way out but Cancel.
- The search for room stops after 365 days, and tries only one order. So a day off can be refused with "No day in the
  coming year has room" for a task that did fit a day, until another took it.
- Which of two tied tasks picks first can change when you drop an unrelated task.
- Dropping the middle of a chain frees its ends, so the last task can then be dated before the first. The drop only
  warns that it will go ahead without the middle one.
- A pasted length can be half read, with no warning: "1 hour and 30 minutes" and "1h, 30m" each become 30 minutes.
  A ticked line from Copy as text, such as "- [x] Mow (10m)", is read as a task to do.
- If you make a change while the device's clock is a day ahead, that leaves marks once it's back. Today's ticked tasks
  are gone and their minutes are free again, and a task that was chosen for today has a put-off.
- A day off gets round rule 4. Take a stuck task's day off and give the day its minutes again, and the task has moved
  later with no reason and no put-off.
- A day off can come back on. If its weekday usually has 0 minutes, it follows the usual week when you give that
  weekday some.
- Splitting a task that was chosen for today undoes that choice, so its steps may be listed to give way.
- Undo works only until you reload, or another tab changes the plan.
- Stet's pages are experimental, and this one has been tried only in Chromium.

## What's proved

A proof covers every input. Make room and Do it today are decisions, so what's said of decisions goes for them too.

- **Every plan** keeps rule 1 from today on. Among the tasks that aren't ticked off, it keeps rule 2 and has no circle
  of waits. A day's room for a task is just as given above.
- **Deadlines.** No decision, edit, new task or day off puts a task past its deadline without consent for that task on
  that very day, unless it was already late there. Consent starts empty, and only the warning's boxes can give it or
  take it back.
- **Previews.** A decision, an edit or a day off gives just the plan that was previewed, and one that's refused changes
  nothing. The list that's worked out has every task that moves, and marks just those that give way. The preview of a
  decision or a day off is only refused for a reason that's true, though "no room in a year" is only true of some
  order of pushes.
- **Decisions.** The task goes on the day that you chose, and keeps its title, minutes, waits and deadline. The offered
  day has room, and no earlier one would do, counting from tomorrow or from the day after a planned task's. "It's
  already done" does just what's said above, and moves nothing.
- **Put-offs.** A decision that rule 4 forbids is refused. From four put-offs on, no other decision makes an overdue or
  delegated task your planned work until it has its reason. A deferral or delegation that's a put-off adds one to the
  count and uses up the reason, and no other decision changes either. Reconsidering needs a reason, and keeps the count.
- **Pushes.** A decision or an edit loses no other task and adds none. Unless room is made, it only pushes followers. A
  pushed task only moves later, keeps its minutes, waits, deadline and count, and stays overdue if it was. It goes no
  further than it has to, given where the others end up.
- **Making room.** Another task moves only if it can wait or is a follower, and those that can't wait go just where
  they would without the others. A way is offered only if the plain offer misses a deadline, and the way is possible
  and leaves fewer days late. It's offered with the preview that choosing it gives, and Do it today only for an
  overdue task.
- **A day off** keeps rules 6 and 7, is for a day after today, and leaves the usual week alone. It only pushes your own
  tasks on that day and their followers, and a delegated task only if one that it waits on moves.
- **A split's** steps are shorter than the task, on its day, and have its deadline. Each waits on all that the task did
  and on the steps before it, and what waited on the task waits on every step. No other task changes otherwise.
- **A new day** always starts, and so does an earlier one unless a day would be overfull. That removes only tasks that
  were ticked off on a day that has passed, and counts one put-off for a task that you chose to do and didn't. No other
  task changes.
- **Other changes.** A tick changes nothing else about its task, and neither a tick nor a reason changes another. Setting
  free time changes no task, and only that day, or those of that weekday that have no minutes of their own. No change
  to one task changes the free time.
- **Reading a saved plan** changes no task, and leaves none that has or waits on an id that a new task could get.
- **Lists.** The queue has just the overdue tasks, and each day's list has just that day's. Neither repeats a task, or
  has an open one before one that it waits on. Skip isn't covered.
- **The page** adds, moves or removes a task only by the changes above, or by replacing the whole plan. Undo and Redo do
  that, and so does clearing the example, which needs a yes unless the example is untouched.

A claim says nothing about a call that panics or never ends. Working out which tasks move is proved to end. Previewing,
comparing the ways out, deciding, taking a day off, starting a new day, and making the queue and the lists are proved
never to panic. The rest of the code isn't.

Three things are checked on every call, as the page runs:

- A plan that's loaded, turned to another day, given other free time or given a split's steps is checked against the
  rules that this could break. That check is proved exact.
- A new task's id is above every id that a task has or waits on.
- The plan that's changed is the one that was on the screen. Pasting a list and setting free time are proved to be the
  only changes that skip this check, apart from Undo and Redo.

## What's only tested

- Who gets a day is only tested, and so is rule 8. That includes who stays, who picks first, and which task may take
  another's place. Nothing proves that a deadline that you're asked to miss couldn't have been met.
- Tests show that every way that helps is offered, which day Make room picks, and when Do it today makes room.
- Tests read back what's drawn, and try the controls. That covers showing each move before it can be confirmed, naming
  each late task beside its box, clearing the boxes, a stuck task's ways, a day off's button and message, and passing
  the editor's fields to the rules.
- Rules 9 and 10 are only tested, as are saving, Undo, midnight and a second tab, and that typing outlasts those two.
- So are the queue's order by deadline and age, which weekday's minutes a date gets, reading a pasted list, that a split
  or a tick isn't refused without cause, and that taking each offer ends the review.

## The code

The rules and their claims are in site/src/rules, which has no state or views. The page's state is in
site/src/session.stet and review.stet, its views are in site/src/views, and the claims about the whole page are in
site/src/app.stet. These are good places to start, under site/src:

| Subject | Code | Tests |
|-|-|-|
| What a plan keeps to | rules/plan.stet | rules/moves.tests compares drawn changes with the slow model in rules/model.tests |
| What a change would move | rules/knock_on.stet, making_room.stet and day_off.stet | beside each, and rules/giving_way.tests |
| Who gets a day | rules/sharing.stet | rules/sharing.tests, rules/sharing_drawn.tests and sharing_on_page.tests |
| What the card stands for | review.stet | views/card.tests and views/ways.tests |
| No id is given out twice | rules/ids.stet | rules/ids.tests and waits.tests |

Keep each spec function, and the slow model, apart from the code that it checks, however alike they look.

Of Stet's own parts, the page uses the starter's look, icons, data_table, undo, dialog, toasts, tabs, tooltips, shortcuts
and combobox's MultiSelect. It leaves out sortable, since a drop would move a task before its cost was seen, and the
order within a day comes from what waits on what. It leaves out tree_view, since a task can wait on several others. It
needs no menus or panes, since every action fits on the card and nothing is worth resizing.
