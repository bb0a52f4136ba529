// The pile that a first visit shows: forty overdue tasks, and a few that are already planned.
import ./days { Day, FreeMinutes, FreeTime }
import ./editing
import ./ids
import ./plan { Plan }
import ./reckoning { Reckoning }
import ./refusals { Refusal }
import ./tasks { Id, Minutes, Task }

// The days are counted from today. A task that `follows` waits on the one above it.
data Sample {
  title: Text,
  minutes: Minutes,
  day: Int,
  put_off: Size,
  deadline: Int?,
  follows: Bool,
}

fn first(
  title: Str,
  minutes: Minutes,
  day: Int,
  put_off: Size = 0,
  deadline: Int? = none,
) -> Sample {
  Sample { title, minutes, day, put_off, deadline, follows: false }
}

fn then(title: Str, minutes: Minutes, day: Int, deadline: Int? = none) -> Sample {
  Sample { title, minutes, day, put_off: 0, deadline, follows: true }
}

const samples: List<Sample> = [
  first("Gather last year’s receipts", 60, -12, put_off: 2),
  then("Fill in the tax return", 75, 1),
  then("Call the accountant", 30, 2),
  then("File the tax return", 15, 3, deadline: 4),
  first("Get passport photos", 30, -9, put_off: 1),
  then("Fill in the passport form", 25, -6),
  then("Mail the passport form", 20, 5, deadline: 9),
  first("Clear out the garage", 300, -47, put_off: 6),
  then("Put out the bulky trash", 20, 12, deadline: 13),
  first("Pick a date for Mom’s party", 10, -8),
  then("Book the restaurant", 15, -5),
  then("Send the invitations", 40, 6, deadline: 14),
  first("Write to Aunt Rosa", 30, -38, put_off: 4),
  first("Learn the ukulele intro", 45, -35, put_off: 3),
  first("Update my résumé", 90, -30, put_off: 3),
  then("Apply to the museum", 60, 8),
  first("Back up the laptop", 20, -28, put_off: 2),
  then("Install the system update", 30, -21),
  first("Cancel the gym membership", 10, -26, put_off: 2),
  first("Sort the vacation photos", 80, -25, put_off: 2),
  then("Order the photo book", 35, 10),
  first("Buy a faucet washer", 20, -23, put_off: 1),
  then("Fix the dripping faucet", 40, -22),
  first("Book the dentist", 10, -20, put_off: 2),
  first("Return the library books", 25, -19, put_off: 1),
  first("Compare energy plans", 45, -18, put_off: 1),
  first("Sell the old bike", 35, -17, put_off: 2),
  first("Hem the blue trousers", 30, -16),
  first("Measure the windows", 15, -15),
  then("Order the blinds", 20, -11),
  first("Reply to Daniel", 10, -14, put_off: 1),
  first("Descale the kettle", 15, -13),
  first("Claim the train refund", 15, -12, put_off: 1),
  first("Repot the fig tree", 30, -10),
  first("Test the smoke alarms", 10, -10, put_off: 1),
  first("Take clothes to donate", 35, -9),
  first("Read the pension letter", 20, -8, put_off: 2),
  first("Get a spare key cut", 20, -7),
  first("Wash the car", 40, -6),
  first("Submit work expenses", 25, -5, put_off: 1),
  first("Hang the hall mirror", 25, -4),
  first("Defrost the freezer", 45, -4),
  first("Book the cat’s checkup", 10, -3),
  first("Change old passwords", 30, -3),
  first("Return Priya’s drill", 15, -2),
  first("Oil the garden gate", 10, -2),
  first("Read the gas meter", 5, -1),
  first("Thank the neighbors", 10, -1),
  first("Plan the week’s meals", 20, 0),
  first("Buy groceries", 25, 2),
  first("Call Grandpa", 30, 5),
]

// The first days are the same whatever today is, so that the first deferral always pushes a chain.
const first_days: List<FreeMinutes> = [120, 90, 120, 90, 120]

pub fn example(today: Day) -> Reckoning {
  build(today) catch _ { panic("the example breaks a rule") }
}

// A task that was added and then undone doesn't count as a change.
pub fn is_untouched(tried: Reckoning) -> Bool {
  tried == ids.carried_on(example(tried.today()), tried)
}

// How many tasks the visitor has added to the example, and would lose by clearing it.
pub fn added_count(tried: Reckoning) -> Int {
  tried.plan.agenda.tasks.count((id, _) => id >= samples.size)
}

// `tried` is what the visitor agreed to lose. Another tab may have changed it while they were
// asked.
pub fn clear(edit reckoning: Reckoning, tried: Reckoning) {
  claim succeeds == (old reckoning == tried)
  claim if fails {
    identical(reckoning, old reckoning)
  } else {
    reckoning.plan.agenda.tasks.is_empty()
  }

  if reckoning != tried { fail Refusal.out_of_date }
  reckoning = ids.carried_on(Reckoning { plan: Plan(reckoning.today()) }, reckoning)
}

fn build(today: Day) -> Reckoning {
  var free = FreeTime { usual: [120, 90, 120, 90, 120, 180, 150] }
  for offset, minutes in first_days { free.set(today + offset, minutes) }

  var made = Reckoning { plan: Plan(today), is_example: true }
  made.plan.set_free(free)
  var above = List<Id>()
  for sample in samples {
    id = editing.add(edit made, Task {
      title: sample.title,
      minutes: sample.minutes,
      day: today + sample.day,
      waits_on: if sample.follows { above } else { [] },
      deadline: sample.deadline.map(offset => Day(today + offset)),
      times_put_off: sample.put_off,
    })

    above = [id]
  }

  made
}

test "the example has forty overdue tasks, on any day of the week" {
  expect example(20_829 + each(0..7)).queue().size == 40
}
