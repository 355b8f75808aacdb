// Four months of made-up delays, in which a few small habits cost more than the big failures.
import random { Rng }
import time { Date }
import ../rules/clock { minutes_per_day }
import ../rules/delay { Delay, Fault }
import ../rules/log { Entry, Id, Log }
import ./city { subway }
import ./story { story_on }

const days_of_history = 119

// Something that keeps going wrong. A blank place or train means any. Each pair is a range.
table Habit | fault: Fault? | place: Str | train: Str | daily_chance: F64 | hours: (Int, Int)
    | minutes: (Int, Int) | followers: (Int, Int) {
  rush_door   | :doors       | "Market Cross" | ""    | 0.42 | (7, 8)   | (2, 3)   | (3, 6)
  rush_crowd  | :crowding    | "Union Square" | ""    | 0.38 | (17, 18) | (1, 3)   | (2, 4)
  junction    | :points      | "Canal Street" | ""    | 0.14 | (15, 17) | (3, 5)   | (2, 5)
  students    | :alarm       | "University"   | ""    | 0.16 | (8, 9)   | (1, 3)   | (1, 3)
  match_night | :crowding    | "Stadium"      | ""    | 0.11 | (21, 22) | (3, 5)   | (2, 4)
  bad_car     | :doors       | ""             | "214" | 0.30 | (6, 21)  | (1, 3)   | (0, 2)
  old_signal  | :signal      | "Gasworks"     | ""    | 0.08 | (10, 14) | (16, 32) | (0, 1)
  substation  | :power       | "Foundry"      | ""    | 0.06 | (19, 22) | (18, 36) | (0, 1)
  late_start  | :crew        | "North Gate"   | ""    | 0.13 | (5, 6)   | (6, 14)  | (0, 1)
  illness     | :illness     | ""             | ""    | 0.22 | (7, 20)  | (5, 14)  | (0, 2)
  litter      | :obstruction | ""             | ""    | 0.40 | (6, 23)  | (2, 5)   | (0, 2)
  brakes      | :brakes      | ""             | ""    | 0.25 | (5, 22)  | (2, 7)   | (0, 1)
  any_door    | :doors       | ""             | ""    | 0.45 | (6, 22)  | (1, 3)   | (0, 2)
  unseen      | none         | ""             | ""    | 0.70 | (5, 23)  | (1, 5)   | (0, 1)
}

pub fn sample_log(last_day: Date) -> Log {
  var writer = Writer { rng: random.new(7) }
  for days_ago in reverse 1..=days_of_history {
    midnight = (last_day.day_number() - days_ago) * minutes_per_day
    for habit in Habit.all {
      if writer.rng.chance(habit.daily_chance) { writer.add_chain(habit, midnight) }
    }
  }

  Log.of(writer.entries + story_on(last_day))
}

type Writer { rng: Rng, entries: List<Entry> = [] }

fn Writer.within(edit self, range: (Int, Int)) -> Int {
  range.0 + @rng.below(range.1 - range.0 + 1)
}

fn Writer.add(edit self, delay: Delay, causes: [Id] = []) -> Id {
  id = "sample-{@entries.size}"
  @entries.push(Entry { id, delay, causes: Set.of(causes) })
  id
}

// Adds a fault, and then the trains that back up behind it.
fn Writer.add_chain(edit self, habit: Habit, midnight: Int) {
  number = @line_number_for(habit)
  line = subway.lines[number - 1]
  var stop = line.stations.find(habit.place) else @rng.below(line.stations.size)
  var unit = habit.train.to_int().map(train => train % 100) else @within((1, 20))
  var delay = Delay {
    start: midnight + @within(habit.hours) * 60 + @rng.below(60),
    place: line.stations[stop],
    train: "{number * 100 + unit}",
    minutes: @within(habit.minutes),
    fault: habit.fault,
  }

  var ahead = @add(delay)
  for _ in 0..@within(habit.followers) {
    var causes: List<Id> = [ahead]
    if @rng.chance(0.08) {
      causes.push(@add_alarm_beside(delay, train: "{number * 100 + 21}"))
    }

    stop = (stop - @rng.below(2)).abs()
    unit = unit % 20 + 1
    delay = Delay {
      start: delay.start + @within((2, 6)),
      place: line.stations[stop],
      train: "{number * 100 + unit}",
      minutes: (delay.minutes + @within((-1, 2))).clamp(1, 9),
    }

    ahead = @add(delay, causes)
  }
}

// A second cause, so that some chains meet.
fn Writer.add_alarm_beside(edit self, delay: Delay, train: Str) -> Id {
  @add(Delay { ..delay, start: delay.start + 1, train, minutes: @within((1, 3)), fault: :alarm })
}

// A train's number begins with its line's, counting from 1.
fn Writer.line_number_for(edit self, habit: Habit) -> Int {
  if habit.train.to_int() is some(train) { return train / 100 }
  1
    + (subway.lines.find_where(line => line.stations.has(habit.place))
      else @rng.below(subway.lines.size))
}
