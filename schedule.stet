// Decides which checks may run, when several can at once. It knows a check by its index.

// How many checks may run at once.
internal type Limit = Int where it >= 1

// Something that only one check can use at a time.
internal type Resource = path(Text) | host(Text) | drive(Text)

// What one check keeps to itself while it runs.
internal data Needs { resources: Set<Resource>, is_alone: Bool }

fn clash(a: Needs, b: Needs) -> Bool {
  a.is_alone or b.is_alone or a.resources.has_any(b.resources)
}

// A waiting check holds how many checks, from the top of the list, are known to be out of its way.
// So a long list isn't searched from its top each time that a check ends.
type Stage = waiting(Size) | running | ended

internal type Schedule { limit: Limit, needs: List<Needs>, stages: List<Stage> }

// The first checks have already been given their turns.
internal fn Schedule.new(limit: Limit, take needs: List<Needs>) -> Schedule {
  var schedule = Schedule { limit, stages: List.filled(needs.size, Stage.waiting(0)), needs }
  _ = schedule.fill()
  schedule
}

internal fn Schedule.is_running(self, index: Size) -> Bool { @stages.get(index) == :running }

// Ends a check, and returns those whose turn has now come.
internal fn Schedule.end(edit self, index: Size) -> List<Size> {
  @stages[index] = :ended
  @fill()
}

// Starts the earliest checks that can, until there's no more room. It looks only at the checks
// before each one, since a later one that clashes with it can't have started.
fn Schedule.fill(edit self) -> List<Size> {
  var started = List<Size>(), room = @limit - @stages.count(stage => stage is :running)
  for index in 0..@stages.size {
    if room == 0 { break }
    :waiting(cleared) = @stages[index] else continue
    if @find_obstacle(index, cleared) is some(earlier) {
      @stages[index] = :waiting(earlier)
    } else {
      @stages[index] = :running
      started.push(index)
      room -= 1
    }
  }

  started
}

// The first earlier check that clashes with this one and hasn't ended.
fn Schedule.find_obstacle(self, index: Size, cleared: Size) -> Size? {
  for earlier in cleared..index {
    if @stages[earlier] is not :ended and clash(@needs[earlier], @needs[index]) { return earlier }
  }

  none
}
