// Decides which checks may run, when several can at once. It knows a check by its index.

// How many checks may run at once.
internal type Limit = Int where it >= 1

// Something that only one check can use at a time.
internal type Resource = path(Text) | host(Text) | drive(Text)

// What one check keeps to itself while it runs.
internal data Needs { resources: Set<Resource>, is_alone: Bool }

spec fn do_clash(a: Needs, b: Needs) -> Bool {
  a.is_alone or b.is_alone or any each: Resource { a.resources.has(each) and b.resources.has(each) }
}

fn clash(a: Needs, b: Needs) -> Bool {
  claim result == do_clash(a, b)

  a.is_alone or b.is_alone or a.resources.has_any(b.resources)
}

// A waiting check holds how many checks, from the top of the list, are known to be out of its way.
// So a long list isn't searched from its top each time that a check ends.
type Stage = waiting(Size) | running | ended

internal type Schedule { limit: Limit, needs: List<Needs>, stages: List<Stage> }
  claim @stages.size == @needs.size
  claim @running_count() <= @limit

  // A check never starts until each earlier one that it clashes with has ended.
  claim every index, stage in @stages {
    if stage is :waiting(cleared) {
      cleared <= index and @is_clear(index, cleared)
    } else {
      @is_clear(index, index)
    }
  }

spec fn Schedule.running_count(self) -> Int { @stages.count(stage => stage is :running) }

// None of the first `count` checks is in this one's way.
spec fn Schedule.is_clear(self, index: Int, count: Int) -> Bool {
  every earlier in 0..count {
    @stages[earlier] is :ended or not do_clash(@needs[earlier], @needs[index])
  }
}

// No check waits while there's room for it and nothing is in its way.
spec fn Schedule.is_busy(self) -> Bool {
  @running_count() == @limit
    or every index, stage in @stages { stage is not :waiting(_) or not @is_clear(index, index) }
}

// The first checks have already been given their turns.
internal fn Schedule.new(limit: Limit, take needs: List<Needs>) -> Schedule {
  claim result.limit == limit and identical(result.needs, old needs) and result.is_busy()

  var schedule = Schedule { limit, stages: List.filled(needs.size, Stage.waiting(0)), needs }
  _ = schedule.fill()
  schedule
}

internal fn Schedule.is_running(self, index: Size) -> Bool { @stages.get(index) == :running }

// Ends a check, and returns those whose turn has now come.
internal fn Schedule.end(edit self, index: Size) -> List<Size> {
  require @is_running(index)
  claim never panics
  claim @limit == old @limit and identical(@needs, old @needs) and @is_busy()

  // No other check ends, and each that starts is returned, so that it can be woken.
  claim every other, stage in @stages {
    (stage is :ended) == (other == index or (old @stages)[other] is :ended)
  }

  claim every other, stage in @stages {
    result.has(Size(other)) == (stage is :running and (old @stages)[other] is :waiting(_))
  }

  @stages[index] = :ended
  @fill()
}

// Starts the earliest checks that can, until there's no more room. It looks only at the checks
// before each one, since a later one that clashes with it can't have started.
fn Schedule.fill(edit self) -> List<Size> {
  claim never panics
  claim @limit == old @limit and identical(@needs, old @needs) and @is_busy()
  claim every other, stage in @stages { (stage is :ended) == ((old @stages)[other] is :ended) }
  claim every other, stage in @stages {
    result.has(Size(other)) == (stage is :running and (old @stages)[other] is :waiting(_))
  }

  var started = List<Size>(), room = @limit - @stages.count(stage => stage is :running)
  for index in 0..@stages.size {
    if room == 0 { break }
    :waiting(cleared) = @stages[index] else continue
    if @find_obstacle(index, cleared) is some(earlier) {
      @stages[index] = :waiting(earlier)
    } else {
      @stages[index] = :running
      started.push(index)
      room -= 1
    }
  }

  started
}

// The first earlier check that clashes with this one and hasn't ended.
fn Schedule.find_obstacle(self, index: Size, cleared: Size) -> Size? {
  require index < @stages.size
  claim match result {
    some(earlier) => cleared <= earlier < index
      and @stages[earlier] is not :ended
      and do_clash(@needs[earlier], @needs[index])
    none => true
  }

  claim every earlier in cleared..(result else index) {
    @stages[earlier] is :ended or not do_clash(@needs[earlier], @needs[index])
  }

  for earlier in cleared..index {
    if @stages[earlier] is not :ended and clash(@needs[earlier], @needs[index]) { return earlier }
  }

  none
}
