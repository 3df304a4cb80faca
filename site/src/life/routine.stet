// What a cuckoo has learned of one mother's comings and goings, by timing them.
import ../rules/calendar { tick_seconds }

// She doesn't trust a routine until she has timed this many absences.
pub const lessons_needed = 2

// She doesn't bother with a mother who's usually back within this many seconds.
pub const worthwhile_absence: F32 = 2.1

// `usual` is how many seconds the mother tends to be away.
pub data Routine { timed: Int = 0, usual: F32 = 0 }

pub fn Routine.is_known(self) -> Bool { @timed >= lessons_needed }

pub fn Routine.is_long_enough(self) -> Bool { @is_known() and @usual > worthwhile_absence }

// Recent absences count for most, so she keeps up when the supplies are moved.
pub fn Routine.learn(edit self, absence: F32) {
  @usual = if @timed == 0 { absence } else { (@usual + absence) / 2 }
  @timed += 1
}

// An absence can only be timed if she saw it begin.
pub type Stopwatch = unset | mother_home | running(seconds: F32)

// Call this once a tick. It returns the length of an absence that has just ended.
pub fn Stopwatch.tick(edit self, is_mother_home: Bool) -> F32? {
  before = self
  self = match before {
    _ if is_mother_home => :mother_home
    :unset => :unset
    :mother_home => :running(0)
    :running(seconds) => :running(seconds + tick_seconds)
  }

  if is_mother_home and before is :running(seconds) { seconds } else { none }
}

// How much longer she expects the mother to be away, if she can tell.
pub fn Routine.time_left(self, stopwatch: Stopwatch) -> F32? {
  if @is_known() and stopwatch is :running(seconds) { @usual - seconds } else { none }
}

test "she times only the absences that she saw begin" {
  var stopwatch = Stopwatch.unset
  lengths = [false, false, true, false, false, false, true].filter_map(home => stopwatch.tick(home))
  expect lengths == [2 * tick_seconds]
}

test "she predicts nothing from one absence, and then leans toward the latest" {
  var routine = Routine {}
  routine.learn(8)
  expect routine.time_left(:running(1)) is none
  routine.learn(4)
  routine.learn(2)
  expect routine.time_left(:running(1)) == 3 and routine.time_left(:unset) is none
}
