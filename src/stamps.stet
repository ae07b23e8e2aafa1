// A file's modification time, as a plan keeps it. A `system.FileTime` may hold nanoseconds that are
// out of range, so a plan with one in it couldn't be proved to read back as it was saved.
import system

pub type Nanos = Int where 0 <= it < 1_000_000_000

pub data Stamp { seconds: Int, nanos: Nanos }

pub Stamp is Ordered

// It's saved just as a `system.FileTime` is, which earlier plans hold.
pub Stamp is StandIn {
  is_lossless = true
  fn stand_in(self) -> (Int, Int) { (@seconds, @nanos) }

  fn from_stand_in(take saved: (Int, Int)) -> Stamp? {
    Stamp { seconds: saved.0, nanos: try Nanos.of(saved.1) }
  }
}

pub fn Stamp.of(time: system.FileTime) -> Stamp {
  claim result.seconds == time.seconds and result.nanos == time.subsecond_nanos

  Stamp { seconds: time.seconds, nanos: time.subsecond_nanos }
}

pub fn Stamp.file_time(self) -> system.FileTime { system.FileTime.from_seconds(@seconds, @nanos) }
