// How many connections the monitor can serve, and how many are open.
import runtime
import ./connection_id { ConnectionId }
import ./logbook

pub type Capacity = Int where it >= 1

// Like a worker pool's default, this allows each connection two files, and 64 KiB out of half of
// the memory. A pool doesn't say what its default came to, and the log needs the number.
pub fn of_process() -> Capacity {
  max_files = runtime.read(:handles) else panic("a native program has a limit on open files")

  // The parent may have left many open, and standard output takes another at its first write. A
  // thread of the runtime's takes two more, which it may not have opened yet.
  free_files = max_files - (runtime.read(:handles_open) else 0) - 1 - 2
  var fitting = min(max_files / 2, free_files)
  if runtime.read(:memory_limit) is some(bytes) { fitting = min(fitting, bytes / 2 / (64 << 10)) }
  max(fitting, 1)
}

pub shared port Places = Occupancy { enter, leave, is_full }

pub type Occupancy {
  capacity: Capacity,
  open: Int = 0,
  entered: Int = 0,
  logged_at: MonotonicTime? = none,
}

pub fn Occupancy.new(capacity: Capacity) -> Occupancy { Occupancy { capacity } }

// Each connection holds one for as long as it's served.
pub unique type Place { pub readonly id: ConnectionId } cleanup Places.leave()

fn Occupancy.enter(edit self, now: MonotonicTime) -> Place {
  @open += 1
  @entered += 1
  is_too_soon = @logged_at is some(earlier) and now - earlier < 1m
  if @open == @capacity and not is_too_soon {
    logbook.monitor_full(@open)
    @logged_at = now
  }

  Place { id: ConnectionId(@entered) }
}

fn Occupancy.leave(edit self) { @open -= 1 }

fn Occupancy.is_full(self) -> Bool { @open >= @capacity }
