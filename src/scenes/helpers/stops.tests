// Catches a worker in the middle of its work, and stops it there.
import sim
import server/scenarios { HostProcess, start_command }
import /src/events { Action }
import ./input { lines }

// Returns a worker that has been sent these events, and takes a while over each chunk.
pub fn start_slowly(events: [Action], options: Str, first: Int = 1) -> HostProcess {
  sim.set_max_delay(0ms)
  running = start_command("run store {options}")
  scenarios.wait(1s)
  scenarios.set_disk_fault(:slow(100ms))
  running.type_text(lines(events, first))
  running
}

pub table Interruption | exit_code: Int {
  drain                | 143
  kill                 | 137
  power_loss           | 137
}

// Stops the worker, and puts the disk back to its usual speed.
pub fn interrupt(running: HostProcess, how: Interruption) {
  match how {
    :drain => running.signal(:term)
    :kill => running.signal(:kill)
    :power_loss => scenarios.power_loss()
  }

  expect running.wait_for_exit(1m) == how.exit_code
  scenarios.set_disk_fault(:ok)
}

pub fn drained_message(after: Int, writes_left: Int) -> Text {
  "fanout: drained after event {after}, with {writes_left} writes to go\n"
}
