// Damages a device that has two copies of its logs, and scrubs it.

import spacelog { FileSystem, Options }
import spacelog/device { Device }
import spacelog/simulated { SimulatedDevice }

fn main() {
  var disk = SimulatedDevice.new(1_000_000)
  with Device = edit disk {
    var files = FileSystem.format(Options { log_copies: 2 })
    files.write("listing-7/front.jpg", "a lamp")
    files.write("listing-8/front.jpg", "a sofa")
    files.commit()
  }

  disk.make_unreadable(2)  // This is one copy of a log's block.
  disk.corrupt(4, 0)       // This is the sofa.
  with Device = edit disk {
    var files = FileSystem.mount()
    findings = files.scrub()
    Console.print("Repaired: {findings.repaired}")
    Console.print("Damaged: {findings.damaged_files.join(", ")}")
  }
}
