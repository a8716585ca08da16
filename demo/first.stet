// The example that README.md starts with.

import spacelog { FileSystem }
import spacelog/device { Device }
import spacelog/simulated { SimulatedDevice }

fn main() {
  // This device is in memory, and has a million blocks of 4 KiB.
  var disk = SimulatedDevice.new(1_000_000)
  with Device = edit disk {
    var files = FileSystem.format()
    files.write("listing-7/front.jpg", "a lamp")
    files.write("listing-8/front.jpg", "a sofa")
    files.delete("listing-8/front.jpg")
    files.commit()
  }

  disk.cut_power(seed: 1)
  with Device = edit disk {
    var files = FileSystem.mount()
    for name in files.names() {
      photo = files.read(name)
      Console.print("{name} shows {photo.utf8_lossy()}.")
    }
  }
}
