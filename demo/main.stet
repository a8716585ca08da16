// A marketplace stores its listings' photographs, deletes those that have expired, and restarts.

import spacelog { FileSystem }
import spacelog/device { Device }
import spacelog/simulated { SimulatedDevice }

const listings = 30_000

fn photo_name(listing: Int) -> Text { "listing-{listing}/front.jpg" }

fn main() {
  // This is 4 GiB, in blocks of 4 KiB.
  var disk = SimulatedDevice.new(1 << 20)
  var files = with Device = edit disk { FileSystem.format() }

  with Device = edit disk {
    for listing in 0..listings {
      files.write(photo_name(listing), "a picture of item {listing}")
    }

    files.commit()
  }

  written = disk.traffic.blocks_written
  with Device = edit disk {
    for listing in 0..listings by 3 { files.delete(photo_name(listing)) }
    files.commit()
  }

  Console.print(
    "Deleting {listings / 3} photos wrote {disk.traffic.blocks_written - written} blocks."
  )

  disk.cut_power(1)
  read = disk.traffic.blocks_read
  files = with Device = edit disk { FileSystem.mount() }
  Console.print("Starting up after a power cut read {disk.traffic.blocks_read - read} blocks.")

  with Device = edit disk {
    Console.print("{photo_name(7)} is {files.read(photo_name(7)).utf8_lossy()}.")
    usage = files.audit()
    Console.print(
      "Files use {usage.file_blocks} blocks, and bookkeeping {usage.bookkeeping_blocks}."
    )
  }
}
