// Stores millions of photographs, deletes most of them in a random order, and fills the holes. It
// prints what that cost, and fails if the writes or the replay at startup weren't small.

import random
import spacelog { FileSystem }
import spacelog/device { Device }
import spacelog/simulated { SimulatedDevice, Traffic }

const photos = 3_000_000
const expired = 2_000_000
const deletions_per_commit = 1000

// This is 128 GiB. The photographs are blank, so the device needs no memory for them.
const device_blocks = 1 << 25
const largest_photo = 64 << 10

data TooCostly { what: Text }

fn name_of(listing: Int) -> Text { "listing-{listing}/front.jpg" }

fn size_of(listing: Int) -> Int { 1 + listing * 40_503 % largest_photo }

fn store(edit files: FileSystem, from: Int, to: Int) {
  blank = List.filled(largest_photo, u8(0))
  for listing in from..to { files.write(name_of(listing), blank[..size_of(listing)]) }
  files.commit()
}

fn delete(edit files: FileSystem, listings: [Int]) {
  for batch in listings.chunks(deletions_per_commit) {
    for listing in batch { files.delete(name_of(listing)) }
    files.commit()
  }
}

// Does some work on the device, and prints and returns its traffic.
fn measure<E>(
  edit disk: SimulatedDevice,
  title: Str,
  work: fn(edit SimulatedDevice) fails E,
) -> Traffic fails E {
  (before, start) = (disk.traffic, Clock.monotonic())
  work(edit disk)
  traffic = Traffic {
    blocks_read: disk.traffic.blocks_read - before.blocks_read,
    blocks_written: disk.traffic.blocks_written - before.blocks_written,
    syncs: disk.traffic.syncs - before.syncs,
  }

  Console.print("{title}: {Clock.monotonic() - start}, {traffic}")
  traffic
}

fn main() {
  var disk = SimulatedDevice.new(device_blocks), rng = random.new(1)
  var files = with Device = edit disk { FileSystem.format() }
  var listings = List.filled_by(photos, listing => listing)
  rng.shuffle(edit listings)

  _ = measure(edit disk, "store", (edit on) => with Device = edit on {
    store(edit files, 0, photos)
  })

  deleting = measure(edit disk, "delete", (edit on) => {
    with Device = edit on { delete(edit files, listings[..expired]) }
  })

  Console.print("{files.stats()}")
  if deleting.blocks_written > expired / 25 { fail TooCostly { what: "deleting" } }

  disk.cut_power(1)
  mounting = measure(edit disk, "mount", (edit on) => {
    files = with Device = edit on { FileSystem.mount() }
  })

  if mounting.blocks_read > files.region_count() + 2 { fail TooCostly { what: "startup" } }

  _ = measure(edit disk, "refill", (edit on) => {
    with Device = edit on { store(edit files, photos, photos + expired) }
  })

  Console.print("{files.stats()}")
  with Device = edit disk {
    Console.print("{files.audit()}")
    for listing in listings[expired - 1000..expired] {
      if files.size_of(name_of(listing)) is not none { panic("a deleted photo is back") }
    }

    for listing in listings[expired..expired + 1000] {
      if files.read(name_of(listing)).size != size_of(listing) { panic("a photo has changed") }
    }
  }
}
