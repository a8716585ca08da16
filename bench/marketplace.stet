// Stores millions of photographs, deletes most of them in a random order, restarts, reads some of
// the rest, and fills the holes while more expire. It prints what that cost, and fails if the
// writes or the replay at startup weren't small. Give it the argument 2 for two copies of the logs.

import random { Rng }
import spacelog { FileSystem, Options }
import spacelog/device { Device }
import spacelog/simulated { SimulatedDevice, Traffic }

const first_photos = 3_000_000
const first_expired = 2_000_000
const viewed = 200_000
const later_photos = 2_000_000
const later_expired = 500_000
const changes_per_commit = 1000

// This is 128 GiB. Most photographs are blank, so the device needs no memory for them.
const device_blocks = 1 << 25
const largest_photo = 64 << 10
const one_not_blank_in = 1000

const blank = List.filled(largest_photo, u8(0))

data TooCostly { what: Text }

fn name_of(listing: Int) -> Text { "listing-{listing}/front.jpg" }

fn size_of(listing: Int) -> Int { 1 + listing * 40_503 % largest_photo }

fn is_blank(listing: Int) -> Bool { listing % one_not_blank_in != 0 }

fn random_photo(listing: Int) -> List<u8> {
  var rng = random.new(listing)
  rng.bytes(size_of(listing))
}

type Marketplace {
  files: FileSystem,
  rng: Rng = random.new(1),
  // The listings that haven't expired, in no particular order.
  live: List<u32> = [],
  listed: Int = 0,
  changes: Int = 0,
}

fn Marketplace.store_one(edit self) {
  listing = @listed
  if is_blank(listing) {
    @files.write(name_of(listing), blank[..size_of(listing)])
  } else {
    @files.write(name_of(listing), random_photo(listing))
  }

  @live.push(u32(listing))
  @listed += 1
  @count_change()
}

fn Marketplace.expire_one(edit self) {
  @files.delete(name_of(@live.swap_remove(@rng.below(@live.size))))
  @count_change()
}

fn Marketplace.count_change(edit self) {
  @changes += 1
  if @changes % changes_per_commit == 0 { @files.commit() }
}

fn Marketplace.view_one(edit self) {
  listing = @live[@rng.below(@live.size)]
  photo = @files.read(name_of(listing))
  if photo.size != size_of(listing) or (not is_blank(listing) and photo != random_photo(listing)) {
    panic("a photo has changed")
  }
}

fn Marketplace.refill(edit self) {
  var to_expire = later_expired
  for changes_left in reverse 1..=later_photos + later_expired {
    if @rng.below(changes_left) < to_expire {
      @expire_one()
      to_expire -= 1
    } else {
      @store_one()
    }
  }
}

// Checks the free space, and that a sample of the listings are there unless they expired.
fn Marketplace.check(edit self) {
  Console.print("{@files.audit()}")
  sampled = 1009
  live = Set.of(@live.filter(listing => listing % sampled == 0))
  for listing in 0..@listed by sampled {
    size = @files.size_of(name_of(listing))
    if not live.has(u32(listing)) {
      if size is not none { panic("a deleted photo is back") }
    } else if @files.read(name_of(listing)).size != size_of(listing) {
      panic("a photo has changed")
    }
  }
}

// Does some work on the device, and prints and returns its traffic.
fn measure<E>(
  edit disk: SimulatedDevice,
  title: Str,
  work: fn(edit SimulatedDevice) fails E,
) -> Traffic fails E {
  (before, start) = (disk.traffic, Clock.monotonic())
  work(edit disk)
  traffic = Traffic {
    blocks_read: disk.traffic.blocks_read - before.blocks_read,
    blocks_written: disk.traffic.blocks_written - before.blocks_written,
    syncs: disk.traffic.syncs - before.syncs,
  }

  Console.print("{title}: {Clock.monotonic() - start}, {traffic}")
  traffic
}

fn main() {
  log_copies = if Env.args() is [argument] {
    argument.to_int() else panic("give 1 or 2")
  } else {
    1
  }

  most_deletion_writes = if log_copies == 2 { 98_000 } else { first_expired / 25 }

  start = Clock.monotonic()
  var disk = SimulatedDevice.new(device_blocks)
  var market = Marketplace {
    files: with Device = edit disk { FileSystem.format(Options { log_copies }) },
  }

  _ = measure(edit disk, "store", (edit on) => with Device = edit on {
    for _ in 0..first_photos { market.store_one() }
  })

  deleting = measure(edit disk, "delete", (edit on) => with Device = edit on {
    for _ in 0..first_expired { market.expire_one() }
  })

  Console.print("{market.files.stats()}")
  if deleting.blocks_written > most_deletion_writes { fail TooCostly { what: "deleting" } }

  disk.cut_power(1)
  mounting = measure(edit disk, "mount", (edit on) => {
    market.files = with Device = edit on { FileSystem.mount() }
  })

  if mounting.blocks_read > market.files.region_count() + 2 { fail TooCostly { what: "startup" } }

  _ = measure(edit disk, "read", (edit on) => with Device = edit on {
    for _ in 0..viewed { market.view_one() }
  })

  _ = measure(edit disk, "refill", (edit on) => with Device = edit on { market.refill() })
  Console.print("{market.files.stats()}")
  Console.print("total: {Clock.monotonic() - start}")
  with Device = edit disk { market.check() }
}
