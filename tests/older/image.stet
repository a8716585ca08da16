// Keeps a device in a file. This uses only the package's public interface, so that it can be built
// with any version.

import spacelog { FileSystem }
import xxh
import spacelog/device { Device }
import spacelog/simulated { SimulatedDevice }

// An image is the device's shape, and then each block that isn't blank, without its last zeros.
pub fn image_of_device() -> List<u8> {
  shape = Device.geometry()
  var image = List<u8>(), bytes = List.filled(shape.block_size, u8(0))
  image.put_le32(u32(shape.blocks))
  image.put_le32(u32(shape.block_size))
  for block in 0..shape.blocks {
    if Device.read(block, edit bytes) is not :done { panic("the device is simulated") }
    last = bytes.find_last_where(byte => byte != 0) else continue
    image.put_le32(u32(block))
    image.put_le32(u32(last + 1))
    image.extend(bytes[..=last])
  }

  image
}

pub data BadImage {}

pub fn device_from(image: [u8]) -> SimulatedDevice {
  (blocks, block_size) = (number_at(image, 0), number_at(image, 4))
  if block_size == 0 { fail BadImage {} }

  var disk = SimulatedDevice.new(blocks, block_size), at = 8
  while at < image.size {
    (block, size) = (number_at(image, at), number_at(image, at + 4))
    stored = image.slice(at + 8, at + 8 + size) else fail BadImage {}
    if block >= blocks or size > block_size { fail BadImage {} }

    var bytes = copy stored
    bytes.grow_to(block_size, 0)
    _ = with Device = edit disk { Device.write(block, bytes) }
    at += 8 + size
  }

  _ = with Device = edit disk { Device.sync() }
  disk
}

fn number_at(image: [u8], at: Int) -> Size { image.le32(at) else fail BadImage {} }

// Mounts the device, and lists each region's free blocks and each file's size, hash and name.
pub fn listing() -> Text {
  var files = FileSystem.mount(), text = ""
  for region in 0..files.region_count() {
    free = files.free_extents(region).map(extent => "{extent.start}+{extent.length}")
    text.add("region {region}: {free.join(" ")}\n")
  }

  for name in files.names().sorted() {
    bytes = files.read(name)
    text.add("{bytes.size} {xxh.xxh64(bytes).hex(16)} {name}\n")
  }

  text
}
