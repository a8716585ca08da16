// The block device that a file system lives on.

pub module

pub data Geometry { block_size: Size, blocks: Size }

// Reads and writes cover whole, consecutive blocks, starting at `block`. A read sees every earlier
// write, but a power cut may lose or tear any block that was written since the last sync.
pub port Device {
  geometry() readonly -> Geometry
  read(block: Size, edit into: [u8]) within forever -> done | failed
  write(block: Size, bytes: [u8]) keeps within forever -> done | failed
  sync() keeps within forever -> done | failed
}
