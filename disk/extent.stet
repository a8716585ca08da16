// Consecutive blocks. Code about one region counts `start` from that region's first block.
pub data Extent { start: Size, length: Size }

pub fn Extent.end(self) -> Int { @start + @length }
