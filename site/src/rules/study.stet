// The caps that a lab runs one montage on: a smallest, a larger one, and every size between.
import ./cap { CapSize }

pub data Study { smallest: CapSize, largest: CapSize } where smallest < largest

pub fn Study.has(self, size: CapSize) -> Bool { @smallest <= size <= @largest }

// As in "52 to 60".
pub fn Study.size_text(self) -> Text { "{@smallest} to {@largest}" }
