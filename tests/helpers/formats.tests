// Writes summaries, and reads them back.

import codec

// One summary, as JSON and as bytes.
pub data Saved { text: Text, hex: Text }

pub fn Saved.bytes(self) -> List<u8> { codec.from_hex(@hex) else panic("it's hex") }
