// Writes summaries as JSON and as bytes, and reads them back.

import bytes { Bytes }
import codec
import json { Json }

pub type Format = json | bytes

trait AsBytes = Bytes<bytes.Anywhere>

// Writes a value, and reads that as a T, which may be another type.
pub fn read_as<T: Json + AsBytes + Owned>(written: any Json + AsBytes, format: Format) -> T? {
  match format {
    :json => json.try_decode<T>(json.encode(written))
    :bytes => bytes.try_decode<T>(bytes.encode(written))
  }
}

// Also expects JSON and bytes to agree.
pub fn is_read_as<T: Json + AsBytes + Owned + Equal>(written: any Json + AsBytes) -> Bool {
  from_json = read_as<T>(written, :json)
  expect read_as<T>(written, :bytes) == from_json
  from_json is not none
}

pub fn read_back<T: Json + AsBytes + Owned>(value: T, format: Format) -> T {
  read_as<T>(value, format) else panic("it should read back from {format}")
}

pub fn check_reads_back<T: Json + AsBytes + Owned + Equal>(value: T) {
  for format in Format.all { expect read_back(value, format) == value }
}

// One summary, as some version wrote it in JSON and in bytes.
pub data Saved { text: Text, hex: Text }

pub fn Saved.bytes(self) -> List<u8> { codec.from_hex(@hex) else panic("it's hex") }

// Also expects the two to agree, and the summary to read back once it's written again.
pub fn read_saved<T: Json + AsBytes + Owned + Equal>(saved: Saved) -> T {
  summary = json.decode<T>(saved.text)
  expect bytes.try_decode<T>(saved.bytes()) == summary
  check_reads_back(summary)
  summary
}
