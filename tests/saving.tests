// Saves values as bytes and reads them back, for the other tests.

import bytes { Anywhere, Bytes }

pub fn read_back<T: Bytes<Anywhere>>(saved: [u8]) -> T {
  bytes.try_decode<T>(saved) else panic("it didn't read back")
}

// Unlike `bytes.encode`, this also takes a type that holds itself, as an Order or a Block does.
pub fn saved_and_read<T: Bytes<Anywhere> + Owned>(value: T) -> T {
  var saved = List<u8>()
  bytes.encode_deep_to(value, edit saved)
  read_back<T>(saved)
}
