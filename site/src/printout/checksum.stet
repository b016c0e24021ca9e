// The seed of a paper's rings and its draft number both come from this, so a change here would
// change the key of every paper that's in print.
pub fn checksum(text: Str) -> Int {
  var code = 0
  for byte in text.bytes { code = (code * 257 + byte) % 999_983 }

  code
}
