// The order in which titles are listed.

// Titles sort as their keys do: by character, with A to Z read as a to z, and each run of digits as
// one number. UTF-8's bytes sort as its characters do.
pub fn sort_key(title: Str) -> List<u8> {
  var key = List<u8>()
  for run in title.bytes.chunks_by(byte => byte.is_digit()) {
    if not run[0].is_digit() {
      key.extend(run.lower_ascii())
      continue
    }

    // A number sorts where a digit would, and then by its length, so it can be of any size.
    digits = run[run.skip(0, "0")..]
    key.push('0')
    key.put_be16(u16(digits.size))
    key.extend(digits)
  }

  key
}
