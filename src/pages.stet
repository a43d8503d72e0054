// The unit of storage: a page of 511 numbers and a checksum, in 4,096 bytes.
import crc

pub const page_bytes = 4096
pub const page_words = 511

pub type Page = List<Int> where it.size == page_words

// The files hold something that this program can't have written.
pub data Damaged { what: Text }

pub fn blank() -> Page { List.filled(page_words, 0) }

// Appends the words and their checksum. The seed says where they belong, so that words that are
// whole but in the wrong place don't pass.
pub fn seal(edit out: List<u8>, words: [Int], seed: Int) {
  start = out.size
  out.grow_by(8 * words.size, 0)
  for at, word in words { out.store_le64(start + 8 * at, u64.wrap(word)) }
  out.put_le64(crc.crc64(u64.wrap(seed), out[start..]))
}

// Returns the fingerprint of a history that goes on by writing this page.
pub fn fingerprint(earlier: Int, number: Int, page: Page) -> Int {
  var sealed = List<u8>()
  seal(edit sealed, page, earlier ^ number)
  Int.wrap(sealed.load_le64(sealed.size - 8))
}

// Returns none unless `seal` made these bytes with this seed.
pub fn unseal(sealed: [u8], seed: Int) -> List<Int>? {
  if sealed.size < 8 or sealed.size % 8 != 0 { return none }
  body = sealed[..sealed.size - 8]
  if sealed.load_le64(body.size) != crc.crc64(u64.wrap(seed), body) { return none }
  body.load_le64s(word => Int.wrap(word))
}

test "sealed words read back, but only with their seed" (words: List<Int>, seed: Int, other: Int) {
  var sealed = List<u8>()
  seal(edit sealed, words, seed)
  expect unseal(sealed, seed) == words
  if other != seed { expect unseal(sealed, other) is none }
}

test "a change to any byte of a page is noticed, and so is a page of zeros" {
  var sealed = List<u8>()
  seal(edit sealed, blank(), 0)
  expect sealed.size == page_bytes
  for at in 0..page_bytes {
    sealed[at] ^= 1
    expect unseal(sealed, 0) is none
    sealed[at] ^= 1
  }

  expect unseal(List.filled(page_bytes, u8(0)), 0) is none
}
