// The stored bytes, and stores from earlier or later builds.
import crc
import server/scenarios { check_all_or_nothing, run_command, write_file }
import ../main { failure, ok, page_file, state, street, with_two_orders }
import ../pages { page_bytes }

// Returns the page file as a build from before the fingerprints would have written it.
fn without_fingerprints(bytes: [u8]) -> List<u8> {
  header = pages.unseal(bytes[..page_bytes], 0) else panic("the header is sound")
  var earlier = List<u8>()
  pages.seal(edit earlier, header[..5].list() + [0, 0] + header[7..].list(), 0)
  earlier.extend(bytes[page_bytes..])
  earlier
}

// If this fails, stores that already exist may be misread. Raise the pager's version.
test "the page file's format hasn't changed" with scenarios {
  with_two_orders(() => {
    _ = ok("apply", street)
    bytes = page_file()
    expect crc.crc32(0, bytes) == 256970984
    expect crc.crc32(0, without_fingerprints(bytes)) == 3509786075
  })
}

// With the test above, this covers every table, and every kind of line in the log.
test "the format of jobs and sweeps hasn't changed" with scenarios {
  with_two_orders(() => {
    _ = ok("apply", "dispatch 1 1\ncancel 1\nsweep 2 -30 -1 10 2\nfinish 2\nsweep 3 20 0 30 0\n")
    bytes = page_file()
    expect crc.crc32(0, bytes) == 3218363502
  })
}

test "whatever fails, a store that has no fingerprint yet takes a change whole or not at all"
    with scenarios {
  with_two_orders(() => {
    write_file("db/pages", without_fingerprints(page_file()))
    expect ok("check") == "ok: 6 open reports, 2 orders, 6 changes\n"
    check_all_or_nothing("db add 7 0 0", reads: state)
  })
}

test "settings reads nothing from a store of a later format, even beside a journal" with scenarios {
  with_two_orders(() => {
    bytes = page_file()
    var header = pages.unseal(bytes[..page_bytes], 0) else panic("the header is sound")
    var later = List<u8>()
    header[1] = 99
    pages.seal(edit later, header, 0)
    write_file("db/pages", later + bytes[page_bytes..])
    if each(false, true) { write_file("db/journal", "of a later format") }
    expect run_command("db settings") == failure(4, "the store's format is unknown")
  })
}
