import codec
import sha256

// These are the hashes of the headers that Python's tarfile writes.
test "a header is what another tar writer makes" {
  for (name, size, ms, expected) in [
    ("z".repeat(64) + ".sources.json", 512, 8_589_934_591_000, "2b82d1be61b92aaa"),
    ("-.wav", 4_294_967_302, 0, "07336c96533bd36b"),
    ("bass.wav", 56, 1_803_891_600_999, "f9784c1abeab57a0"),
  ] {
    bytes = header(name, size, Moment.from_ms(ms))
    expect bytes.size == 512 and codec.hex(sha256.sha256(bytes)[..8]) == expected
  }
}

expect [0, 1, 511, 512, 513].map(size => padding(size)) == [0, 511, 1, 0, 511]
