import codec

fn in_hex(format: Format, data_size: Size) -> Text? {
  header(format, data_size).map(bytes => codec.hex(bytes))
}

test "CD audio has the usual 44 bytes" {
  cd = Format { sample_rate: 44_100, encoding: :s16le, channels: 2 }
  expect in_hex(cd, 8)
    == "524946462c00000057415645"
      + "666d7420100000000100020044ac000010b1020004001000"
      + "6461746108000000"
}

test "floats have an extension and a count" {
  floats = Format { sample_rate: 48_000, encoding: :f32le }
  expect in_hex(floats, 8)
    == "524946463a00000057415645"
      + "666d7420120000000300010080bb000000ee0200040020000000"
      + "666163740400000002000000"
      + "6461746108000000"
}

test "a file's size has to fit in 32 bits" {
  mono = Format { sample_rate: 48_000, encoding: :s16le }
  expect header(mono, (1 << 32) - 38)?.le32(4) == 0xffff_fffe
  expect header(mono, (1 << 32) - 36) is none
}
