import codec
import ./outlines { outline }
import ./pack_pixels
import ./sketches { pictures_of, sketch }

fn sample() -> Demo {
  pictures = [sketch(["ab".repeat(50)]), sketch(["ab".repeat(49) + "cd"])]
  Demo {
    tour: outline(["a required >b @", "b #x ending <a"]),
    film: pack_pixels.store(pictures[0].dimensions, pictures),
  }
}

expect decode(encode(sample())) == sample()
expect decode("P6\n1 1\n255\nabc") fails :not_a_demo
expect decode(signature) fails :damaged

// A round trip wouldn't notice a change to both the writer and the reader.
test "a demo that the first version wrote reads as it did" {
  hex = [
    "434c4b44454d4f0182e0c731d181d159a205ca0cdf302a3f06be49dca204e63d28ba4bba6ae1c05ed101848d",
    "2506552c7b3afe01010000446e657874c0b20be0848d2506552c7b3afe01020001446c696e6b4161010060a1",
    "04e63d28ba4bba6ae1c0167a00848d2506552c7b3afe01010000446261636b416200016141788248063e4982",
    "ff6e98fb0102a202a4a804a9a102af994bba61ea0161000001848d2506552c7b3afe01020000e0a102af994b",
    "ba61426162848d2506552c7b3afe01020000e09aa8ccb8",
  ]

  read = decode(codec.from_hex(hex.join("")) else panic("it's hexadecimal"))
  expect read.tour == outline(["a required >b @", "b #x ending <a"])
  expect pictures_of(read.film) == [sketch(["aa"]), sketch(["ab"])]
}

test "a changed byte or a missing end is noticed" {
  file = encode(sample())
  for at in signature.size..file.size {
    var changed = copy file
    changed[at] ^= 1
    expect decode(changed) fails :damaged
    expect decode(file[..at]) fails :damaged
  }
}

test "a changed byte with a matching checksum is refused, or gives a demo that can be used" {
  file = encode(sample())
  var refused = 0
  for at in signature.size..file.size - checksum_size {
    for flip in [u8(1), 2, 0x80] {
      var forged = copy file[..file.size - checksum_size]
      forged[at] ^= flip
      forged.put_le32(crc.crc32(0, forged))
      read = decode(forged) catch :malformed {
        refused += 1
        continue
      }

      expect pictures_of(read.film).size == 2 and read.tour.dead_ends().size <= 2
    }
  }

  expect refused > 0
}
