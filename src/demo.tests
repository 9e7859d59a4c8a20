import ./outlines { outline }
import ./sketches { sketch }

fn sample() -> Demo {
  pictures = [sketch(["ab".repeat(50)]), sketch(["ab".repeat(49) + "cd"])]
  Demo {
    tour: outline(["a required >b @", "b #x ending <a"]),
    film: Film.of(pictures[0].dimensions, pictures),
  }
}

expect decode(encode(sample())) == sample()
expect decode("P6\n1 1\n255\nabc") fails :not_a_demo
expect decode(signature) fails :damaged

test "a changed byte or a missing end is noticed" {
  file = encode(sample())
  for at in signature.size..file.size {
    var changed = copy file
    changed[at] ^= 1
    expect decode(changed) fails :damaged
    expect decode(file[..at]) fails :damaged
  }
}

test "a changed byte with a matching checksum is refused, or gives a demo that can be used" {
  file = encode(sample())
  var refused = 0
  for at in signature.size..file.size - checksum_size {
    for flip in [u8(1), 2, 0x80] {
      var forged = copy file[..file.size - checksum_size]
      forged[at] ^= flip
      forged.put_le32(crc.crc32(0, forged))
      read = decode(forged) catch :malformed {
        refused += 1
        continue
      }

      expect read.film.draw().size == 2 and read.tour.dead_ends().size <= 2
    }
  }

  expect refused > 0
}
