import half { F16 }
import ./samples { call, calls, spot_of }
import ./window { Window }

fn fix(spots: [Spot]) -> List<Spot> {
  settings = Settings { window: Window { hertz: 100, seconds: 60 }, ratio: 2, known: calls([]) }
  corrected(spots, rule_on_busts(spots, settings))
}

fn spots_of(texts: Str) -> List<Spot> { texts.words().map(text => spot_of(text, 7000, 600)) }

test "every copy of a fixed spot is changed, where it stands" {
  expect fix(spots_of("K1AB K1A K1AB K1AB K1A K1AB W9X"))
    == spots_of("K1AB K1AB K1AB K1AB K1AB K1AB W9X")
}

test "the same call is left alone where it isn't a bust" {
  elsewhere = [spot_of("K1A", 7101, 600), spot_of("K1A", 7000, 661)]
  spots = spots_of("K1AB K1AB K1AB K1AB")
  expect fix(spots + spots_of("K1A") + elsewhere) == spots + spots_of("K1AB") + elsewhere
}

test "a tie is left alone" {
  spots = spots_of("K1A K1AB K1AB K1AC K1AC")
  expect fix(spots) == spots
}

test "a chain is left alone, though the call that it suggests is fixed" {
  expect fix(spots_of("K1A K1AB K1AB K1ABC K1ABC K1ABC K1ABC"))
    == spots_of("K1A K1ABC K1ABC K1ABC K1ABC K1ABC K1ABC")
}

test "one correction doesn't settle another spot's tie" {
  expect fix(spots_of("W1AB K1A K1AB K1AB K1AC K1AC")) == spots_of("K1AB K1A K1AB K1AB K1AC K1AC")
}

test "a fixed spot keeps its numbers' bits, even a NaN's or a negative zero's" {
  bits = each(u16(0x7e01), u16(0xfc01), u16(0x7c00), u16(0x8000))
  odd = Spot {
    ..spot_of("K1A", 7001, 601),
    signal: F16.from_bits(bits),
    offset: F16.from_bits(bits),
  }

  record = fix(spots_of("K1AB K1AB") + [odd])[2].record()
  expect record[..16] == call("K1AB").padded[..] and record[16..] == odd.record()[16..]
}
