// Loads bytes that are cut short, damaged on the way, or nonsense with a correct checksum.

import bladesketch { Sketch, Unloadable, max_saved_size }
import ./format { Form }
import ./helpers { one_to, saved, sketch_of }

fn refusal_of(bytes: [u8]) -> Unloadable? {
  _ = Sketch.load(bytes) catch reason { return reason }
  none
}

fn hundred() -> List<u8> { saved(sketch_of(one_to(100), 1)) }

fn changed(bytes: [u8], at: Size, byte: u8) -> List<u8> {
  var result = copy bytes
  result[at] = byte
  result
}

test "a refusal to load says why" {
  expect "{Unloadable.not_a_sketch}" == "the bytes aren't a saved sketch, which begins with BVQS"
  expect "{Unloadable.unknown_version}"
    == "the saved sketch has an unknown version, and only version 1 can be loaded"
  expect "{Unloadable.cut_short}" == "the saved sketch is cut short"
  expect "{Unloadable.damaged}" == "the saved sketch is damaged"
}

test "any proper beginning of a saved sketch is cut short" {
  bytes = saved(sketch_of(one_to(each(0, 100, 1024, 5000)), 1))
  for size in 0..bytes.size { expect refusal_of(bytes[..size]) == :cut_short }
}

test "other first bytes aren't a saved sketch, however few there are" {
  at = each(0..4)
  bytes = changed(changed(hundred(), at, 'A'), 4, each(1, 2))
  expect refusal_of(bytes) == :not_a_sketch and refusal_of(bytes[..at + 1]) == :not_a_sketch
}

test "another fifth byte is an unknown version, even if nothing follows it" {
  bytes = changed(hundred(), 4, each(0, 2, 255))
  expect refusal_of(bytes) == :unknown_version and refusal_of(bytes[..5]) == :unknown_version
}

test "every change to one byte is refused, and never as cut short, whether or not more follows" {
  set_time_limit(120s)
  original = hundred()
  var bytes = original + List.filled(max_saved_size - original.size, u8(0))
  var counts = Map<Unloadable, Int>()
  for at, byte in original {
    reason: Unloadable = match at {
      0..=3 => :not_a_sketch
      4 => :unknown_version
      else => :damaged
    }

    for change in 1..=255 {
      bytes[at] = byte ^ u8(change)
      expect refusal_of(bytes) == reason and refusal_of(bytes[..original.size]) == reason
      counts.increment(reason)
    }

    bytes[at] = byte
  }

  expect counts.get(:not_a_sketch) == 1020 and counts.get(:unknown_version) == 255
  expect counts.get(:damaged) == 147_390
}

test "a changed size or count is damaged as soon as the header has come" {
  bytes = changed(hundred(), each(53, 5), 101)
  expect bytes.size == 583 and refusal_of(bytes) == :damaged
  expect refusal_of(bytes[..179]) == :damaged and refusal_of(bytes[..178]) == :cut_short
}

test "a changed reading is only damaged once all the bytes have come" {
  bytes = changed(hundred(), 200, hundred()[200] ^ 1)
  expect refusal_of(bytes) == :damaged and refusal_of(bytes[..582]) == :cut_short
}

// Returns an empty sketch's header, with another count and another size for the highest level.
fn header_with(count: u64, highest_size: u16) -> List<u8> {
  var header = copy saved(Sketch.new(1))[..179]
  header.store_le64(5, count)
  header.store_le16(53 + 2 * 62, highest_size)
  header
}

test "a header alone is damaged if its count is too large, or only adds up by wrapping" {
  expect refusal_of(header_with(0, 0)) == :cut_short
  expect refusal_of(header_with(0, 4)) == :damaged
  expect refusal_of(header_with(1 << 63, 2)) == :damaged
  expect refusal_of(header_with(1 << 62, 1)) == :cut_short
}

fn hundred_form() -> Form {
  Form { count: 100, smallest: 1.0, largest: 100.0, levels: [one_to(100)] }
}

fn with_fifty_as(reading: F32) -> Form {
  var form = hundred_form()
  form.levels[0][49] = reading
  form
}

// Returns levels that are empty below these readings.
fn on_level(level: Size, take readings: List<F32>) -> List<List<F32>> {
  List.filled(level, List<F32>()) + [readings]
}

// A count of 2,048 lets the extremes be readings that were dropped.
fn compacted_form() -> Form {
  Form { count: 2048, smallest: 1.0, largest: 9.0, levels: on_level(10, [3.0, 7.0]) }
}

fn empty_form() -> Form {
  Form { count: 0, smallest: F32.infinity(), largest: -F32.infinity(), levels: [] }
}

fn is_damaged(form: Form) -> Bool { refusal_of(form.bytes()) == :damaged }

test "well-formed readings load, whether or not they were measured" {
  (sketch, _) = Sketch.load(with_fifty_as(50.5).bytes())
  expect sketch.quantile(0.5) == 50.5
  expect refusal_of(each(hundred_form(), compacted_form(), empty_form()).bytes()) is none
}

test "weights that don't add up to the count are damaged" {
  expect is_damaged(Form { ..hundred_form(), count: each(0, 99, 101, 2000) })
  expect is_damaged(Form { ..compacted_form(), count: each(2, 2047, 2049) })
  expect is_damaged(Form { ..empty_form(), count: each(1, 2000) })
}

test "a count past 2^63 - 1 is damaged, and so are weights that only add up if they wrap" {
  expect is_damaged(Form { ..compacted_form(), count: 1 << 63, levels: on_level(62, [3.0, 7.0]) })

  var form = compacted_form()
  form.levels.grow_to(63, [])
  form.levels[62] = List.filled(each(4, 1020), F32(5))
  expect is_damaged(form)
}

test "more than 1,024 stored readings are damaged, even before they've all come" {
  (lower, upper) = each((1025, 0), (1024, 1), (513, 512), (65_535, 1))
  levels: List<List<F32>> = [List.filled(lower, F32(5)), List.filled(upper, F32(5))]
  form = Form { count: u64(lower + 2 * upper), smallest: 5.0, largest: 5.0, levels }
  expect is_damaged(form) and refusal_of(form.bytes()[..179]) == :damaged
}

test "a NaN is damaged, wherever it is and whatever its bits" {
  nan = F32.from_bits(
    each(0x7fc0_0000, 0xffc0_0000, 0x7f80_0001, 0xff80_0001, 0x7fff_ffff, 0xffff_ffff)
  )
  expect is_damaged(with_fifty_as(nan))

  widest = Form { ..compacted_form(), smallest: -F32.infinity(), largest: F32.infinity() }
  expect is_damaged(Form { ..widest, levels: on_level(10, [3.0, nan]) })
  for form in [hundred_form(), widest, empty_form()] {
    expect is_damaged(Form { ..form, smallest: nan }) and is_damaged(Form { ..form, largest: nan })
  }
}

test "a stored reading outside the extremes is damaged" {
  expect is_damaged(Form { ..hundred_form(), largest: 99.0 })
  expect is_damaged(Form { ..hundred_form(), smallest: 2.0 })
  expect is_damaged(Form { ..compacted_form(), largest: 6.0 })
  expect is_damaged(Form { ..compacted_form(), smallest: 4.0 })

  zeros = Form { count: 2048, smallest: -0.0, largest: 0.0, levels: on_level(10, [0.0, -0.0]) }
  expect refusal_of(zeros.bytes()) is none
  expect is_damaged(Form { ..zeros, smallest: 0.0 }) and is_damaged(Form { ..zeros, largest: -0.0 })
}

test "extremes on an empty sketch are damaged, and so are none on another" {
  extreme = each(F32(0), 1.0, F32.infinity(), -F32.infinity())
  expect is_damaged(Form { ..empty_form(), smallest: extreme, largest: extreme })

  form = each(hundred_form(), compacted_form())
  expect is_damaged(Form { ..form, smallest: F32.infinity(), largest: -F32.infinity() })
}

test "up to a count of 1,024, a reading or an extreme that isn't stored is damaged" {
  expect is_damaged(Form { ..hundred_form(), largest: 101.0 })
  expect is_damaged(Form { ..hundred_form(), smallest: 0.0 })
  expect is_damaged(Form { count: 1, smallest: -0.0, largest: 0.0, levels: [[0.0]] })
  expect is_damaged(Form { count: 1024, smallest: 1.0, largest: 1025.0, levels: [one_to(1024)] })

  halved = Form { count: 1024, smallest: 1.0, largest: 512.0, levels: on_level(1, one_to(512)) }
  expect is_damaged(halved)
  expect refusal_of(Form { ..halved, count: 1025, levels: [[5.0], one_to(512)] }.bytes()) is none
}

test "coins that are all zero are damaged" {
  expect is_damaged(Form { ..hundred_form(), coins: (0, 0, 0, 0) })
}

test "a wrong count is damaged before all the bytes have come" {
  bytes = Form { ..hundred_form(), count: 101 }.bytes()
  expect refusal_of(bytes[..bytes.size - 1]) == :damaged
}

test "other nonsense that hasn't all come is cut short, even if its header shows it" {
  form = each(
    Form { ..hundred_form(), smallest: F32.nan() },
    Form { ..hundred_form(), smallest: 200.0 },
    Form { ..hundred_form(), coins: (0, 0, 0, 0) },
    Form { ..hundred_form(), count: 200, levels: on_level(1, one_to(100)) },
  )
  bytes = form.bytes()
  expect is_damaged(form) and refusal_of(bytes[..each(179, bytes.size - 1)]) == :cut_short
}
