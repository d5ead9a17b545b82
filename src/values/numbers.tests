import random
import /src/helpers { case, failed, only_run }
import /src/pattern { Piece, Word, are_matched, expect_alike }
import /src/results
import /src/screens { screen_of }

test "numbers" {
  expect_alike(["0", "-3", "1.5", "1,000,000", "1e-9", "2.5E10", "1234567.5", "10.0.0.1:80"])
  expect_alike(["0x1f", "1b6d3586", "abcdef12", "f81d4fae-7dec-11d0-a765-00a0c91e6bf6"])
  expect pattern.of("user7 at a.js:12:34") == pattern.of("user4242 at a.js:112:5")
}

test "a long fraction isn't taken for a hash" {
  expect pattern.of("was 0.33333334f") == pattern.of("was 0.5f")
}

test "the numbers in a message never matter" (a: Int, b: Int, c: u32, d: u32) {
  expect pattern.of("expected {a} but job{c} took {c}ms")
    == pattern.of("expected {b} but job{d} took {d}ms")
}

type Id = hash(seed: u64, size: u8) | all_digits(u32) | uuid(u64)

fn Id.text(self) -> Text {
  match self {
    :hash(seed, size) => {
      var hex = hex_from(seed, 6 + size % 58)
      hex.insert(size % 7, "7")  // A word can be all of the letters a to f.
      hex
    }
    :all_digits(number) => Int(number).zero_pad(7)
    :uuid(seed) => {
      hex = hex_from(seed, 32)
      [hex[..8], hex[8..12], hex[12..16], hex[16..20], hex[20..]].join("-")
    }
  }
}

fn hex_from(seed: u64, size: Size) -> Text {
  var rng = random.new(seed)
  List.filled_by(size, _ => rng.below(16).hex(1)).join("")
}

test "any two hashes or UUIDs are alike, whatever stands before their separator" (
  before: List<Piece>,
  one: Id,
  other: Id,
) {
  head =
    before.map(piece => piece.spelling).join("") + each("", "v1", "1e", ")") + each("/", ":", "-")
  for tail in ["", " gave 404", "/items", ".js", "-7", ":5s", "-9bd1c07"] {
    expect pattern.of("{head}{one.text()}{tail}") == pattern.of("{head}{other.text()}{tail}")
  }
}

test "a hash is like one of all digits, even between two durations" {
  expect pattern.of("5s 1-3fa85f6:5s") == pattern.of("5s 1-1234567:5s")
}

test "a hash or a UUID takes in no word after it" (id: Id, word: Word) {
  tail = " {word.text()}"
  expect pattern.of("v1{each("/", ":", "-")}{id.text()}{tail}") == ["v", tail]
  expect pattern.of("v1/3fa85f6 days") != pattern.of("v1/3fa85f6 hours")
}

test "200 failures that differ in a UUID are one group" {
  var rng = random.new(1), cases = List<results.Case>()
  for at in 0..200 {
    uuid = [8, 4, 4, 4, 12].map(size => rng.below(16.pow(size)).hex(size)).join("-")
    cases.push(case("t{at}", failed("GET /api/v1/{uuid} gave 404")))
  }

  expect screen_of(only_run(cases)).contains("\nnew 200 GET /api/v1/‹n› gave 404\n\n")
}

test "a hash after a digit and a colon or a dash isn't a change" {
  expect are_matched("no image sha256:3fa85f64", "no image sha256:9bd1c07e")
  expect are_matched("worker-1-3fa85f6 died", "worker-1-9bd1c07 died")
  expect not are_matched("GET /api/v1/users gave 404", "GET /api/v1/orders gave 404")
}
