import json

// Unicode's White_Space characters and its controls, written out.
fn is_space_or_control(code: Int) -> Bool {
  code is 0..=0x20 | 0x7f..=0xa0 | 0x1680 | 0x2000..=0x200a | 0x2028 | 0x2029 | 0x202f | 0x205f
    | 0x3000
}

test "an address may hold any character but white space and controls, and needs a host" {
  for code in 0..=0x10ffff {
    char = Char.of(u32(code)) else continue
    is_allowed = not is_space_or_control(code)
    expect is_readable_url("https://a.example/{char}.mp3") == is_allowed
    expect is_readable_url("https://a.example/1.mp3{char}") == is_allowed
    expect is_readable_url("http://{char}") == (is_allowed and char is not '/' | '?' | '#')
  }
}

test "only what follows the first two slashes is the host" {
  (scheme, host) = (each("http", "https"), each("", "a", "a.example:8443", "me@[::1]", ":", "é"))
  rest = each("", "/", "//", "/a.mp3", "//a.example/", "?", "?to=http://b", "#", "#//b", "/a//?b")
  expect is_readable_url("{scheme}://{host}{rest}") == (host != "")
}

fn is_sent_with_a_plain_year(time: Moment) -> Bool {
  year = json.encode(time)[1..].cut('-').0
  year.size == 4 and year.to_u64() is some(number) and number > 0
}

test "a time is readable just if it's sent with a year from 0001 to 9999" (time: Moment) {
  expect is_readable_time(time) == is_sent_with_a_plain_year(time)
}

test "the readable times begin and end at just the right midnights" {
  for day in -720_000..2_934_000 {
    midnight = Moment.from_seconds(day * 86_400)
    for time in [midnight - 1us, midnight] {
      expect is_readable_time(time) == is_sent_with_a_plain_year(time)
    }
  }
}
