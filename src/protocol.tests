expect parse("  CAST  High-Do ") == :action(:cast(:high_do))
expect parse("show 12") == :query(:show(12))
expect parse("dance") fails :unknown
expect parse(each("cast", "cast doh", "cast do re")) fails :misused(:cast)
expect parse(each("show -1", "show x", "show 99999999999999999999")) fails :misused(:show)

expect parse("cut hip 3 Lip 1")
  == :action(:cut(none, [Cut { band: :hip, shavings: 3 }, Cut { band: :lip, shavings: 1 }]))

expect parse(
  each("cut", "cut hip", "cut hip 0", "cut hip -1", "cut hip 1000", "cut hip 1 lip", "cut toe 1")
) fails :misused(:cut)

expect parse("TRIM Hip 19.5  lip 6.0")
  == :action(:trim(none, Map.of_pairs([(Band.hip, 195), (Band.lip, 60)])))

expect parse("trim lip 06.0") == parse("trim lip 6.0")

test "every thickness up to 99.9 is read as `show` prints it" {
  for tenths in 0..=999 { expect parse_thickness(scale.decimal(tenths)) == tenths }
}

test "a thickness is one or two digits, a point and one digit" {
  word = each(".", ".5", "100.0", "014.5", "+4.5", "4.-", "1.4.5", "1_.5", "1e.1", "14.5mm", "٤.5")
  expect parse("trim crown {word}") fails :misused(:trim)
}

expect parse(
  each("trim hip 19.5 lip", "trim 19.5 hip", "trim hip 19.5 lip 6.0 HIP 19.5")
) fails :misused(:trim)

test "cut and trim read a bell's number as mount does" {
  word = each("0", "7", "007", "9223372036854775807", "9223372036854775808", "-1", "+1", "1.0", "x")
  mounting: Command? = parse("mount {word}") catch _ { none }
  if mounting is some(:action(:mount(id))) {
    expect parse("cut {word} hip 3") == :action(:cut(id, [Cut { band: :hip, shavings: 3 }]))
    expect parse("trim {word} hip 19.5") == :action(:trim(id, Map.of_pairs([(Band.hip, 195)])))
  } else {
    expect parse("cut {word} hip 3") fails :misused(:cut)
    expect parse("trim {word} hip 19.5") fails :misused(:trim)
  }
}

expect parse("listen hum 100 1000") == :query(:listen(:hum, [100, 1000]))

expect parse(
  each("listen hum", "listen hum 121", "listen hum 95", "listen 120 120")
) fails :misused(:listen)

expect parse("Bench SHUT") == :action(:bench(:shut))
expect parse(each("bench", "bench closed", "bench shut ann")) fails :misused(:bench)

expect parse("gallery 7") == :query(:gallery(7))
expect parse("tower 7") fails :misused(:tower)

expect parse([0xff]) fails :unprintable

test "any line is a command or gets an explanation" (verb: Verb, rest: List<u8>) {
  _ = parse(concat([verb.name, " ", rest])) catch e { expect e.explain() != "" }
}
