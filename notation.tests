fn module_of(definition: Str) -> Module {
  parse("it = {definition}").modules.get("it") else panic("the line defines it")
}

fn complaint(text: Str) -> Text {
  _ = parse(text) catch bad { return bad.text() }
  "none"
}

expect module_of("7") == :pass(:level(7))
expect module_of("#ff8001") == :pass(:color(Color { red: 255, green: 128, blue: 1 }))
expect module_of("ramp radius") == :ramp(:radius)
expect module_of("subtract 255 x") == :combine(:subtract, :level(255), :wire("x"))
expect module_of("mix a b c") == :mix(:wire("a"), :wire("b"), :wire("c"))
expect module_of("key a b 9") == :key(:wire("a"), :wire("b"), :level(9))
expect module_of("rgb a 0 c") == :rgb(:wire("a"), :level(0), :wire("c"))
expect module_of("green a_1") == :channel(:green, :wire("a_1"))

expect module_of("saw arms=-2.5 speed=k:0..0.1 phase=p") == :oscillator(Oscillator {
  wave: :saw,
  arms: :fixed(-2.5),
  speed: :swept(:wire("k"), 0.0, 0.1),
  phase: :wire("p"),
})

expect module_of("delay a frames=3 turn=-2")
  == :delay(Delay { picture: :wire("a"), frames: :fixed(3), turn: :fixed(-2.0) })

expect module_of("delay a frames=k:30..2")
  == :delay(Delay { picture: :wire("a"), frames: :swept(:wire("k"), 30, 2) })

expect module_of("knob 9") == :knob(9)

expect parse("at 5 turn k to 9\nat 0 turn k to 1 over 30").moves
  == [Move { knob: "k", at: 5, to: 9 }, Move { knob: "k", at: 0, to: 1, over: 30 }]

expect parse("// a note\r\n\r\n  a=1 // another\r\nb = a").modules.keys() == ["a", "b"]

expect complaint("\nscreen") == "line 2: expected NAME = MODULE"
expect complaint("a = 1\na = 2") == "line 2: a is already defined"
expect complaint("a =") == "line 1: expected a module after ="
expect complaint("1a = 1") == `line 1: expected a name, but found "1a"`
expect complaint("a = 256") == `line 1: expected a level from 0 to 255, but found "256"`
expect complaint("a = #fff") == `line 1: expected a color such as #ff8000, but found "#fff"`
expect complaint("a = add 1") == "line 1: there's no module called add that takes 1 input"
expect complaint("saw = 1") == "line 1: saw is the name of a wave"
expect complaint("a = saw down=1 down=2") == "line 1: down is given twice"
expect complaint("a = saw down") == `line 1: expected OPTION=VALUE, but found "down"`
expect complaint("a = saw down=k") == `line 1: expected a number, but found "k"`
expect complaint("a = saw down=k:1") == `line 1: expected CONTROL:LOW..HIGH, but found "k:1"`

expect complaint("a = delay a zoom=k:0.5...2")
  == `line 1: expected CONTROL:LOW..HIGH, but found "k:0.5...2"`

expect complaint("at 5 turn k") == "line 1: expected at FRAME turn KNOB to LEVEL [over FRAMES]"
expect complaint("at -1 turn k to 0").starts_with("line 1: expected a number of frames")

expect complaint("a = delay a frames=0")
  == `line 1: expected a delay of 1 frame or more, but found "0"`

test "each end of a delay's sweep has to be a whole number of frames" {
  end = each("2.5", "2.0", "0", "-1", "", "k")
  expect complaint("a = delay a frames=k:{each("1..{end}", "{end}..1")}")
    == "line 1: expected a whole number of frames, from 1 up, but found \"{end}\""
}

expect complaint("a = delay a frames=k:1...4")
  == `line 1: expected CONTROL:LOW..HIGH, but found "k:1...4"`

type Quarters = Int where -12 <= it <= 12

test "a sweep is read as it was meant, or refused if its ends aren't two dots apart" (
  first: Quarters,
  second: Quarters,
) {
  (low, high, dots) = (F64(first) / 4.0, F64(second) / 4.0, each(0..6))
  definition = "saw down=k:{low}{".".repeat(dots)}{high}"
  if dots == 2 {
    expect module_of(definition)
      == :oscillator(Oscillator { wave: :saw, down: :swept(:wire("k"), low, high) })
  } else {
    expect module_of(definition) fails BadLine { .. }
  }
}

test "any text is read or refused, without a panic" (text: Text) {
  _ = complaint(text)
  _ = complaint("a = {text}")
}
