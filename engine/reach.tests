import ../notation

fn reaching(text: Str) -> List<Text> { find(notation.parse(text)).keys().sorted() }

expect reaching("a = delay screen\nscreen = 9") == ["screen"]
expect reaching("a = delay screen\nscreen = add a 1") == ["a", "screen"]

test "a module reaches the screen through any socket, even one that makes no difference" {
  reader = each("red c", "delay c", "delay 9 turn=c:0..0", "saw speed=c:1..1", "multiply 0 c")
  expect reaching("a = saw\nb = saw\nc = rgb 0 a 0\nscreen = {reader}") == ["a", "c", "screen"]
}
