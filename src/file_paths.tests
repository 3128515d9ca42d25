expect name_of("en/day 1/Hello.wav") == "Hello.wav"
expect name_of(`Day2\Bye.MP3`) == "Bye.MP3"
expect name_of("go.wav") == "go.wav"

test "a name is all that follows the last slash or backslash" (folders: Text, text: Text) {
  name = text.replace("/", "").replace("\\", "")
  expect name_of(name) == name
  expect name_of("{folders}/{name}") == name
  expect name_of("{folders}\\{name}") == name
}

// Each of these leads back to the folder that it starts in.
table Detour  | path: Str {
  dot         | "./"
  slashes     | ".//"
  backslash   | `.\`
  down_and_up | "fox/../"
  two_deep    | `Fox\./old//..\../`
}

test "a file is the same whichever way leads to it" (first: List<Detour>, second: List<Detour>) {
  start = each("", "../", "../../", "/")
  before = first.map(detour => detour.path).join("")
  after = second.map(detour => detour.path).join("")
  expect file_key("{start}{before}owl/{after}a.wav") == file_key("{start}owl/a.wav")
  expect file_key("{before}{each("../", "../../", "owl/")}{after}a.wav") != file_key("a.wav")
}
