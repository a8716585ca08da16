import system { FakeLog, FakeStdout }

const readme: [u8] = embed "../README.md"
const source: [u8] = embed "first.stet"

test "README.md has this program, as a user would import the package, and what it prints" {
  var stdout = FakeStdout.new()
  code = with Console = edit stdout, Log = FakeLog.new() { main() }
  expect code == 0
  expect stdout.out.utf8_lossy() == "listing-7/front.jpg shows a lamp.\n"
  expect readme.contains("`{stdout.out.utf8_lossy().trim()}`")

  program = source[(source.find_bytes("import") else panic("it imports the package"))..]
  expect readme.contains(program.replace("import spacelog", "import local/spacelog"))
}
