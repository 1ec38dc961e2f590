# The core of a tiny editor. It knows nothing of its plugins.
var saves = 0

fn buffer.open(path) {
  print("opened", path)
}

fn buffer.save(path, contents) {
  saves = saves + 1
  print("wrote [" + contents + "] to", path)
  return true
}

fn main() {
  buffer.open("notes.txt")
  buffer.save("notes.txt", "buy milk   ")
  buffer.save("/etc/hosts", "oops")
  print("files written:", saves)
}
