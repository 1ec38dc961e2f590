fn save(path) {
  print("saved", path)
}

fn main() {
  save("notes.txt")
  save("/etc/hosts")
}
