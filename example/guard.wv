plugin guard

around check on "save" (path) {
  if path == "/etc/hosts" {
    return print("refused", path)
  }
  return proceed(path)
}
