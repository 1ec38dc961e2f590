plugin audit

# This is the plugin's own, and has nothing to do with the editor's.
var saves = 0

before trace on "buffer.*" (path) {
  print("audit:", hooked, path)
}

after tally on "buffer.save" -> saved {
  saves = saves + 1
  print("audit: save", saves, "gave", saved)
}
