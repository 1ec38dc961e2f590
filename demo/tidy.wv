plugin tidy

fn trim(line) {
  var end = length(line)
  while end > 0 and slice(line, end - 1, end) == " " {
    end = end - 1
  }
  return slice(line, 0, end)
}

around spaces on "buffer.save" (path, contents) {
  print("tidy: trimming", path)
  return proceed(path, trim(contents))
}

# The editor has no such function, so this hook is flagged.
before tabs on "buffer.reformat*" {
  print("tidy: expanding tabs")
}
