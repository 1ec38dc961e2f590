plugin readonly

# Nothing should be tidied for a save that's refused, but the audit should see it.
order readonly before tidy
order readonly inside audit

around guard on "buffer.save" (path) {
  if length(path) >= 5 and slice(path, 0, 5) == "/etc/" {
    print("readonly: refused", path)
    return false
  }
  return proceed(path)
}
