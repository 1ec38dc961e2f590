# Reviews

## 2027-01-09, at fbc4e44

**No bug found.**

### What was tried
- 40,000 random projects, against a new model in Python of README.md's rules. They had clashing
  names, `except`, requests, and nonreentrant and replacing hooks. All agreed on refusals, nesting,
  `(never runs)` and its warnings, rings, the lengths of routes, and the credits of `print` lines.
  The 24,000 that wove and soon ended printed the same, both under `--run` and once read back.
- Files cut at every byte, empty, given twice, linked and piped in; odd file names; a byte-order
  mark with CR LF; `proceed` and credits inside texts and comments; and output to a full disk.
- Nesting 498 to 501 deep, seven shapes of endless recursion, and the ends of 64-bit numbers.
- 300,000 functions in one ring of calls, 20,000 hooks with a request each, 100 plugins all ordered
  against each other on 2,000 functions, and a 20 MB text. Each wove in under 4 s. Under `--run`,
  going through a text with `slice` is quadratic: 100,000 characters take 5 s.

### For the owner to decide
Each of these follows README.md or NOTES.md, but could hurt a user. The worst is first.

1. **A nonreentrant replacing hook can still beat another without a word.** This is the gap that
   NOTES.md names. Load these in order:

       fn buffer.format(line) { return line }
       fn log.write(line) { print(buffer.format(line)) }
       fn main() { print(buffer.format("x")) }

       plugin mute
       around h on "log.write" {}

       plugin fancy
       nonreentrant around format on "buffer.format" (line) {
         log.write(line)
         return "<" + line + ">"
       }

       plugin plain
       around format on "buffer.format" (line) { return "[" + line + "]" }

   `plain.format` can never run, since the only way back to `buffer.format` is through the original
   `log.write`, which the same output marks `(never runs)`. Yet it's woven, unmarked, with no
   warning, which is what the last ticket set out to stop. Should code that's left out count as a
   way back? Without `mute`, it does run, so the exception at the top of NOTES.md is needed.

2. **Adding a plugin to a woven program runs its wildcard hooks several times a call.** README.md
   says that a woven program is a core file, and so patterns match its inner layers too. In demo/:

       weave editor.wv tidy.wv readonly.wv > woven.wv
       weave --run woven.wv audit.wv

   `audit.trace` runs three times for the one save of notes.txt: on `buffer.save`,
   `buffer.save__tidy__spaces` and `buffer.save__original`. Nothing warns of it. Should it, or
   should README.md say to weave again from the sources?

3. **A chain of requests can be reversed in silence.** Give a, b and c a before hook each, on `open`
   and `save`, `open` and `close`, and `close` and `save`. With `order a before b` and
   `order b before c`, and c loaded first, c starts before a on `save`, with no warning. An earlier
   ticket ruled that chains aren't followed. Is a warning wanted?

4. **Making a hook nonreentrant can stop a program under `--run`.** A function that recurses 1,100
   deep runs with `around h on "down" { return proceed() }`. Add `nonreentrant`, and it stops with
   `calls are nested too deeply`. Only NOTES.md gives the limit.
