# Reviews

## 2027-01-09, at fbc4e44

**No bug found.**

### What was tried
- 40,000 random projects, against a new model in Python of README.md's rules. They had clashing
  names, `except`, requests, and nonreentrant and replacing hooks. All agreed on refusals, nesting,
  `(never runs)` and its warnings, rings, the lengths of routes, and the credits of `print` lines.
  The 24,000 that wove and soon ended printed the same, both under `--run` and once read back.
- Files cut at every byte, empty, given twice, linked and piped in; odd file names; a byte-order
  mark with CR LF; `proceed` and credits inside texts and comments; and output to a full disk.
- Nesting 498 to 501 deep, seven shapes of endless recursion, and the ends of 64-bit numbers.
- 300,000 functions in one ring of calls, 20,000 hooks with a request each, 100 plugins all ordered
  against each other on 2,000 functions, and a 20 MB text. Each wove in under 4 s. Under `--run`,
  going through a text with `slice` is quadratic: 100,000 characters take 5 s.

### For the owner to decide
Each of these follows README.md or NOTES.md, but could hurt a user. The worst is first.

1. **A nonreentrant replacing hook can still beat another without a word.** This is the gap that
   NOTES.md names. Load these in order:

       fn buffer.format(line) { return line }
       fn log.write(line) { print(buffer.format(line)) }
       fn main() { print(buffer.format("x")) }

       plugin mute
       around h on "log.write" {}

       plugin fancy
       nonreentrant around format on "buffer.format" (line) {
         log.write(line)
         return "<" + line + ">"
       }

       plugin plain
       around format on "buffer.format" (line) { return "[" + line + "]" }

   `plain.format` can never run, since the only way back to `buffer.format` is through the original
   `log.write`, which the same output marks `(never runs)`. Yet it's woven, unmarked, with no
   warning, which is what the last ticket set out to stop. Should code that's left out count as a
   way back? Without `mute`, it does run, so the exception at the top of NOTES.md is needed.

2. **Adding a plugin to a woven program runs its wildcard hooks several times a call.** README.md
   says that a woven program is a core file, and so patterns match its inner layers too. In demo/:

       weave editor.wv tidy.wv readonly.wv > woven.wv
       weave --run woven.wv audit.wv

   `audit.trace` runs three times for the one save of notes.txt: on `buffer.save`,
   `buffer.save__tidy__spaces` and `buffer.save__original`. Nothing warns of it. Should it, or
   should README.md say to weave again from the sources?

3. **A chain of requests can be reversed in silence.** Give a, b and c a before hook each, on `open`
   and `save`, `open` and `close`, and `close` and `save`. With `order a before b` and
   `order b before c`, and c loaded first, c starts before a on `save`, with no warning. An earlier
   ticket ruled that chains aren't followed. Is a warning wanted?

4. **Making a hook nonreentrant can stop a program under `--run`.** A function that recurses 1,100
   deep runs with `around h on "down" { return proceed() }`. Add `nonreentrant`, and it stops with
   `calls are nested too deeply`. Only NOTES.md gives the limit.

## 2027-01-09, second review, at 7bbe023

**One bug found,** in a message of `--run`. No fault was found in a woven program.

### The bug
**When `--run` stops an endless recursion, it can blame the wrong file.** In demo/, add keep.wv:

    plugin keep
    before h on "buffer.save" (path, contents) {
      if path != "" { buffer.save(path + "~", contents) }
    }

Then run `weave --run editor.wv readonly.wv keep.wv`.

- **The right answer** is a place in the code that was running, such as `keep.wv:3`. The tool is for
  telling whose code runs. Weave the same files and run the result, and it stops at the line that's
  credited to `keep keep.wv:3`.
- **The program** says `readonly.wv:3: stopped: calls are nested too deeply`. That line is a
  comment, in a plugin that isn't at fault. The exit code, 4, and the earlier warning that `keep.h`
  can set itself off are both right.

The line needn't even exist. These two files give `keep.wv:6: stopped: …`, though keep.wv has two
lines, and the call that was under way is at `editor.wv:6`:

    fn save(path) {
      print("saving", path)
    }
    fn backup(path) {
      if path != "" {
        save(path + "~")
      }
    }
    fn main() { save("a") }

    plugin keep
    before h on "save" (p) { backup(p) }

Only some recursions show it, and no other kind of stop did.

### What was tried
- 60,000 copies of the demo and a fifth file, with tokens and lines changed at random. None
  panicked, and each refusal gave a file and a line. The 11,600 that wove read back as the same
  code, and those that ended ran the same. Nine stopped at a place that differed from the credit,
  all by the bug above.
- 60,000 random projects, with a core in several files and names such as `on`, `order` and `except`,
  against a new model of the messages that the last review didn't compare. The words, lines, counts
  and order all agreed for idle patterns and exceptions, skipped functions, `has no effect` and
  `despite`. So did each step of a refused cycle.
- 20,000 random expressions, woven, read back and run, against Python: precedence, the order of
  evaluation, short circuits, negative division, overflow, and slices of text that isn't ASCII.
- Odd command lines, malformed escapes, line breaks in file names, files that aren't UTF-8, closed
  outputs, a small stack, and signals.
- 22 large shapes, such as 2,000 wildcard hooks on 50,000 functions, 5,000 plugins, 100,000 locals
  and 20,000 parameters. Each weave took under 6 s. Under `--run`, building a text with `+` is slow:
  200,000 additions of ten characters take 9 s.

### For the owner to decide
The four questions above are still open, and here is one more.

5. **Interrupting `--run` loses what the program printed, unless it goes to a terminal.** Run this
   with its output in a file or a pipe, and press Ctrl-C. The output is empty, even after 3 s:

       fn main() {
         print("started")
         while true {}
       }

   Many tools buffer like this, but someone who logs a run to find a hook that hangs loses the last
   lines, which are the ones that they need. Should it write them out first?
