# weave

Weaves plugins' before, after and around hooks into an editor's functions. It prints one plain
program, with no hook lookup left in it, and each line says who wrote it.

    stet build -o tmp/weave
    cd demo
    ../tmp/weave editor.wv tidy.wv readonly.wv audit.wv         # prints the woven program
    ../tmp/weave --run editor.wv tidy.wv readonly.wv audit.wv   # calls its main()
    ../tmp/weave *.wv                                           # quarrel.wv makes a cycle

The first of those flags a hook that matches nothing, and prints this among the rest:

    # buffer.save, from the outside in:                           # core editor.wv:8
    #   1. before audit.trace                                     # audit audit.wv:6
    #   2. after audit.tally                                      # audit audit.wv:10
    #   3. around readonly.guard                                  # readonly readonly.wv:7
    #   4. around tidy.spaces                                     # tidy tidy.wv:11
    #   5. the original                                           # core editor.wv:8
    fn buffer.save(path, contents) {                              # audit audit.wv:6
      print("audit:", "buffer.save", path)                        # audit audit.wv:7
      return buffer.save__audit__tally(path, contents)            # audit audit.wv:8
    }                                                             # audit audit.wv:8

Warnings and errors go to standard error. The exit code is 0 on success, even with warnings, 1 for
a mistake in the files or a cycle, 2 for a bad command line or an unreadable file, 3 if the woven
program couldn't be written, and 4 if a program under `--run` went wrong.

## The language

A file that begins with `plugin NAME` is a plugin, and the other files make up the core. The woven
program is itself a core file.

    var limit = 3                  # A global starts as a literal.

    fn count.up(label) {           # Names of functions and globals may have dots.
      var n = 0
      while n < limit {
        n = n + 1
        if n % 2 == 0 { print(label, n, "even") } else { print(label, n) }
      }
      return n                     # With no return, the result is nil.
    }

- Values are 64-bit whole numbers, texts, `true`, `false` and `nil`. A text's escapes are `\n`,
  `\t`, `\"`, `\\` and code points such as `\u{1b}`.
- The operators, loosest first, are `or`; `and`; `not`; `== != < <= > >=`; `+ -`; `* / %`; and a
  leading `-`. `+` also joins two texts.
- The built-ins are `print(…)`, `text(value)`, `length(text)` and `slice(text, from, to)`.
- A statement ends with its line, except inside parentheses. Parameters can't be assigned to.
- A name means a local, or else the plugin's own definition, or else the core's, or else a built-in.
  A plugin's functions and globals are private to it, and are woven as `plugin.name`.

### Hooks

    plugin example

    before announce on "count.*" { print("calling", hooked) }
    after report on "count.up" (label) -> total { print(label, "reached", total) }
    around shout on "count.up" (label) {
      if label == "" { return 0 }  # This declines, and skips all that's nested inside.
      return proceed(label + "!")
    }

- A pattern matches the core's functions by their whole names, and `*` stands for any characters,
  dots included. `hooked` is the matched function's name.
- A hook may name the function's first parameters, and the rest are passed on untouched. A function
  with too few is skipped, with a warning.
- Only an around hook can `proceed` or `return`. It may proceed any number of times, with an
  argument for each parameter that it named, and what it returns is the call's result.
- Every call of a function goes through its hooks, even a call from one of those hooks.

### Ordering requests

Any file can make requests. A and B are each a plugin or a `plugin.hook`, and a request holds on
every function that both of them hook. One that orders nothing gets a warning.

| Request | Meaning |
|-|-|
| `order A before B`, `order B after A` | A starts before B. Before and around hooks are compared with each other, and after hooks with each other. |
| `order A outside B`, `order B inside A` | B is nested inside A, so B is skipped if A declines, and A isn't if B does. |

Requests that contradict each other are an error, which shows the cycle. So is asking for A to start
first on a function where A has only after hooks and B has none.

Where no request says otherwise, hooks nest as they're loaded, the first outermost, so of two after
hooks the later one runs first. A hook that has to enclose an earlier one, directly or through
others, is moved to just outside it.

## What's proved, and what's tested

Proved, of the step that nests one function's hooks, whenever it returns:
- Its nesting has each hook exactly once, and honors every request as the table above defines it.
- A cycle that it reports is real. Either each step is forced by a request, and no nesting can keep
  them all, or the request only asks for after hooks to start ahead of before or around hooks.

It's also proved that the supply of new names never gives out one that it has been told is taken,
or one that it gave out before.

The rest is only tested: reading the files, matching patterns, which hooks a request names and which
way round, which names count as taken, the woven code itself (so that no name is captured, and that
declining skips the right things), the credits, the messages and `--run`. The main test weaves
random plugins whose names clash on purpose, reads the printed program back and runs it. It compares
that with a model that tries every nesting and looks hooks up as it goes. test/large.sh weaves
20,000 functions with six hooks each.
