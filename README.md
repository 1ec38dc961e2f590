# weave

An editor's plugins often attach extra behavior to its functions, and then nobody can tell what
finally runs. `weave` is a command that shows you. It reads the editor's core program and its
plugins, which are all written in one small language. A plugin has *hooks*, which are pieces of code
to run before, after or around the functions that they name. The command weaves those into the core,
and prints one plain program in which each line says who wrote it.

## A first example

The folder example/ has a tiny editor, in editor.wv:

    fn save(path) {
      print("saved", path)
    }

    fn main() {
      save("notes.txt")
      save("/etc/hosts")
    }

It also has a plugin, in guard.wv, whose one hook goes around `save`. The hook calls `proceed` to go
on with the real function, and refuses one file by returning without that:

    plugin guard

    around check on "save" (path) {
      if path == "/etc/hosts" {
        return print("refused", path)
      }
      return proceed(path)
    }

From the top of this project, build the command, and then give it both files:

    stet build -o tmp/weave
    cd example
    ../tmp/weave editor.wv guard.wv

It prints the woven program. `save` is now the hook's code, and its `proceed` has become a plain
call of the original. The comment at the end of each line gives its author, file and line:

    # save, from the outside in:                                  # core editor.wv:1
    #   1. around guard.check                                     # guard guard.wv:3
    #   2. the original                                           # core editor.wv:1
    fn save(path) {                                               # guard guard.wv:3
      if path == "/etc/hosts" {                                   # guard guard.wv:4
        return print("refused", path)                             # guard guard.wv:5
      }                                                           # guard guard.wv:6
      return save__original(path)                                 # guard guard.wv:7
    }                                                             # guard guard.wv:8

    fn save__original(path) {                                     # core editor.wv:1
      print("saved", path)                                        # core editor.wv:2
    }                                                             # core editor.wv:3

    fn main() {                                                   # core editor.wv:5
      save("notes.txt")                                           # core editor.wv:6
      save("/etc/hosts")                                          # core editor.wv:7
    }                                                             # core editor.wv:8

To try the woven program, add `--run`, which calls its `main()`:

    ../tmp/weave --run editor.wv guard.wv

That prints:

    saved notes.txt
    refused /etc/hosts

The folder demo/ has a larger example, with three plugins that ask to run in a certain order. From
there, the first of these commands weaves them, and warns of a hook that matches nothing. The second
adds a request that contradicts the others, and shows the cycle.

    ../tmp/weave editor.wv tidy.wv readonly.wv audit.wv
    ../tmp/weave editor.wv tidy.wv readonly.wv audit.wv quarrel.wv

The rest of this page describes the language, the command, what's proved and what's only tested,
and where things are in the code.

## The language

A file that begins with `plugin NAME` is a plugin, and the other files make up the core. The woven
program is itself a core file.

    var limit = 3                  # A global starts as a literal.

    fn count.up(label) {           # Names of functions and globals may have dots.
      var n = 0
      while n < limit {
        n = n + 1
        if n % 2 == 0 { print(label, n, "even") } else { print(label, n) }
      }
      return n                     # With no return, the result is nil.
    }

- Values are 64-bit whole numbers, texts, `true`, `false` and `nil`. A text's escapes are `\n`,
  `\t`, `\"`, `\\` and code points such as `\u{1b}`.
- The operators, loosest first, are `or`; `and`; `not`; `== != < <= > >=`; `+ -`; `* / %`; and a
  leading `-`. `+` also joins two texts.
- The built-ins are `print(…)`, `text(value)`, `length(text)` and `slice(text, from, to)`.
- A statement ends with its line, except inside parentheses. Parameters can't be assigned to.
- Blocks nest at most 500 deep in a file, and so do expressions.
- A name means a local, or else the plugin's own definition, or else the core's, or else a built-in.
  A plugin's functions and globals are private to it, and are woven as `plugin.name`.

### Hooks

    plugin example

    before announce on "count.*" { print("calling", hooked) }
    after report on "count.up" (label) -> total { print(label, "reached", total) }
    around shout on "count.up" (label) {
      if label == "" { return 0 }  # This declines, and skips all that's nested inside.
      return proceed(label + "!")
    }

- A pattern matches the core's functions by their whole names, and `*` stands for any characters,
  dots included. `hooked` is the matched function's name.
- A hook may name the function's first parameters, and the rest are passed on untouched. A function
  with too few is skipped, with a warning.
- Only an around hook can `proceed` or `return`. It may proceed any number of times, with an
  argument for each parameter that it named, and what it returns is the call's result.
- Every call of a function goes through its hooks, even a call from one of those hooks, unless that
  one is nonreentrant.

### A hook that sets itself off

`before all on "*" { log.write(hooked) }` would recurse without end, since `log.write` is hooked
too. A hook gets one warning if a route leads from its body back to itself, and is still woven:

    trace.wv:3: warning: the hook trace.all can set itself off: trace.all -> trace.emit -> log.write -> trace.all

A body leads to each function that it calls, whatever the conditions and whoever might decline.
`proceed` is no step. A function of the core also leads to each hook that's on it, apart from the
nonreentrant ones. The route that's shown has the fewest steps. There are two remedies.

**Leave functions out.** A hook can have several patterns, and several more after `except`.

    before all on "buffer.*", "log.*" except "log.write", "*.peek" (path) { log.write(path) }

It matches a function that fits any pattern before `except` and none after it, and goes on it once.
A function that's left out doesn't have the hook for any purpose, including requests and warnings.
If no function is left, one warning says that the hook `matches nothing`, and why. Otherwise there's
one for each pattern that fits no function, and each exception that leaves nothing out because no
function fits both it and a pattern. These go by names alone, and ignore parameters.

**Make it `nonreentrant`.** Any kind of hook can be.

    nonreentrant before copy on "buffer.save" (path, contents) {
      buffer.save(path + "~", contents)
    }

Such a hook is *busy* while its own body runs, including all that the body calls and the arguments
of its `proceed`. It isn't busy while the call goes on inward, so a recursive function still gets
the hook at every level. While it's busy, calls of every function that it's on pass through it
untouched. That isn't declining: the other hooks run as usual.

The woven program keeps track of this in a plain global, such as `backup.copy__busy`. A nonreentrant
around hook becomes three functions: one that tests and sets the global, its `__body`, and a
`__proceed` that clears the global for the call inward. One that shuts off what's inside it, as
below, has no test and no `__proceed`.

### Replacing a function

An around hook with no `proceed` in its body replaces the function. A `proceed` counts wherever it
stands, even under `if false`. The hooks nested inside a replacing hook, and the original, are *shut
off* on that function. The woven program leaves their code out, but the comment still lists them:

    #   1. around fancy.format
    #   2. around plain.format (never runs)
    #   3. the original (never runs)

A hook keeps its code on its other functions, and globals and plugins' own functions all stay. Code
that's shut off is still checked for mistakes, and still counts for requests and all other warnings,
including that a hook can set itself off.

Replacing the original is fair use, but a hook that's shut off anywhere gets one warning:

    plain.wv:2: warning: fancy.format doesn't proceed, so the hook plain.format never runs on buffer.format (and 2 more)

That names the first such function to be loaded and the outermost hook that shuts it off there, and
counts the other functions. These warnings come last, in the order that the hooks were loaded, and
only if the weave succeeds. To keep a hook running, ask for it to be `outside` the replacing one.

Calls pass through a nonreentrant hook while it's busy, so what's inside can run with no `proceed`:

    nonreentrant around quote on "buffer.format" (line) { return buffer.format("> " + line) }

So a nonreentrant hook shuts off nothing on a function that its body leads to through code that's
kept. The steps are those of a route, with two differences. A function leads to its nonreentrant
hooks too. And a hook or an original that's shut off on a function is no step onward from that
function, whether an ordinary hook shuts it off or a nonreentrant one.

### Adding a plugin to a woven program

A woven program is a core like any other, so `buffer.*` fits its inner layers too, and the hook then
runs several times a call. A function *looks like a layer* of another if its name begins with the
other's whole name and then `__`. A hook that's on both gets one warning, and is still woven:

    audit.wv:2: warning: the hook audit.trace is on both buffer.save and buffer.save__loud__say, which looks like a woven layer of it (and 1 more)

That names the first such layer to be loaded, and the shortest-named function that the hook is on
and that this looks like a layer of, and counts the hook's other such layers. It goes by names
alone, so a function that someone named that way by hand gets it too. A hook isn't on a function
that it leaves out or skips, but is on one where it's shut off.

A second weave also credits all of the first to the core. The remedy for both is to weave again from
the sources, with the new plugin among them.

### Ordering requests

Any file can make requests. A and B are each a plugin or a `plugin.hook`, and a request holds on
every function that both of them hook. One that orders nothing gets a warning, even if it's true
anyway, as it is that an after hook starts after an around hook.

| Request | Meaning |
|-|-|
| `order A before B`, `order B after A` | A starts before B. Before and around hooks are compared with each other, and after hooks with each other. |
| `order A outside B`, `order B inside A` | B is nested inside A, so B is skipped if A declines, and A isn't if B does. |

Requests that no nesting of some function's hooks could keep are an error, which shows the cycle. So
is asking a named after hook to start before a named before or around hook on the same function.

If either side is a plugin, it's never refused for that. It gets one warning if, on some function,
the side that should start first has only after hooks, and the other has a before or around hook:

    orders.wv:1: warning: despite `order git before lint`, lint.check starts before the after hook git.stage on save

Chains aren't followed. A before B and B before C say nothing of a function that B doesn't hook, so
C may start before A there, with no warning. The remedy is `order A before C`.

Requests can also go round in a ring, as A before B, B before C and C before A do, and still each be
kept, because they're about different functions or kinds of hook. That cycle is shown in a warning.
There's a ring when no single line-up of all the hooks, with an extra, unnamed one for each plugin,
could put each request's first side ahead of its second. So `b` joins up with `b.one`, but `b.one`
doesn't with `b.two`, and `order b.one before b` alone is no ring. `before` and `after` requests
make rings apart from `outside` and `inside` ones, and one ring at most is shown.

Where no request says otherwise, hooks nest as they're loaded, the first outermost, so of two after
hooks the later one runs first. A hook that has to enclose an earlier one, directly or through
others, is moved to just outside it.

## The command

`weave FILE...` loads the files in the order that they're given, and prints the woven program to
standard output. Warnings and errors go to standard error.

| Exit code | Meaning |
|-|-|
| 0 | It succeeded, even if there were warnings. |
| 1 | The files have a mistake, or their requests make a cycle. |
| 2 | The command line is wrong, or a file can't be read. |
| 3 | The woven program couldn't be written. |
| 4 | A program under `--run` went wrong. |
| 101 | What a program under `--run` printed was lost. |
| 141 | The reader of the output went away. |

### Running a program

`--run` writes out each printed line before it goes on, even to a file or a pipe. So if a program
hangs and you interrupt it, the output has all that it printed.

If a program goes wrong under `--run`, the message gives the statement that was running, by the file
and line that the woven program credits it to:

    keep.wv:3: stopped: calls are nested too deeply

That's what a run says when it would have more than 4,096 blocks, or 4,096 expressions, under way at
once. A call takes at least one of each, and so does each hook that it goes through. A nonreentrant
around hook reaches the limits sooner, since it takes two more of each than an ordinary one, or one
more where it shuts off the rest. So a function that can recurse about 4,000 deep manages about
2,000 with an around hook, and about 1,000 if that's nonreentrant.

## What's proved, and what's tested

In short, it's proved that a woven program is put together rightly. Each function gets just the
hooks that match it, in an order that honors every request. The authors' names keep their meanings,
and the only way to what's inside a hook is through that hook. It's only tested that the files are
read rightly, that the program is printed rightly, and that it does the right thing when it runs.
For the warnings, and for what a nonreentrant hook shuts off, only single steps are proved. The
lists below give the details.

The proofs start from the parsed files, and end with the woven program just before it's printed.
They're about the shape of its code. They don't rule out that the command crashes or never finishes.
Most of their terms are defined in src/rules/, apart from the code that they judge.

A *layer* is one of the plain functions that a hooked function is woven into. It holds a hook, a
part of a nonreentrant one, or the original.

**Proved of every woven program**
- **Matching.** A function of the core gets each hook that matches it, once, and no other, so never
  one whose `except` leaves it out. A plugin's function gets none. A hook that matches nothing has a
  warning at its line.
- **Order.** The layers of every function obey every `order` line in every file, as the table above
  defines it.
- **Layers.** A hook's code is woven as it was written, with `hooked` filled in. Each `proceed`
  calls the next layer in, and passes on the arguments that the hook doesn't name. A before hook's
  layer calls inward once at its end, and an after hook's once at its start, with the arguments and
  the result untouched. The first layer has the function's name, and the last is the original, or
  the hook that shuts it off.
- **Busy hooks.** Each nonreentrant hook has a global of its own, which starts false. It's set just
  before the hook's body, and cleared after the body and during each `proceed`'s call inward. A call
  that finds it set skips the body, with the arguments and the result untouched. A hook that shuts
  off the rest never skips its body.
- **Declining.** Nothing calls an inner layer but the hook just outside it, and an around hook only
  does where it says `proceed`, or to let a call through while it's busy.
- **What's shut off.** A hook or an original is left out of a function's layers exactly when it's
  marked `(never runs)`, and nothing calls a layer that was left out. Only an around hook with no
  `proceed` shuts anything off, and an ordinary one shuts off all that's inside it. For a
  nonreentrant one, see the next list.
- **Names.** Every name in a body means what it did in its own file. No two functions share a name,
  and no two of the authors' globals do. The parameters and locals that the weaver adds to a hook's
  code have names that the hook doesn't use.
- **Credits.** Each global, function and layer that isn't shut off is in the program under its
  author's name and file, and the statements that an author wrote keep their line numbers.

**Proved of single steps.** For these rules, it's only tested that each step is given all of the
right input, and that its answer is then used rightly. So a missing or mistaken warning isn't ruled
out, and nor is a nonreentrant hook shutting off too much or too little.
- **Refusals.** A function's requests are refused exactly when no nesting could keep them, or one
  asks a named after hook to start before a named before or around hook. In the first case, a cycle
  is found, and a request forces each of its links.
- **The default nesting.** A hook only goes outside one that was loaded earlier if a request forces
  it outside that one, or outside one between them.
- **Late starts.** The case that `despite` warns of is spotted on a function exactly when the side
  that should start first has only after hooks there, and the other has a before or around hook. The
  first such hook of each side is picked.
- **Rings.** There's a warning exactly when the requests, followed from hook to hook, put some hook
  ahead of itself. The ring that's found is real.
- **Routes.** A route is found for a hook exactly when it has one. It's real, and has the fewest
  steps.
- **Nonreentrant replacing hooks.** On each function where such a hook isn't shut off itself, it
  shuts off what's inside it exactly when its body doesn't lead to that function through kept code.
- **Hooks that never run.** Each hook that's shut off somewhere gets one warning at its line, in the
  order of loading, and no other hook does.

**Proved of `--run`.** Only `print` writes to standard output, and it flushes each line before it
returns.

**Checked on every run.** The proofs rely on four more facts: no local has a dot in its name, only
plugins have hooks, no two hooks of a plugin share a name, and a library rightly groups the
functions that can reach each other. A file that breaks the first three is refused. If a bug let one
through, or the groups hid a route, the command would crash and print no program.

**Only tested**
- What the woven code does when it runs, and the rest of `--run`. That includes a nonreentrant hook
  being busy at just the right times, that no added local hides its global, and the place that a
  `stopped` message gives.
- Reading the files, what a `*` matches, and that files with no mistake are accepted.
- That a file is refused if it calls a function with the wrong number of arguments, or has `hooked`
  or `proceed` outside a hook.
- That the woven program has nothing extra in it, such as a stray copy of code that's shut off.
- Printing the program, with its credits and the words of the comment that lists a function's hooks.
- The line numbers in the credits of the lines that the weaver adds to a hook.
- Printing every message, with its names and counts, and the order of the warnings.
- The warnings about requests that have no effect, idle patterns, functions that a hook skips and
  what looks like a woven layer.

The main test makes random editors with plugins. Their hooks branch, loop, decline and call hooked
functions, and their names clash on purpose with each other's and with those that the weaver makes
up. It reads the printed program back and runs it, and compares that with a model that renames
nothing, tries every nesting and looks hooks up as it goes. It also checks the exact nesting, each
step of a cycle or a route, each line's credit, what's marked and left out, and every warning.
test/large.sh weaves 20,000 functions with six hooks each, shuts all of those off, finds a route for
each of 20,000 hooks, and settles 20,000 replacing hooks that each depend on the one before.
test/interrupt.sh interrupts a run that hangs, and reads what it printed.

## Where things are in the code

Start with `weave` in src/weaver.stet, which takes the middle steps of this table in turn.

| Step | Modules in src/ |
|-|-|
| Read the files, and put their names in one namespace | lexer, parser, linker, scope |
| Find each function's hooks | matching |
| Nest them as the requests ask, or explain a cycle | requests, ordering, sorting, conflicts |
| Find what replacing hooks shut off | call_graph, replacers, cutoffs |
| Write each function's layers, and the comment above them | layers, stages, sites, busy, outlines |
| Print the program, or run it | printer, runner |

- src/warnings/ works out and words the warnings. Nothing there changes the woven program.
- src/rules/ defines the terms that the claims use, and src/proofs/ has the proofs' lemmas.
- A rule's tests are together in one .tests file, usually beside the module that keeps the rule.
  Those that run the real command do so through src/commands.tests.
- src/model/ is the slow model that the random tests compare the weaver with. Its checks.tests says
  what each part does.

The rules and the model often look like copies of the code that they check. Keep them apart from it,
so that one slip can't change both.
