# Notes

## Open questions about the spec
None.

## Rules that must always hold
1. Hooks run in an order that honors every request, as README.md's table defines it.
2. Requests are refused, and shown as a real cycle, just when no nesting of some function's hooks
   could keep them, or one asks a named after hook to start before a named before or around hook on
   the same function.
3. A plugin's names never capture anyone else's, and nobody else's capture the plugin's.
4. A hook that declines to continue skips exactly the hooks and the function nested inside it.
5. The woven program is plain code, with no hooks left, and does what the hooks say.
6. Every line of the woven program is credited to whoever wrote it.
7. A hook that matches nothing is flagged.
8. A weave that succeeds warns of a ring exactly when its requests have one.
9. A hook is never on a function that its `except` leaves out.
10. A nonreentrant hook never starts while it's busy, and at all other times runs just as an
    ordinary hook would.
11. A weave that succeeds warns that a hook can set itself off exactly when a route leads from its
    body back to it, and the route shown is real.
12. A listed hook or original has its code left out exactly when it's marked `(never runs)`.
13. A hook gets the warning that it never runs exactly when it's so marked on some function.
14. A stopped run names the statement that was running, by the file and line of its credit.
15. Each line that a run prints is written out before the program goes on.
16. Code that's left out never keeps other code in, and code that can run is never left out.

## Other rules
- `before` and `after` speak of when hooks start, and `outside` and `inside` of nesting.
- Only around hooks decline.
- Chains aren't followed. A before B and B before C say nothing of a function that B doesn't hook,
  and there's no warning if C starts before A there.
- A ring in which no function's hooks are caught is a warning, and one at most is shown. `before`
  and `after` requests make rings apart from `outside` and `inside` ones.
- `order A before B` gets one warning, at its own line, if on some function A has only after hooks
  and B has a before or around hook. It names the first such function to be loaded and the first
  loaded hook of each side that fits there, and counts the other functions. Such a request isn't
  also said to have no effect.
- Only a side that's written as `plugin.hook` names a hook. A plugin with just one hook doesn't.
- Weaving stops at the first error, and prints no program. Warnings found before it are still shown.
- A hook's body is checked even if the hook matches nothing.
- Names alone decide whether a hook is said to match nothing. If its patterns leave it some
  functions, but all have too few parameters, it gets the warning that lists those, after any about
  its idle patterns. A function that `except` leaves out is never in that list.
- A hook's warning about what looks like a woven layer comes just after its others about matching.
- Each pattern and exception is judged by itself, so one that only repeats another isn't idle.
- A hook isn't on a function that has too few parameters for it, so no route takes that step.
- A route spells a plugin's function as its author did, even if it's woven under another name.
- The warnings about routes come after those about matching, and before those about requests.
- Each nonreentrant hook adds one global, `plugin.hook__busy`, at the top of the woven program, even
  if it matches nothing or is shut off everywhere.
- A layer that's left out takes up no generated name.
- The lines that the weaver adds to a hook, such as its call inward, are credited to that hook's
  first or last line. Blank lines have no credit, and the sources' comments aren't kept.
- A generated name that's taken gets `_2`, `_3` and so on. The core's functions and globals keep
  their names.
- A hook that's ordered against its own plugin is ordered against the plugin's other hooks. One
  that's ordered against itself makes a cycle.
- A ring's route names a single hook where one of the two requests that meet there does, and
  otherwise the plugin.
- A hook that matches nothing can be in a ring. A request that names something which isn't loaded
  can't.
- Two plugins can't have one name, and none can be called `core`.
- Lines end with LF or CR LF. Outside a text, any other line break is an error, even in a comment.
- A local's name has no dot, and can't be that of another local in sight. Only a call can stand
  alone as a statement.
- A number's digits have to fit in 64 bits without its sign, so the lowest one can't be written.
- Toward the limit on nesting, a `proceed` counts as having arguments, since weaving may give it
  some.
- A run that stops in an `else if`'s condition, or as it enters an `else`, is placed at that line.
