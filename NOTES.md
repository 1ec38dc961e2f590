# Notes

## Open questions about the spec
None.

## Rules that must always hold
1. Hooks run in an order that honors every request, as README.md's table defines it. Requests are
   refused, and shown as a real cycle, just when no nesting of some function's hooks could keep
   them, or one asks a named after hook to start before a named before or around hook on the same
   function.
2. A weave that succeeds warns of a ring exactly when its requests have one.
3. A plugin's names never capture anyone else's, and nobody else's capture the plugin's.
4. A hook that declines to continue skips exactly the hooks and the function nested inside it.
5. The woven program is plain code, with no hooks left, and does what the hooks say.
6. Every line of the woven program is credited to whoever wrote it.
7. A hook that matches nothing is flagged.
8. A hook is never on a function that its `except` leaves out.
9. A nonreentrant hook never starts while it's busy, and at all other times runs just as an
   ordinary hook would.
10. A weave that succeeds warns that a hook can set itself off exactly when a route leads from its
    body back to it, and the route shown is real.
11. Code that can run is never left out, and code that's left out never keeps other code in. A
    listed hook or original is left out exactly when it's marked `(never runs)`, and a hook gets the
    warning that it never runs exactly when it's so marked on some function.
12. A stopped run names the statement that was running, by the file and line of its credit.
13. Each line that a run prints is written out before the program goes on.

## Other rules
These are the ones that neither SPEC.md nor README.md gives.

### Files
- Two plugins can't have one name, and none can be called `core`.
- Lines end with LF or CR LF. Outside a text, any other line break is an error, even in a comment.
- A local's name has no dot, and can't be that of another local in sight.
- Only a call can stand alone as a statement.
- A number's digits have to fit in 64 bits without its sign, so the lowest one can't be written.
- Toward the limit on nesting, a `proceed` counts as having arguments, since weaving may give it
  some.
- A hook's body is checked even if the hook matches nothing.

### Requests
- A hook that's ordered against its own plugin is ordered against the plugin's other hooks. One
  that's ordered against itself makes a cycle.
- A hook that matches nothing can be in a ring. A request that names something which isn't loaded
  can't.

### Messages
- Weaving stops at the first error, and prints no program. Warnings found before it are still shown.
- The warnings about matching come first, then those about routes, and then those about requests.
  A hook's own go in this order: idle patterns, skipped functions, and what looks like a woven
  layer.
- A hook whose functions all have too few parameters gets the warning that lists them, and isn't
  said to match nothing.
- A route spells a plugin's function as its author did, even if it's woven under another name.
- A `despite` warning names the first such function to be loaded and the first loaded hook of each
  side that fits there, and counts the other functions. Its request isn't also said to have no
  effect.
- A ring names a single hook where one of the two requests that meet there does, and otherwise the
  plugin.
- A run that stops in an `else if`'s condition, or as it enters an `else`, is placed at that line.

### The woven program
- Each nonreentrant hook's global is at the top, even if the hook matches nothing or is shut off
  everywhere.
- A generated name that's taken gets `_2`, `_3` and so on, and the core's functions and globals keep
  their names. A layer that's left out takes up no name.
- The lines that the weaver adds to a hook, such as its call inward, are credited to that hook's
  first or last line. Blank lines have no credit, and the sources' comments aren't kept.
