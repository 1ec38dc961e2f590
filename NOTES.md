# Notes

## Open questions about the spec
- **Should a ring of requests be an error even where each of them can be kept?** A before B, B
  before C and C before A may be about three functions, or pass through a plugin with only after
  hooks. The cycle is shown in a warning and the program is woven, since the answers below keep
  every request. The alternative is to refuse it.
- **What does "A before B" ask of two after hooks?** The outer one runs last, so time and nesting
  disagree. There are two pairs of words: `before` and `after` speak of when hooks start, and
  `outside` and `inside` of how they nest.
- **What does "plugin A before plugin B" ask of A's after hook and B's before hook?** Nothing, since
  otherwise two plugins with both kinds could never be ordered. But if such pairs are all that the
  request has to go on in some function, it can't be honored, and that's shown as a cycle. So one
  such function stops the whole weave, and yet if B has an after hook there too, the request is
  accepted and B's before hook runs ahead of all of A. The alternatives are to warn of both, or to
  refuse both.
- **Do requests bind hooks that never meet?** No. They are settled one function at a time, among the
  hooks on it. "A before B" and "B before C" say nothing of a function that B doesn't hook, so C
  may run before A there, with no warning. The alternative is to follow such chains.
- **Which hooks may decline?** Only around hooks. A before or an after hook can't `return` or
  `proceed`, so it can't change a call's arguments or result, or stop it.

## Rules that must always hold
1. Hooks run in an order that honors every request.
2. Requests that contradict each other are shown as a real cycle, and no others are refused.
3. A plugin's names never capture anyone else's, and nobody else's capture the plugin's.
4. A hook that declines to continue skips exactly the hooks and the function nested inside it.
5. The woven program is plain code, with no hooks left, and does what the hooks say.
6. Every line of the woven program is credited to whoever wrote it.
7. A hook that matches nothing is flagged.

## Other rules
- Weaving stops at the first error, and prints no program. Warnings found before it are still shown.
- A hook's body is checked even if the hook matches nothing.
- The lines that the weaver adds to a hook, such as its call inward, are credited to that hook's
  first or last line. Blank lines have no credit, and the sources' comments aren't kept.
- A generated name that's taken gets `_2`, `_3` and so on. The core's functions and globals keep
  their names.
- A hook that's ordered against its own plugin is ordered against the plugin's other hooks. One
  that's ordered against itself makes a cycle.
- A warning shows one ring at most. Its requests are all `before` or `after`, or else all `outside`
  or `inside`, and each names a side just as the next does, so `p` doesn't join up with `p.hook`.
- Two plugins can't have one name, and none can be called `core`.
- Lines end with LF or CR LF. Outside a text, any other line break is an error, even in a comment.
- A local's name has no dot, and can't be that of another local in sight. Only a call can stand
  alone as a statement.
- A number's digits have to fit in 64 bits without its sign, so the lowest one can't be written.
- Blocks nest at most 500 deep, and so do expressions. A `proceed` counts as having arguments, since
  weaving may give it some. `--run` stops a program that has 4,096 blocks or 4,096 expressions under
  way. Both limits keep the tool within its stack.
