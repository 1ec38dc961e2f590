# Notes

## Open questions about the spec
- **What does "A before B" ask of two after hooks?** The outer one runs last, so time and nesting
  disagree. There are two pairs of words: `before` and `after` speak of when hooks start, and
  `outside` and `inside` of how they nest.
- **Do requests bind hooks that never meet?** No. They are settled one function at a time, among the
  hooks on it. "A before B" and "B before C" say nothing of a function that B doesn't hook.
- **Which hooks may decline?** Only around hooks. A before or an after hook can't `return` or
  `proceed`, so it can't change a call's arguments or result, or stop it.

## Rules that must always hold
1. Hooks run in an order that honors every request.
2. Requests are refused only when they contradict each other, and then a real cycle is shown.
3. A plugin's names never capture anyone else's, and nobody else's capture the plugin's.
4. A hook that declines to continue skips exactly the hooks and the function nested inside it.
5. The woven program is plain code, with no hooks left, and does what the hooks say.
6. Every line of the woven program is credited to whoever wrote it.
7. A hook that matches nothing is flagged.
