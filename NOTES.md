# Notes

## Open questions about the spec
- **What do the settings files look like?** The spec doesn't say. They're taken to be `name = value`
  lines, with optional `[sections]` and with `#` or `;` comments.
- **Is the same value with a new expiry a second override?** It's taken as an extension of the one
  on the line, or a shortening. Only another value stacks.
- **What does a permanent edit do to the overrides before it?** It ends them all, since one that
  came back would undo it.
- **What if the value underneath was never seen,** as in a file that arrives with an override in it?
  Nothing is guessed. The line stays, and the next shift is told.

## Rules that must always hold
1. When an override expires, the line gets the newest override still in force, or else the
   permanent value.
2. An expiry never undoes a later permanent edit, even one that's saved at that very moment.
3. After downtime, the file goes straight to the right value. An expired one is never written.
4. An override isn't ended early, and nothing else in the file changes.
5. The value underneath isn't forgotten in a save, a rename, a crash or a power cut.
6. Each expiry is in the shift log, once.
