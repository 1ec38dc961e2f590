// A replacing hook is an around hook with no `proceed`. It shuts off what's nested inside it.
import ./linker { LinkedHook }

// Returns the depth of the outermost hook that shuts off the rest of a function's nesting. Calls
// can pass through a nonreentrant hook.
pub fn find(nesting: [Size], hooks: [LinkedHook]) -> Size? {
  nesting.find_where(id => hooks[id].is_replacing and not hooks[id].hook.is_nonreentrant)
}

// The original's depth is the number of its hooks.
pub fn shuts_off(replacer: Size?, depth: Size) -> Bool { replacer is some(outer) and outer < depth }
