// Something to tell an author about a line of their file. It's an error when a function fails with
// it, and a warning when it's returned beside a result.

pub data Problem { file: Text, line: Int, message: Text }

// Words the problem as compilers do, so that an editor can jump to it.
pub fn Problem.describe(self, severity: Str) -> Text { "{@file}:{@line}: {severity}: {@message}" }
