// A woven program: plain globals and functions, each of which has just one author.
import ./syntax { Function, Global }

// The lines in a definition's tree are lines of this file.
pub data Credit { owner: Text, file: Text }

pub type Content =
  | global(Global)
  | function(Function)
  | comment(line: Int, Text, never_runs: Bool)  // The flag marks an entry whose code is left out.

pub data Definition { credit: Credit, content: Content }
