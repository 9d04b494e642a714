// What printf and echo make of a text, once the shell has taken off its quotes.

pub type Printing =
  | verbatim    // printf's %s, and any command that isn't followed
  | plain_echo  // Shells disagree on whether this has escapes.
  | escapes     // echo -e, and printf's %b
  | format      // printf's format
