// Has `stet prove` show that nothing in the package can panic, or run out of stack.
//
// The line below would do the same in halfspaces.stet, but there it makes `stet add` repeat the
// whole proof in each program that imports the package, which takes minutes.

must not panic

import ./halfspaces
