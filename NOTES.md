# Notes

## Open questions about the spec
- **What is one step?** The spec doesn't say. Arithmetic, and looking up a short key in a set or a
  dict, count as one step here, as in a first course. Huge integers and hash collisions are ignored.
- **What are a function's inputs?** Python doesn't say whether a parameter is a list or a number. The
  program works that out from annotations and use, and prints what it took each one to be.

## Rules that must always hold
1. My function never grows faster than the bound that I'm shown, given the assumptions printed with it.
2. Costs in sequence add, costs in nested loops multiply, and a branch takes its costlier side.
3. Two recursive calls count twice, even when I wrote them identically.
4. Work that Python hides from me, such as copying a slice, is counted on the line that causes it.
5. If my code is outside the supported patterns, or may never finish, I get "unknown" and the line
   responsible, and never a guess.
6. My code is only read. It's never run.
