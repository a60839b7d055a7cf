# Notes

## Rules that must always hold
1. A fault that appears only when the choir jumps back, or skips to an ending or a coda, is caught.
2. Notes that are never sung in succession are never blamed.
3. A pickup, or a bar that's split by a repeat sign, isn't called a mistake.
4. Silence is never approval: a passage that wasn't understood is marked unchecked, and the score
   doesn't pass.
5. Dismissing a parallel hides that parallel and nothing else.
6. The XML parser can read only the score folder, and a tree that's too large or too deep is
   refused.
