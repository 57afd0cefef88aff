# Notes

## Open questions for the owner
- **What do the college's files look like?** SPEC.md gives no format, so the program reads a CSV
  layout of its own.
- **Should a bull in the herd win over an earlier bull with his tag?** Not today. The earlier one
  may have left stored semen, so the sire is unknown unless the line says the service was natural.
- **Does reusing a tag show that its last wearer is gone?** Not today. Without a line that says so,
  both animals may be wearing it. If deaths were never written down, this leaves many parents
  unknown until those lines are added.

## Rules that must always hold
1. Every parent comes before its offspring in the pedigree.
2. No animal is its own ancestor.
3. A tag that could mean two animals leaves the parent unknown.
4. A parent is of the right sex, was old enough, and wore the tag that the birth line gives. A bull
   who is long gone can still be a sire, but a cow who is gone can't be a dam.
5. Unknown parents are never treated as one shared ancestor.
6. Inbreeding coefficients are exact fractions.
7. A run never damages the records, and never leaves half a pedigree file.
