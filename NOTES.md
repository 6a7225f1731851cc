# Notes

## Open questions
- **May a target's own code lie inside its valid range,** as 99 does among ages from 0 to 120? Real
  codebooks do this, so it's accepted, and is written as declared. A real 99 is then refused. Only
  the codes that the package chooses have to lie outside the range.
- **What happens to a real value that the target can't hold,** such as an undeclared 999 among those
  ages? The export is refused. The value is never dropped, cut short or made absent.

## Rules that must always hold
1. A real value is never written as a code for absence, and never comes out as a different value.
2. An absence is never written as a real value.
3. Two reasons are never written alike unless I asked for that. If the target can't keep them apart,
   I'm told before anything is written.
4. A code that's chosen for me fits the target's width, lies outside its valid range, and doesn't
   already mean something else.
5. Only the codes that I declared are read as absent. A suspected code is flagged, and stays a real
   value.
