# Notes

## Open questions
- Does the viewer remember earlier screenings? SPEC.md says that she knows nothing from footage
  that was cut, so she doesn't: any edit wipes her memory.
- May a piece of film be used twice? SPEC.md speaks only of ordering and trimming, so there's one
  print, and adding a beat that's already in the cut moves it.

## Rules that must always hold
1. The viewer knows nothing from footage that I cut.
2. Each belief that she reports points to the shots that caused it.
3. She notices a prop changing hands only when both positions are in my edit.
4. She takes people to look at whatever comes next, and to react to whatever came before.
5. An edit changes only the footage that I named, and one that's refused changes nothing.
6. Every job that the game sets me can be done with the footage in the bin.
