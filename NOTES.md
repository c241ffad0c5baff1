# Notes

## Open questions
- **Why does the mount move?** The spec doesn't say. Here it takes a small step between pictures, so
  that a star never falls on the same pixels twice. A camera takes one picture at each pointing, so
  one camera's long exposures slow the others down.
- **Is priority decided for each camera, or across them?** Here each camera has its own filter
  wheel, and chooses among its own filters. No camera is kept idle for another's urgent filter.

## Rules that must always hold
1. A picture counts only if its measured brightness is within the allowed range.
2. The mount never moves while any shutter is open.
3. Among a camera's filters that are usable now, the one predicted to run out of light first gets
   priority.
4. Every picture that I asked for is either listed as accepted or left for dawn, and never both.
5. No camera is asked for an exposure that's shorter or longer than it can take.
6. A camera never takes two pictures at the same pointing.
