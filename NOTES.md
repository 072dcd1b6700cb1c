# Notes

## Rules that must always hold
1. Where my straight cuts overlap with the same settings, I pay for that stretch only once, and
   not for going back to it either, even if their ends were rounded to two decimal places. But
   along a curve, an overlap that isn't exact has to run for 10 mm, from one corner or end to
   another, or right round a ring. A straight side under 10 mm, between rounded corners that are
   drawn as lines, is part of a curve.
2. Removing duplicates never loses a cut that I drew, or adds one that I didn't. A curve of lines
   0.1 mm or longer pays for its length to within 1%, even if it's short and drawn twice, or crosses
   itself or another. Copies that drift apart are two cuts there.
3. There's no quote for a material that isn't in the approved table, or for a drawing that's larger
   than the bed, both as drawn and after a quarter turn.
4. A job that can be done gets a quote, and the reason that I'm given for a refusal is true. If it's
   the bed or the sheet, the size that I'm told doesn't fit it either way round.
5. My free and paid minutes add up exactly to the rounded job time, and I never pay for a minute
   while I have a free one left.
6. I pay for at least the sheet around what my job burns, and never for more than one sheet.
7. The total is the sum of the items, and no item is negative.
8. My quote doesn't change if I move my drawing on the page, or reorder its areas or their holes.
9. If my job gets a quote both with and without something that burns nothing, the two quotes are
   the same in every figure. That means a line, an arc or an area, and not a hole.
10. Where my areas overlap with the same settings, I pay for that spot once. Drawing an area again
    changes no figure of my quote.
11. A job that fits the bed as drawn is never turned. If my job is turned, every time, length and
    price is what I'd get by turning the drawing myself.

## Other rules
### Settings
- Names of materials and settings have to match exactly. Even a mark that burns nothing has to name
  a setting that the material has.
- Two settings are the same if their speed, power and passes are, whatever they're called. For
  engraving, their line spacing has to match too.

### Overlapping cuts
- Straight cuts with the same end point are one path, unless it would double back there. Where more
  than two meet, the straightest pairs are joined first.
- A path has a corner at each end of a line of 10 mm or more, where a turn swings the shorter line's
  far end by over 0.5 mm, and where it turns by over 20 degrees. To allow for rounding, each of the
  two lines adds 0.015 mm ÷ its length to that angle, in radians, up to a right angle. Lines that
  are joined with no corner are a curve.
- If neither is in a curve, a straight cut overlaps a longer one if both its ends are within 0.03 mm
  of that one's line, carried on past its ends. Exactly 0.03 mm counts.
- Along a curve, rule 1 counts the corners and ends of either path, and the paths may change sides.
  The line on which they part is charged.
- Where cuts overlap, the longest is kept first. Of two with the same length, it's the one that
  starts further left, or else lower. But cuts under 10 mm come last, and are taken a path at a
  time, longest first. Each brings the others that it's joined to, so that one copy is kept whole.
- An end that sticks out past the kept cut is dropped too, if it's within 0.03 mm of it in x and y.
  But it's kept where it joins what's left of one copy of a curve to another.
- In a stack of close cuts, only what's kept stands in for another. So level cuts at y = 0, 0.03 and
  0.06 are charged as two. A cut of 10 mm or more isn't broken in two to save less than a twentieth
  of its length.

### The head's route and time
- The head starts and ends at the lower left corner of what burns, leaving out holes. Patches are
  engraved first, from the bottom up. Cuts follow, fastest settings first. Each pass goes over all
  the cuts that share its settings.
- The head stays on its curve through a point that it shares with another. But if two crossing
  curves have lines exactly on the same stretch, that's cut once, and costs a stop.
- The head stops at a gap of over 0.02 mm between two cuts, even one that a dropped end left. At
  exactly 0.02 mm it may or may not stop, depending on where the gap is in the drawing.
- Lines under 10 mm that turn by less than 50 degrees at each joint are a bend, whether or not
  they're a curve. Each is cut at the speed of the tightest circle that fits the bend around it. A
  bulge of up to 0.015 mm slows nothing. Longer lines are only slowed at corners, even in a ring.
- Each time is rounded to the nearest millisecond.

### Engraving
- An area covers what's inside its outline and inside none of its own holes, by the even-odd rule.
  Holes may overlap, and another area may fill one.
- A patch has all the areas that are linked by a chain of near ones. Holes don't link areas.
- A patch's rows divide its rectangle evenly, and are as few as the line spacing allows. Each runs
  from the leftmost outline that its middle meets to the rightmost. A middle that's exactly level
  with an edge or a corner counts as just above it.
- Each row also takes 2 × speed ÷ acceleration to turn round, or the time to step to the next if
  that's longer. Moving sideways between rows takes no time.
- An area burns nothing if, swept alone, the middle of no row would pass through what it covers, to
  the nanometer. One that burns anything counts with its whole outline, even if its patch's rows
  miss it.

### The bed and the sheet
- Exactly the bed's size fits. An arc's reach is rounded to a micron, and exactly half a micron goes
  toward its center.
- Holes have to fit the bed, but neither they nor marks that burn nothing count toward the sheet.
- The sheet lies whichever way uses less of it, even if it overhangs the bed. Margins stop at its
  edges.

### Input and output
- The space's numbers aren't rounded. Its lengths and speeds have at most 3 decimal places, and its
  prices 2. An unknown JSON field is refused.
- A drawing's number is rounded by its digits as written, even if it's in quotes. Only the command
  and `read_drawing` round. Plain `json.decode` refuses a fourth decimal place.
- So that the arithmetic is exact, coordinates and lengths are limited to a kilometer, prices to a
  billion, and a job to a second under a billion seconds.
- Of several true reasons for a refusal, any may be given.
- The quote's `engraved` has the number of `patches`, and the sum of their `rows` in one pass. If
  nothing is engraved, both are 0, and the receipt has no "Engraved:" line.
- The receipt's numbers have no commas, as in "Engraved: 250 patches, 1250 rows".
