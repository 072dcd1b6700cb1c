# Notes

## Open questions
None.

## Rules that must always hold
1. Where my straight cuts overlap with the same settings, I pay for that stretch only once, and
   not for going back to it either, even if their ends were rounded to two decimal places. But
   along a curve, an overlap that isn't exact has to run for 10 mm, from corner to corner, or right
   round a ring. A straight side under 10 mm, between rounded corners that are drawn as lines, is
   part of a curve.
2. Removing duplicates never loses a cut that I drew, or adds one that I didn't.
3. A material that isn't in the approved table gets no quote.
4. A drawing that's larger than the bed, both as drawn and after a quarter turn, gets no quote.
5. My free and paid minutes add up exactly to the rounded job time, and I never pay for a minute
   while I have a free one left.
6. I pay for at least the sheet around what my job burns, and never for more than one sheet.
7. The total is the sum of the items, and no item is negative.
8. A job that can be done gets a quote, and the reason that I'm given for a refusal is true.
9. Moving my drawing on the page doesn't change its quote.
10. A curve of lines 0.1 mm or longer pays for its length to within 1%, even if it's short and drawn
    twice, or crosses itself or another. Copies that drift apart are two cuts there, as below.
11. If my job gets a quote both with and without something that burns nothing, the two quotes are
    the same in every figure. That means a line, an arc or an area, and not a hole.
12. Where my areas overlap with the same settings, I pay for that spot once. Drawing an area again
    changes no figure of my quote.
13. The order of my areas, or of their holes, doesn't change my quote.
14. If my job is turned, every time, length and price is what I'd get by turning the drawing myself.
15. A job that fits the bed as drawn is never turned, even if that would be cheaper.
16. If I'm refused for the bed or the sheet, the size that I'm told doesn't fit it either way round.

## Other rules
- Two settings are the same if their speed, power and passes are, whatever they're called. For
  engraving, their line spacing has to match too.
- Straight cuts that are exactly in line, and touch or overlap, are first joined into one.
- Straight cuts with the same end point are one path, unless it would double back there. Where more
  than two meet, the straightest pairs are joined first.
- A path has a corner at each end of a line of 10 mm or more, where a turn swings the shorter line's
  far end by over 0.5 mm, and where it turns by over 20 degrees. To allow for rounding, each of the
  two lines adds 0.015 mm ÷ its length to that angle, in radians, up to a right angle. Lines that
  are joined with no corner are a curve.
- If neither is in a curve, a straight cut overlaps a longer one if both its ends are within 0.03 mm
  of that one's line, carried on past its ends. Exactly 0.03 mm counts. Cuts that drift further
  apart are two cuts.
- A curve's line overlaps another cut where their paths stay within 0.03 mm for 10 mm or more, or
  right round a ring, or between two corners or ends of either path. The line on which they part is
  charged. Such a run counts as an overlap even if the paths change sides along it.
- Curves that cross are cut whole, and the head stays on its curve through a point that they share.
  But if rounding puts two of their lines exactly on the same stretch, it's cut once, by rule 1.
- Where cuts overlap, the longest is kept first. Of two with the same length, it's the one that
  starts further left, or else lower. But cuts under 10 mm come last, and are taken a path at a
  time, longest first. Each brings the others that it's joined to, so that one copy is kept whole.
- An end that sticks out past the kept cut is dropped too, if it's within 0.03 mm of it in x and y.
  But it's kept where it joins what's left of one copy of a curve to another.
- In a stack of close cuts, only what's kept stands in for another. So level cuts at y = 0, 0.03 and
  0.06 are charged as two. A cut of 10 mm or more isn't broken in two to save less than a twentieth
  of its length.
- The head stops at a gap of over 0.02 mm between two cuts, even one that a dropped end left. At
  exactly 0.02 mm it may or may not stop, depending on where the gap is in the drawing.
- Lines under 10 mm that turn by less than 50 degrees at each joint are timed as a bend. Each is cut
  at the speed of the tightest circle that fits the curve around it. A bulge of up to 0.015 mm is
  taken for rounding, and slows nothing.
- Lines of 10 mm or more are only slowed at their corners, even if they make a ring, and the head is
  so fast that it would slow down for that ring's circle.
- Arcs merge only when their centers, radii and settings are the same.
- A drawing may be anywhere on the page, since only its size counts. Exactly the bed's size fits.
- A drawing that only fits the bed sideways is turned, so that (x, y) goes to (−y, x). The exception
  is where something burns as drawn, and all that does fits the bed as drawn, with its holes.
- So a mark that burns nothing as drawn doesn't turn a job. A hole that sticks out can. So can a
  sliver that burns as drawn, even if the rows then miss it.
- A turned job's rows still run across the bed's width. So a sliver that the rows would miss as
  drawn may burn once it's turned, or the reverse. It's charged if it burns as the job lies.
- A refusal for the bed or the sheet gives the width and height as drawn, even for a turned job.
- An arc's reach is rounded to a micron. Exactly half a micron goes toward its center.
- The sheet may lie either way, even if it overhangs. A job that fits neither way is refused.
- The sheet used is one upright rectangle around what burns, with the space's margin on each side as
  far as the sheet reaches. Scraps inside it count as used.
- Free minutes cover machine time alone.
- An area covers what's inside its outline and inside none of its own holes. Holes have to fit the
  bed, but don't count toward the sheet or the corner that the head starts from.
- Two areas with the same settings are neighbors if the rectangles around their outlines overlap or
  touch in y, and are at most 2 × speed² ÷ acceleration apart in x. A patch is an area with its
  neighbors, their neighbors, and so on. It's always swept whole.
- A patch's rows divide its rectangle evenly, and are as few as the line spacing allows. Each runs
  from the leftmost outline that its middle meets to the rightmost, with the beam on where any of
  the patch's areas covers it. Moving sideways between rows takes no time.
- A row whose middle is exactly level with an edge or a corner counts as just above it. So it meets
  the bottom of an outline or a hole, and not the top.
- Names of materials and settings have to match exactly. A setting that the material lacks gets no
  quote, and nor does a drawing that burns nothing. Of several true reasons, any may be given.
- A line of no length, an arc of no sweep and an area that burns nothing take no time or travel, and
  don't move the corner that the head starts from. They don't count toward the sheet used, or
  whether the job fits it. But they do have to name a known setting, and the drawing has to fit the
  bed with them, one way or the other.
- An area burns nothing if, swept alone, the middle of no row would pass through what it covers, to
  the nanometer. It's then in no patch. One that burns anything counts with its whole outline, even
  if its patch's rows miss it.
- Patches are engraved first, from the bottom up. Cuts follow, fastest settings first. Each pass
  goes over all the cuts that share its settings.
- An outline that crosses itself is filled by the even-odd rule.
- Each time is rounded to the nearest millisecond. The sheet and tube wear are rounded up to a cent.
- The receipt's numbers have no commas, as in "Engraved: 250 patches, 1250 rows".
- The space's lengths and speeds have at most 3 decimal places, and its prices 2. An unknown JSON
  field is refused. A drawing's number may be in quotes, and is then rounded like any other.
- So that the arithmetic is exact, coordinates and lengths are limited to a kilometer, prices to a
  billion, and a job to a second under a billion seconds.
