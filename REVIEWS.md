# Reviews

## 2027-01-08, of 85c6c82
Two bugs were found, and both are small. All the figures are from the built command, with
demo/space.json, plywood-3mm, "through" or "fill", and no free minutes.

### Bug 1: a short curve that's drawn twice loses more than 1% of its length
Save this as drawing.json, and run `tmp/main demo/space.json drawing.json plywood-3mm`. It's one
curve drawn twice, with different corners. Every line is over 0.1 mm long, and the copies are never
as much as 0.01 mm apart.

```json
{"cut": [{"setting": "through", "lines": [
  {"from": [0, 0], "to": [0.09, 0.08]},
  {"from": [0.09, 0.08], "to": [0.19, 0.17]},
  {"from": [0.19, 0.17], "to": [0.27, 0.26]},
  {"from": [0.27, 0.26], "to": [0.36, 0.34]},

  {"from": [0, 0], "to": [0.12, 0.11]},
  {"from": [0.12, 0.11], "to": [0.25, 0.23]},
  {"from": [0.25, 0.23], "to": [0.36, 0.34]}
]}]}
```

- **Right:** 0.490 to 0.501 mm without duplicates. Alone, the copies are charged as 0.496 and
  0.495 mm, and rule 10 of NOTES.md says that such a curve pays for its length to within 1%, whether
  it's drawn once or twice.
- **Seen:** 0.453 mm, which is over 8% short, with twice the cornering time.
- **It adds up.** Put the curve at each whole (x, y) from 0 to 99. Either copy alone is about
  4,955 mm and costs 6.66. Both together are charged as 4,528.975 mm, and yet cost 7.67, with the
  extra cornering and travel.
- Of 30,000 random open curves from 0.5 to 5 mm long, each drawn twice, 163 were over 1% short. The
  longest of those was 4 mm. No ring that was tried was over 1% short.

### Bug 2: a refusal for the bed can give a size that fits the bed
```json
{"cut": [{"setting": "through",
  "lines": [{"from": [0, -250], "to": [350, 250]}],
  "arcs": [{"center": [0, 0], "radius": 100.001, "start": 90, "sweep": 30}]
}]}
```

- **Right:** This is 400.0005 x 500 mm, and NOTES.md lets the half micron round either way. So it's
  either turned and quoted, or refused as 400.001 x 500 mm. Exactly the bed's size fits either way
  round, and by rule 8 the reason for a refusal is true.
- **Seen:** exit code 1, with "the drawing is 400 x 500 mm, but the bed is 600 x 400 mm". Its mirror
  image, with the line going to (-350, 250) and the arc starting at 60, is turned and costs 7.33.
- It's rare, since it needs an arc that ends on half a micron, at the very edge of the bed.

### For the owner to decide
README.md or NOTES.md names each of these gaps, and earlier tickets accepted some. They're listed
because they can change what a member pays.
- **A dot stops short of turning a job.** An area of 10 x 400 with a dot at (0, 500) only fits the
  bed sideways, so the ticket would turn it. It isn't turned, and costs 8.30.
- **A hole or a sliver does turn it, though it then burns nothing.** Give that area a hole of 1 x 1
  at (0, 499), far outside it, and it's turned and costs 1.80. The same goes for a second area with
  the outline (0, 499), (0.01, 499), (0.01, 500), (0, 500), (0, 499), (1, 499).
- **A sliver that burns nothing as drawn can be dear once it's turned.** An area of 10 x 400.001
  costs 1.81. With the outline (300, 0), (310, 0), (310, 0.01), (300, 0.01), (300, 10) beside it,
  it costs 5.91.
- **Close copies of a gentle curve count as drifting apart.** Take two rings of radius 150, of 255
  and 256 equal lines, both starting at (150, 0). They stay within about 0.012 mm of each other,
  but are charged as 1,219.294 mm and 97.167 s. One of them is 942.454 mm and 63.449 s.
- **A rounded copy can change the route, and so the price, up or down.** Take the path
  (100, 200.004), (200.004, 0.004), (350.004, 350) and a line from (50, 100) to (300, 50). That costs
  4.27, or 4.26 if it's rounded to two decimal places. Both together cost 4.77, since travel goes
  from 2.578 to 3.388 s.
- **A rounded copy of a circle is charged in full.** One of radius 150.004 costs 4.26. With another
  of radius 150 about the same center, it costs 4.80.

### What else was tried, with no bug found
- Turning at exactly the bed's size and a micron over, refusals for the sheet, and the receipt.
- 3,000 random drawings with lines, arcs, holes and three engraving settings, of which 1,218 were
  turned. Their patches, rows, engraving time and time at full power matched a separate model.
  Turning them by hand, moving them, and shuffling or repeating their areas changed no figure.
- 20,000 sets of overlapping cuts along one slant, and 3,000 slanted brick patterns, all rounded to
  two decimal places, against their known lengths.
- 5,000 drawings at the limits of a kilometer-wide bed, and extreme speeds, passes, prices and free
  minutes. None panicked.
- JSON that's cut short, doubled, deeply nested or not UTF-8, repeated keys, odd numbers, control
  characters in a name, and output to a full disk. Also demo/key_ring.stet, as a caller.
- Large drawings. A spiral or dashes of 500,000 lines took about 2 s, 36,000 lines through one point
  5 s, and 100,000 lines scribbled in a 7 mm square 7 s. The slowest was 100,000 flat outlines
  390 mm tall, at 12 s.

## 2027-01-08, a second review, of ebc108b
This looked where the first didn't, and found one more bug. The code hasn't changed since, so bugs 1
and 2 weren't tried again. The figures are from the built command, with demo/space.json, plywood-3mm
and no free minutes. Cuts are "through" unless they're scored, and areas are "fill".

### Bug 3: a fine curve that crosses itself is charged as shorter, but slower and dearer
This is a spirograph rosette 96 mm across. It's one closed curve, scored once, with no line
repeated. Its lines are 0.11 to 0.18 mm long. Save what this Python prints as drawing.json, and run
`tmp/main demo/space.json drawing.json plywood-3mm`.

```python
import json, math
n = 90000
def point(i):
    t = math.tau * i / n
    r = 40 + 8 * math.sin(151 * t)
    return [round(r * math.cos(50 * t), 3), round(r * math.sin(50 * t), 3)]
lines = [{"from": point(i), "to": point(i + 1)} for i in range(n)]
print(json.dumps({"cut": [{"setting": "score", "lines": lines}]}))
```

- **Right:** 13,517 to 13,654 mm without duplicates, since it's 13,653.253 mm long, and rule 10 of
  NOTES.md says that a curve of lines 0.1 mm or longer pays for its length to within 1%. It should
  take 3 minutes and cost 1.90, as the same curve does with `n = 10000`. That one is charged as
  13,651.691 mm and 140.995 s.
- **Seen:** 13,326.968 mm, which is 2.4% short. Yet it takes 213.688 s, is billed as 4 minutes and
  costs 2.41. Cornering goes from 2.770 to 45.763 s, and travel from 1.708 to 34.655 s.
- **Two rules meet here.** The curve crosses itself at shallow angles, so it comes within 0.03 mm of
  itself, which NOTES.md counts as an overlap. But rule 10 makes no exception for that, and rule 1
  says that a member doesn't pay for going back to an overlap. Unlike bug 1, it needs no second
  copy, and the curve is long.
- **Separate rings do it too.** Score 120 rings of radius 25, each of 600 equal lines, with their
  centers evenly round a circle of radius 20. Their 18,849.486 mm are charged as 18,441.170 mm,
  which is 2.2% short, and take 232.012 s. With 120 lines each, they take 197.814 s.

### More for the owner to decide
The first three aren't in README.md or NOTES.md. The rest are, but weren't listed above.
- **A tight curve is quicker as lines than as an arc.** Score 70 x 70 circles of radius 0.5, with
  their centers 4 mm apart. As arcs they cost 10.31, with 306.787 s of cornering. As rings of 24
  lines they cost 8.79, with 163.183 s.
- **A whole circle's `start` is ignored.** One of radius 190 that starts at 225 has 3.032 s of
  travel, as if it started at 0. With a sweep of 359.999, it has 0.725 s.
- **A circle that's drawn as an arc, and again as lines, is charged twice.** One of radius 150 costs
  4.26. With a ring of 1,000 lines on top of it, it costs 4.80.
- **A patch's rows can miss thin areas altogether.** A hundred bars of 500 x 0.04, at (0, 0), (0, 1)
  and so on, cost 5.40. Add an area of 1 x 100 at (0, 0), and the price falls to 3.88, with the time
  at full power going from 41.667 to 0.833 s. Move the bars up by 0.02, and it's 5.41.
- **A job is quoted on a sheet that would overhang the bed.** In acrylic-6mm, a rectangle of
  290 x 400 costs 19.66. Its sheet has to lie 600 mm deep, on a bed that's 400 mm deep.
- **A number with a computer's rounding error can't be read.** A coordinate of 0.30000000000000004
  gives exit code 2. So a member's script has to round every number that it works out.

### What else was tried, with no bug found
- 4,055 random drawings of lines and arcs, with three cut settings, up to four passes, and random
  accelerations, margins and sheets. Their cutting, cornering, travel, time at full power and sheet
  cost matched a separate model. It left out drawings with a tie for the nearest cut.
- 8,000 ellipses, waves, gentle arcs and rounded rectangles, each drawn to three decimal places, to
  two, and both ways together. All were charged within 0.1% of their length.
- Moving the rosette, and shuffling and reversing its lines, which changed no figure.
- The command's options in any order, odd `--free-minutes`, links, pipes, odd file names, a byte
  order mark, swapped files, a material that's listed twice, and its own output as a drawing.
- The library from another project, by `stet add`, with a space built in code. Free minutes were
  carried through four jobs, and a space, a drawing and a quote came back the same from JSON.
- Large drawings, each under 5 s: 300,000 arcs, 200,000 circles through one point, 200,000 layers,
  300 noisy copies of a ring, 10,000 nested areas, and a halftone of 100,000 round dots.
