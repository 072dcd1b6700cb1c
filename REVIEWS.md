# Reviews

## 2027-01-08, of 85c6c82
Two bugs were found, and both are small. All the figures are from the built command, with
demo/space.json, plywood-3mm, "through" or "fill", and no free minutes.

### Bug 1: a short curve that's drawn twice loses more than 1% of its length
Save this as drawing.json, and run `tmp/main demo/space.json drawing.json plywood-3mm`. It's one
curve drawn twice, with different corners. Every line is over 0.1 mm long, and the copies are never
as much as 0.01 mm apart.

```json
{"cut": [{"setting": "through", "lines": [
  {"from": [0, 0], "to": [0.09, 0.08]},
  {"from": [0.09, 0.08], "to": [0.19, 0.17]},
  {"from": [0.19, 0.17], "to": [0.27, 0.26]},
  {"from": [0.27, 0.26], "to": [0.36, 0.34]},

  {"from": [0, 0], "to": [0.12, 0.11]},
  {"from": [0.12, 0.11], "to": [0.25, 0.23]},
  {"from": [0.25, 0.23], "to": [0.36, 0.34]}
]}]}
```

- **Right:** 0.490 to 0.501 mm without duplicates. Alone, the copies are charged as 0.496 and
  0.495 mm, and rule 10 of NOTES.md says that such a curve pays for its length to within 1%, whether
  it's drawn once or twice.
- **Seen:** 0.453 mm, which is over 8% short, with twice the cornering time.
- **It adds up.** Put the curve at each whole (x, y) from 0 to 99. Either copy alone is about
  4,955 mm and costs 6.66. Both together are charged as 4,528.975 mm, and yet cost 7.67, with the
  extra cornering and travel.
- Of 30,000 random open curves from 0.5 to 5 mm long, each drawn twice, 163 were over 1% short. The
  longest of those was 4 mm. No ring that was tried was over 1% short.

### Bug 2: a refusal for the bed can give a size that fits the bed
```json
{"cut": [{"setting": "through",
  "lines": [{"from": [0, -250], "to": [350, 250]}],
  "arcs": [{"center": [0, 0], "radius": 100.001, "start": 90, "sweep": 30}]
}]}
```

- **Right:** This is 400.0005 x 500 mm, and NOTES.md lets the half micron round either way. So it's
  either turned and quoted, or refused as 400.001 x 500 mm. Exactly the bed's size fits either way
  round, and by rule 8 the reason for a refusal is true.
- **Seen:** exit code 1, with "the drawing is 400 x 500 mm, but the bed is 600 x 400 mm". Its mirror
  image, with the line going to (-350, 250) and the arc starting at 60, is turned and costs 7.33.
- It's rare, since it needs an arc that ends on half a micron, at the very edge of the bed.

### For the owner to decide
README.md or NOTES.md names each of these gaps, and earlier tickets accepted some. They're listed
because they can change what a member pays.
- **A dot stops short of turning a job.** An area of 10 x 400 with a dot at (0, 500) only fits the
  bed sideways, so the ticket would turn it. It isn't turned, and costs 8.30.
- **A hole or a sliver does turn it, though it then burns nothing.** Give that area a hole of 1 x 1
  at (0, 499), far outside it, and it's turned and costs 1.80. The same goes for a second area with
  the outline (0, 499), (0.01, 499), (0.01, 500), (0, 500), (0, 499), (1, 499).
- **A sliver that burns nothing as drawn can be dear once it's turned.** An area of 10 x 400.001
  costs 1.81. With the outline (300, 0), (310, 0), (310, 0.01), (300, 0.01), (300, 10) beside it,
  it costs 5.91.
- **Close copies of a gentle curve count as drifting apart.** Take two rings of radius 150, of 255
  and 256 equal lines, both starting at (150, 0). They stay within about 0.012 mm of each other,
  but are charged as 1,219.294 mm and 97.167 s. One of them is 942.454 mm and 63.449 s.
- **A rounded copy can change the route, and so the price, up or down.** Take the path
  (100, 200.004), (200.004, 0.004), (350.004, 350) and a line from (50, 100) to (300, 50). That costs
  4.27, or 4.26 if it's rounded to two decimal places. Both together cost 4.77, since travel goes
  from 2.578 to 3.388 s.
- **A rounded copy of a circle is charged in full.** One of radius 150.004 costs 4.26. With another
  of radius 150 about the same center, it costs 4.80.

### What else was tried, with no bug found
- Turning at exactly the bed's size and a micron over, refusals for the sheet, and the receipt.
- 3,000 random drawings with lines, arcs, holes and three engraving settings, of which 1,218 were
  turned. Their patches, rows, engraving time and time at full power matched a separate model.
  Turning them by hand, moving them, and shuffling or repeating their areas changed no figure.
- 20,000 sets of overlapping cuts along one slant, and 3,000 slanted brick patterns, all rounded to
  two decimal places, against their known lengths.
- 5,000 drawings at the limits of a kilometer-wide bed, and extreme speeds, passes, prices and free
  minutes. None panicked.
- JSON that's cut short, doubled, deeply nested or not UTF-8, repeated keys, odd numbers, control
  characters in a name, and output to a full disk. Also demo/key_ring.stet, as a caller.
- Large drawings. A spiral or dashes of 500,000 lines took about 2 s, 36,000 lines through one point
  5 s, and 100,000 lines scribbled in a 7 mm square 7 s. The slowest was 100,000 flat outlines
  390 mm tall, at 12 s.
