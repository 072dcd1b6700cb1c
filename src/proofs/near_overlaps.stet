// Why trimming loses and adds nothing. Each piece of a line has both its ends beside that line, and
// stands for the stretch between them. Any spot that no piece stands for is near a cut that's kept.
part of near_overlaps

// A line is measured in as many steps as this.
spec fn all_steps(line: Line) -> Int {
  opaque

  claim result >= 0 and (result == 0) == (line.from == line.to)

  line.squared_length()
}

spec fn steps_along(point: Point, line: Line) -> Int {
  opaque

  min(max(line.position_of(point), 0), all_steps(line))
}

spec fn is_beside(point: Point, line: Line, microns: Int) -> Bool {
  nearness.is_beside(point, line, steps_along(point, line), all_steps(line), microns)
}

spec fn shadow(piece: Line, line: Line) -> Shadow {
  Shadow {
    from: steps_along(piece.from, line),
    to: steps_along(piece.to, line),
    whole: all_steps(line),
  }
}

spec fn is_piece(piece: Line, line: Line) -> Bool {
  line.from != line.to
    and piece.from != piece.to
    and is_beside(piece.from, line, 30)
    and is_beside(piece.to, line, 30)
}

spec fn are_pieces(pieces: [Line], line: Line) -> Bool {
  every piece in pieces { is_piece(piece, line) }
}

spec fn stands_for(piece: Line, line: Line, along: Fraction) -> Bool {
  nearness.is_in(along, shadow(piece, line))
}

spec fn any_stands_for(pieces: [Line], line: Line, along: Fraction) -> Bool {
  pieces.any(piece => stands_for(piece, line, along))
}

spec fn accounts_for(pieces: [Line], line: Line, kept: [Line]) -> Bool {
  are_pieces(pieces, line) and every along: Fraction {
    any_stands_for(pieces, line, along) or is_reached(spot_at(line, along), kept, 120)
  }
}

spec fn are_kept(pieces: [Line], kept: [Line]) -> Bool {
  every piece in pieces { kept.has(piece) }
}

// Whether all that's gone from the pieces is near one of the cuts.
spec fn is_trimmed(before: [Line], after: [Line], line: Line, cuts: [Line]) -> Bool {
  are_pieces(after, line) and every along: Fraction {
    if any_stands_for(before, line, along) {
      any_stands_for(after, line, along) or is_reached(spot_at(line, along), cuts, 120)
    }
  }
}

proof fn whole_line_is_a_piece(line: Line, pieces: [Line], kept: [Line]) {
  require line.from != line.to, pieces == [line]

  claim accounts_for(pieces, line, kept)

  prove steps_along(line.from, line) == 0 and steps_along(line.to, line) == all_steps(line)
}

proof fn pieces_run_near(pieces: [Line], line: Line, lines: [Line]) {
  require are_pieces(pieces, line), lines.has(line)

  claim every piece in pieces { runs_near(piece, lines, 30) } by {
    nearness.piece_runs_near(piece, shadow(piece, line), line, 30)
  }
}

proof fn kept_pieces_account(pieces: [Line], line: Line, before: [Line], after: [Line]) {
  require accounts_for(pieces, line, before), after == before + pieces

  claim accounts_for([], line, after)

  prove every along: Fraction { is_reached(spot_at(line, along), after, 120) } by {
    if pieces.first_where(piece => stands_for(piece, line, along)) is some(piece) {
      nearness.shadow_is_close(piece, shadow(piece, line), line, 30, along)
    }
  }
}

proof fn dropped_stretch_is_near(from: Point, to: Point, line: Line, cut: Line) {
  spec dropped = Line { from, to }

  require is_beside(from, line, 30), is_beside(to, line, 30)
  require is_beside(from, cut, 90), is_beside(to, cut, 90), cut.from != cut.to

  claim every along: Fraction {
    if stands_for(dropped, line, along) { passes_near(cut, spot_at(line, along), 120) }
  } by {
    nearness.shadow_is_close(dropped, shadow(dropped, line), line, 30, along)
    nearness.piece_runs_near(dropped, shadow(dropped, cut), cut, 90)
  }
}
