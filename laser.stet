// What another Stet program imports. src/laser.stet has `quote`, and the claims about it.
pub module

import json
import ./src/billing
import ./src/drawings
import ./src/geometry
import ./src/laser as pricing
import ./src/makerspace
import ./src/reading
import ./src/refusals
import ./src/sheet
import ./src/timing

// What the space supplies.
pub type Space = makerspace.Space
pub type Material = makerspace.Material
pub type CutSettings = makerspace.CutSettings
pub type EngraveSettings = makerspace.EngraveSettings
pub type Dimensions = geometry.Dimensions

// What a member supplies.
pub type Drawing = drawings.Drawing
pub type CutLayer = drawings.CutLayer
pub type Area = drawings.Area
pub type Line = geometry.Line
pub type Arc = geometry.Arc
pub type Point = geometry.Point
pub type Outline = geometry.Outline

// What comes back.
pub type Quote = pricing.Quote
pub type Piece = sheet.Piece
pub type CutLengths = timing.CutLengths
pub type Engraved = timing.Engraved
pub type Times = timing.Times
pub type Minutes = billing.Minutes
pub type Cost = billing.Cost
pub type Refusal = refusals.Refusal
pub type Bounds = geometry.Bounds

// The numbers in those.
pub type Mm = geometry.Mm
pub type Coordinate = geometry.Coordinate
pub type Length = geometry.Length
pub type Reach = geometry.Reach
pub type Degrees = geometry.Degrees
pub type Angle = geometry.Angle
pub type Speed = makerspace.Speed
pub type Acceleration = makerspace.Acceleration
pub type Margin = makerspace.Margin
pub type Power = makerspace.Power
pub type Passes = makerspace.Passes
pub type Money = makerspace.Money
pub type Price = makerspace.Price
pub type Seconds = billing.Seconds
pub type JobSeconds = billing.JobSeconds
pub type Allowance = billing.Allowance

// Reads a drawing from JSON as the command does. Its numbers are rounded to three decimal places,
// and an exact half goes away from zero.
pub fn read_drawing(source: [u8]) -> Drawing fails json.Error { reading.drawing(source) }

// `free_minutes` is what the member has left. Nothing is stored, so a caller that runs the job
// should save the quote's `minutes.free_left`.
pub fn quote(space: Space, drawing: Drawing, material: Str, free_minutes: Allowance = 0) -> Quote
    fails Refusal {
  pricing.quote(space, drawing, material, free_minutes)
}
