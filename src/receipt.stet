// Lays a quote out for a member to read.
import printf
import unicode
import ./geometry { size_text }
import ./laser { Quote }
import ./timing { Engraved }

pub fn text(quote: Quote) -> Text {
  Quote { material, turned, sheet_used, cut_length, engraved, seconds, minutes, cost } = quote
  turned_line = if turned { "Turned a quarter turn to fit the bed\n" } else { "" }
  times: List<List<Text>> = [
    ["Cutting", "{seconds.cutting} s"],
    ["Cornering", "{seconds.cornering} s"],
    ["Travel", "{seconds.travel} s"],
    ["Engraving", "{seconds.engraving} s"],
    ["Job time", "{seconds.total} s", "billed as {minutes.job} min"],
  ]

  costs: List<List<Text>> = [
    ["Machine time", "{cost.machine_time}", "{minutes.paid} min paid, {minutes.free} min free"],
    ["Sheet", "{cost.sheet}", size_text(sheet_used.width, sheet_used.height)],
    ["Tube wear", "{cost.tube_wear}", "{seconds.full_power} s at full power"],
    ["Total", "{cost.total}"],
  ]

  """
    Material: {printf.replace_control_chars(material)}
    {turned_line}Cuts: {cut_length.drawn} mm drawn, {cut_length.charged} mm without duplicates
    {engraved_line(engraved)}
    {unicode.format_table(times, [:left, :right])}
    {unicode.format_table(costs, [:left, :right])}
    Free minutes left: {minutes.free_left}

    """
}

// Returns a whole line, or nothing if nothing is engraved.
fn engraved_line(engraved: Engraved) -> Text {
  Engraved { patches, rows } = engraved
  if patches == 0 { return "" }
  "Engraved: {counted(patches, "patch", "patches")}, {counted(rows, "row", "rows")}\n"
}

// Int.with_noun would add commas, which no other number on the receipt has.
fn counted(count: Int, one: Str, many: Str) -> Text {
  "{count} {if count == 1 { one } else { many }}"
}
