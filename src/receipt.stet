// Lays a quote out for a member to read.
import printf
import unicode
import ./geometry { size_text }
import ./laser { Quote }

pub fn text(quote: Quote) -> Text {
  Quote { material, sheet_used, cut_length, seconds, minutes, cost } = quote
  times: List<List<Text>> = [
    ["Cutting", "{seconds.cutting} s"],
    ["Cornering", "{seconds.cornering} s"],
    ["Travel", "{seconds.travel} s"],
    ["Engraving", "{seconds.engraving} s"],
    ["Job time", "{seconds.total} s", "billed as {minutes.job} min"],
  ]

  costs: List<List<Text>> = [
    ["Machine time", "{cost.machine_time}", "{minutes.paid} min paid, {minutes.free} min free"],
    ["Sheet", "{cost.sheet}", size_text(sheet_used.width, sheet_used.height)],
    ["Tube wear", "{cost.tube_wear}", "{seconds.full_power} s at full power"],
    ["Total", "{cost.total}"],
  ]

  """
    Material: {printf.replace_control_chars(material)}
    Cuts: {cut_length.drawn} mm drawn, {cut_length.charged} mm without duplicates

    {unicode.format_table(times, [:left, :right])}
    {unicode.format_table(costs, [:left, :right])}
    Free minutes left: {minutes.free_left}

    """
}
