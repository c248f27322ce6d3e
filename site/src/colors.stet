// The colors that the canvases share. The rest of the page takes its colors from site/style.css,
// which repeats the hues', the solvents' and the pencil's, so change the two together.
import ./blends { Blend, Solvent }
import ./dyes { Hue }

pub data Color { red: Int, green: Int, blue: Int }

pub fn Color.css(self, opacity: F64 = 1.0) -> Text { "rgb({@red} {@green} {@blue} / {opacity})" }

pub table color_of(hue: Hue) -> Color {
  :pink   => Color { red: 232, green: 72, blue: 128 }
  :blue   => Color { red: 52, green: 124, blue: 214 }
  :yellow => Color { red: 244, green: 186, blue: 32 }
  :green  => Color { red: 40, green: 158, blue: 110 }
}

pub const undyed = Color { red: 253, green: 249, blue: 240 }
pub const black = Color { red: 23, green: 21, blue: 28 }
pub const pencil = Color { red: 66, green: 58, blue: 72 }
pub const murky_pink = Color { red: 190, green: 118, blue: 136 }

pub fn mix(colors: [Color]) -> Color {
  require not colors.is_empty()

  Color {
    red: colors.sum(color => color.red) / colors.size,
    green: colors.sum(color => color.green) / colors.size,
    blue: colors.sum(color => color.blue) / colors.size,
  }
}

table solvent_color(solvent: Solvent) -> Color {
  :water   => Color { red: 140, green: 210, blue: 232 }
  :vinegar => Color { red: 222, green: 164, blue: 96 }
  :spirit  => Color { red: 172, green: 146, blue: 228 }
}

pub fn tint_of(blend: Blend) -> Color {
  mix(
    Solvent.all.flat_map(solvent => List.filled(blend.measures_of(solvent), solvent_color(solvent)))
  )
}
