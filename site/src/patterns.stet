// The sewing pattern for each thing on the line, as SVG paths in a square of 100 units.
import ./garments { Garment }

// The outline is filled with a garment's first hue, and the motif and the trim with the next two.
// Both are cut off at the outline. The seams are drawn as lines.
pub data Pattern { outline: Text, motif: Text, trim: Text, seams: Text }

pub fn pattern_of(garment: Garment) -> Pattern {
  match garment {
    :ankle_sock => Pattern {
      outline: "M32 6H64V40Q64 48 71 52L86 61Q96 68 91 78Q86 87 74 82L41 66Q29 59 32 46Z",
      motif: dot(30, 60, 16) + dot(90, 78, 18),
      trim: band(6, 13),
      seams: ribbing(32, 64, 6, 13),
    }
    :t_shirt => Pattern {
      outline: "M36 6Q50 20 64 6L80 11L97 34L83 45L75 37V86Q50 90 25 86V37L17 45L3 34L20 11Z",
      motif: "M0 0H26L25 50H0ZM74 0H100V50H75ZM50 33L54 44H66L56 51L60 63L50 56L40 63L44 51L34 44H46Z",
      trim: "M30 4Q50 34 70 4Z" + band(79, 12),
      seams: "M25 37L26 10M75 37L74 10",
    }
    :mitten => Pattern {
      outline: "M36 6H67V26Q75 40 75 62Q75 88 54 88Q37 88 35 68Q26 77 18 70Q13 62 20 54L33 38L36 26Z",
      motif: zigzag(40) + zigzag(62),
      trim: band(6, 19),
      seams: ribbing(36, 67, 6, 19) + "M35 68Q35 60 38 55",
    }
    :rugby_sock => Pattern {
      outline: "M34 6H61V62Q61 68 67 72L79 79Q88 85 83 93Q78 99 68 95L42 83Q31 77 35 65Q31 36 34 6Z",
      motif: band(24, 8) + band(40, 8) + band(56, 8) + dot(85, 93, 16),
      trim: band(6, 11),
      seams: ribbing(34, 61, 6, 11),
    }
    :shorts => Pattern {
      outline: "M20 6H80L93 72L58 78L50 44L42 78L7 72Z",
      motif: "M27 6H35L26 80H16ZM73 6H65L74 80H84Z",
      trim: band(6, 11) + "M0 64L46 72V90H0ZM100 64L54 72V90H100Z",
      seams: ribbing(20, 80, 6, 11) + "M50 17V44",
    }
    :scarf => Pattern {
      outline: "M27 6H73Q78 40 76 72H53L50 28L48 88H24Q29 50 27 6Z",
      motif: band(18, 9) + band(38, 9) + band(58, 9) + band(76, 7),
      trim: "M35 0H39L37 100H33ZM61 0H65L68 100H64Z",
      seams: ribbing(22, 50, 88, 8) + ribbing(51, 79, 72, 8) + "M50 28L47 6",
    }
    :bed_sock => Pattern {
      outline: "M36 6H76V23H73V58Q77 73 64 80L37 93Q22 98 16 86Q12 75 23 68L35 60Q39 57 39 50V23H36Z",
      motif: dot(49, 33, 5)
        + dot(66, 41, 5)
        + dot(51, 51, 5)
        + dot(64, 64, 5)
        + dot(44, 71, 5)
        + dot(28, 82, 5),
      trim: band(6, 17),
      seams: ribbing(36, 76, 6, 17),
    }
    :bobble_hat => Pattern {
      outline: "M18 66Q16 30 43 26A11 11 0 1 1 57 26Q84 30 82 66H86V82Q50 88 14 82V66Z",
      motif: zigzag(44) + dot(50, 14, 13),
      trim: band(66, 24),
      seams: ribbing(14, 86, 66, 17),
    }
  }
}

// The stain is on a pillowcase that used to be white.
pub const pillowcase = "M14 6Q50 10 86 6Q84 48 88 90Q50 85 12 90Q16 48 14 6Z"

fn band(top: Int, height: Int) -> Text { "M0 {top}H100v{height}H0Z" }

fn dot(x: Int, y: Int, radius: Int) -> Text {
  half = "a{radius} {radius} 0 0 1"
  "M{x - radius} {y}{half} {2 * radius} 0{half} {-2 * radius} 0Z"
}

fn zigzag(top: Int) -> Text {
  "M2 {top}" + "l8 7l8 -7".repeat(6) + "v8" + "l-8 7l-8 -7".repeat(6) + "Z"
}

fn ribbing(left: Int, right: Int, top: Int, height: Int) -> Text {
  var path = ""
  for x in left + 4..right - 1 by 4 { path.add("M{x} {top}v{height}") }
  path
}
