// What everyone looks like. A person and their shadow are drawn from the same outline, which stands
// on (0, 0). Each part of it runs clockwise, so that the parts fill as one shape, and none is wider
// than the shoulders, so that a shadow covers just the stretch of wall that the rules give it.
import ../people { Person }

const body = "M-22 0V-46Q-22 -61 -5 -63V-70H5V-63Q22 -61 22 -46V0Z"
pub const head_y = -80.0
pub const head_radius = 15.0

pub data Look { skin: Text, hair: Text, shirt: Text }

pub table look(person: Person) -> Look {
  :ada    => Look { skin: "#f6cfa8", hair: "#c2571f", shirt: "#4f9a8a" }
  :ben    => Look { skin: "#d9a274", hair: "#3f73b8", shirt: "#e08a3c" }
  :cleo   => Look { skin: "#9a6240", hair: "#2a1a16", shirt: "#e6b93f" }
  :dev    => Look { skin: "#c68a5a", hair: "#1f1a22", shirt: "#6aa84f" }
  :elif   => Look { skin: "#ecbf94", hair: "#5b3420", shirt: "#9a74c4" }
  :finn   => Look { skin: "#fbd9bb", hair: "#3f8f66", shirt: "#5d8fd0" }
  :gus    => Look { skin: "#b0754a", hair: "#4a2c1a", shirt: "#df7f6c" }
  :hana   => Look { skin: "#f3d2a6", hair: "#221c26", shirt: "#e58aa8" }
  :ms_owl => Look { skin: "#e8bd98", hair: "#2b2535", shirt: "#9c2742" }
}

// The hair or the hat, which is how one shadow is told from another.
pub fn hairdo(person: Person) -> Text {
  match person {
    :ada =>
      ball(0, -82, 16) + ball(-16, -71, 6) + ball(16, -71, 6) + ball(-16, -78, 5) + ball(16, -78, 5)
    :ben => "M-16 -84A16 16 0 0 1 15 -89L22 -87V-84Z" + ball(0, -100, 2)
    :cleo => ball(0, -86, 20)
    :dev => "M-16 -80L-19 -97L-11 -94L-9 -105L-2 -97L4 -107L8 -96L17 -101L16 -80Z"
    :elif => "M-18 -64V-82A18 17 0 0 1 18 -82V-64Z"
    :finn => "M-17 -84Q-15 -101 0 -101Q15 -101 17 -84Z" + ball(0, -105, 5)
    :gus => ball(-12, -88, 7) + ball(-5, -95, 7) + ball(5, -95, 7) + ball(12, -88, 7)
    :hana => ball(0, -82, 16) + ball(-13, -97, 7) + ball(13, -97, 7)
    :ms_owl => "M-14 -86V-98H14V-86ZM-22 -101L0 -109L22 -101L0 -93ZM19 -101H21L22 -86H18Z"
  }
}

pub fn outline(person: Person) -> Text { body + ball(0, -80, 15) + hairdo(person) }

fn ball(x: Int, y: Int, radius: Int) -> Text {
  half = "a{radius} {radius} 0 0 1"
  "M{x - radius} {y}{half} {2 * radius} 0{half} {-2 * radius} 0Z"
}

pub const star = "M0 -10L3 -3.6L10 -3L4.8 1.8L6.2 8.8L0 5.2L-6.2 8.8L-4.8 1.8L-10 -3L-3 -3.6Z"
pub const mortarboard = "M-10 -2L0 -7L10 -2L0 3ZM-6 2L0 5L6 2V6Q0 9 -6 6Z"
