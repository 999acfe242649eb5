// A move as it's acted out: first the escapes, and then the swaps. The move itself is already made.
import math { pi }
import ./class { Class }
import ./report { Report }
import ./scene { Figure, Scene, Spot, blend }

const escape_seconds = 1.0
const swap_seconds = 0.75

pub data Replay { before: Class, after: Class, report: Report, seconds: F64 = 0.0 }

pub fn Replay.of(before: Class, after: Class) -> Replay {
  Replay { before, after, report: Report.of(before, after) }
}

pub fn Replay.swaps_start(self) -> F64 {
  if @report.escaped.is_empty() { 0.0 } else { escape_seconds }
}

pub fn Replay.length(self) -> F64 {
  @swaps_start() + (if @report.swaps.is_empty() { 0.0 } else { swap_seconds })
}

pub fn Replay.is_over(self) -> Bool { @seconds >= @length() }

pub fn Replay.scene(self, lamp: Spot) -> Scene {
  (first, last) = (Scene.of(@before, lamp), Scene.of(@after, lamp))
  escaping = (@seconds / escape_seconds).clamp(0.0, 1.0)
  swapping = ((@seconds - @swaps_start()) / swap_seconds).clamp(0.0, 1.0)
  figures = first.figures.map(from => {
    to = last.figures[from.shadow]
    part = if to.owner is none { escaping } else { swapping }
    if from.owner == to.owner { from } else { leaping(from, to, part) }
  })

  Scene { ..first, figures }
}

fn leaping(from: Figure, to: Figure, part: F64) -> Figure {
  eased = part * part * (3.0 - 2.0 * part)

  // The shadow that grows leaps the higher, so the two of a pair can be told apart as they cross.
  leap = (part * pi).sin() * (if to.scale > from.scale { 44.0 } else { 20.0 })
  Figure {
    shadow: from.shadow,
    owner: if part < 0.5 { from.owner } else { to.owner },
    foot: if to.owner is none { from.foot } else { from.foot.toward(to.foot, eased) },
    x: blend(from.x, to.x, eased),
    scale: blend(from.scale, to.scale, eased),
    lift: blend(from.lift, to.lift, eased) + leap,
    freedom: blend(from.freedom, to.freedom, eased),
  }
}
