// The school week, in order. lessons.tests checks that each room is fair, and that its par is
// right.
import ./lesson { Lesson, back, door, front, hooks, middle, pupil, teacher, truant }
import ./room { Room }

pub const all: List<Lesson> = [
  Lesson {
    title: "Registration",
    note: "The shadow with the gold star wants out, but it can’t reach the door from Hana’s desk. Overlap it with another shadow, and the two swap owners.",
    par: 2,
    room: Room {
      seats: [
        pupil(:ada, 270, middle),
        teacher(400, back),
        pupil(:ben, 530, front),
        truant(:hana, 660, back),
      ],
      hooks: hooks([(210, 420), (350, 440), (540, 470)]),
      start: 2,
      door: door(850),
    },
  },
  Lesson {
    title: "Passing Notes",
    note: "One swap won’t do it. Pass the truant from desk to desk. Even Ms Owl’s desk can carry it for a while.",
    par: 3,
    room: Room {
      seats: [
        pupil(:finn, 370, middle),
        truant(:gus, 460, front),
        teacher(460, back),
        pupil(:hana, 750, back),
      ],
      hooks: hooks([(140, 400), (310, 470), (500, 450), (640, 430)]),
      start: 1,
      door: door(90),
    },
  },
  Lesson {
    title: "Teacher’s Pet",
    note: "The shadow in the mortarboard is Ms Owl’s. If it touches the door, the game is up, so get it to a safe desk first.",
    par: 3,
    room: Room {
      seats: [
        pupil(:elif, 290, back),
        pupil(:gus, 450, back),
        truant(:ada, 550, front),
        teacher(630, middle),
      ],
      hooks: hooks([(300, 420), (410, 460), (530, 470), (680, 440)]),
      start: 2,
      door: door(830),
    },
  },
  Lesson {
    title: "Three’s a Crowd",
    note: "Two shadows swap only if no third overlaps either of them. In a crowd, they all keep their owners.",
    par: 3,
    room: Room {
      seats: [
        pupil(:hana, 380, middle),
        pupil(:cleo, 470, back),
        truant(:ada, 510, front),
        pupil(:gus, 620, middle),
        teacher(760, back),
      ],
      hooks: hooks([(170, 420), (420, 390), (540, 470), (740, 440)]),
      start: 1,
      door: door(80),
    },
  },
  Lesson {
    title: "Excused",
    note: "An unmarked shadow may leave too. Its desk is then out of the game, and a crowd may become a pair.",
    par: 3,
    room: Room {
      seats: [
        pupil(:dev, 300, back),
        teacher(410, middle),
        pupil(:ben, 510, front),
        pupil(:elif, 600, back),
        truant(:gus, 650, front),
      ],
      hooks: hooks([(410, 440), (570, 470), (680, 390), (810, 400)]),
      start: 1,
      door: door(60),
    },
  },
  Lesson {
    title: "Double Maths",
    note: "There are two truants now. A desk that has lost its shadow can’t get another, so each needs its own way out.",
    par: 4,
    room: Room {
      seats: [
        pupil(:finn, 250, back),
        teacher(420, back),
        truant(:cleo, 500, front),
        truant(:dev, 520, back),
        pupil(:elif, 610, middle),
      ],
      hooks: hooks([(260, 390), (370, 400), (620, 470), (850, 450)]),
      start: 1,
      door: door(830),
    },
  },
]
