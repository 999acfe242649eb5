// The school week, in order. lessons.tests checks each par, and fairness.tests each room.
import ./puzzle { Puzzle, back, door, front, hooks, middle, pupil, teacher, truant }
import ./room { Room }

pub const days: List<Text> = ["Monday", "Tuesday", "Wednesday", "Thursday", "Friday"]
pub const per_day = 3

pub const all: List<Puzzle> = [
  Puzzle {
    title: "Registration",
    note: "The shadow with the gold star wants out, but it can’t reach the door from Hana’s desk. Overlap it with another shadow, and the two swap owners.",
    par: 2,
    room: Room {
      seats: [
        pupil(:ada, 270, middle),
        teacher(400, back),
        pupil(:ben, 530, front),
        truant(:hana, 660, back),
      ],
      hooks: hooks([(210, 420), (350, 440), (540, 470)]),
      start: 2,
      door: door(850),
    },
  },
  Puzzle {
    title: "Passing Notes",
    note: "One swap won’t do it. Pass the truant from desk to desk. Even Ms Owl’s desk can carry it for a while.",
    par: 3,
    room: Room {
      seats: [
        pupil(:finn, 370, middle),
        truant(:gus, 460, front),
        teacher(460, back),
        pupil(:hana, 750, back),
      ],
      hooks: hooks([(140, 400), (310, 470), (500, 450), (640, 430)]),
      start: 1,
      door: door(90),
    },
  },
  Puzzle {
    title: "Teacher’s Pet",
    note: "The shadow in the mortarboard is Ms Owl’s. If it touches the door, the game is up, so get it to a safe desk first.",
    par: 3,
    room: Room {
      seats: [
        pupil(:elif, 290, back),
        pupil(:gus, 450, back),
        truant(:ada, 550, front),
        teacher(630, middle),
      ],
      hooks: hooks([(300, 420), (410, 460), (530, 470), (680, 440)]),
      start: 2,
      door: door(830),
    },
  },
  Puzzle {
    title: "Three’s a Crowd",
    note: "Two shadows swap only if no third overlaps either of them. In a crowd, they all keep their owners.",
    par: 3,
    room: Room {
      seats: [
        pupil(:hana, 380, middle),
        pupil(:cleo, 470, back),
        truant(:ada, 510, front),
        pupil(:gus, 620, middle),
        teacher(760, back),
      ],
      hooks: hooks([(170, 420), (420, 400), (540, 470), (740, 440)]),
      start: 1,
      door: door(80),
    },
  },
  Puzzle {
    title: "Excused",
    note: "An unmarked shadow may leave too. Its desk is then out of the game, and a crowd may become a pair.",
    par: 3,
    room: Room {
      seats: [
        pupil(:dev, 300, back),
        teacher(410, middle),
        pupil(:ben, 510, front),
        pupil(:elif, 600, back),
        truant(:gus, 650, front),
      ],
      hooks: hooks([(410, 440), (570, 470), (680, 390), (810, 400)]),
      start: 1,
      door: door(60),
    },
  },
  Puzzle {
    title: "Double Maths",
    note: "There are two truants now. A desk that has lost its shadow can’t get another, so each needs its own way out.",
    par: 4,
    room: Room {
      seats: [
        pupil(:finn, 250, back),
        teacher(420, back),
        truant(:cleo, 500, front),
        truant(:dev, 520, back),
        pupil(:elif, 610, middle),
      ],
      hooks: hooks([(260, 390), (370, 400), (620, 470), (850, 450)]),
      start: 1,
      door: door(830),
    },
  },
  Puzzle {
    title: "Geography",
    note: "In this room the door isn’t at the end of the wall, so shadows come at it from both sides. Look before you hang the lamp.",
    par: 5,
    room: Room {
      seats: [
        pupil(:dev, 250, back),
        teacher(430, middle),
        truant(:hana, 520, front),
        pupil(:gus, 520, back),
        pupil(:elif, 710, back),
      ],
      hooks: hooks([(150, 450), (350, 430), (530, 390), (840, 400)]),
      start: 1,
      door: door(320),
    },
  },
  Puzzle {
    title: "One at a Time",
    note: "These two needn’t leave together. See where each hook sends Ms Owl’s shadow before you choose who goes first.",
    par: 5,
    room: Room {
      seats: [
        teacher(300, back),
        truant(:ada, 380, middle),
        truant(:elif, 460, back),
        pupil(:gus, 500, front),
        pupil(:finn, 710, back),
      ],
      hooks: hooks([(170, 420), (410, 390), (550, 430), (700, 440), (860, 470)]),
      start: 1,
      door: door(80),
    },
  },
  Puzzle {
    title: "Drama",
    note: "There are six desks now, and some hooks make two swaps at once. Keep an eye on the pair that you didn’t mean.",
    par: 6,
    room: Room {
      seats: [
        pupil(:elif, 220, back),
        truant(:ada, 380, middle),
        pupil(:finn, 500, front),
        truant(:gus, 520, back),
        pupil(:dev, 620, front),
        teacher(750, back),
      ],
      hooks: hooks([(320, 470), (440, 440), (540, 410), (660, 400), (830, 450)]),
      start: 3,
      door: door(630),
    },
  },
  Puzzle {
    title: "Fire Drill",
    note: "One move would get both truants out, and Ms Owl’s shadow with them. Line everyone up properly first.",
    par: 6,
    room: Room {
      seats: [
        truant(:cleo, 300, back),
        truant(:dev, 390, middle),
        pupil(:gus, 470, back),
        teacher(510, front),
        pupil(:hana, 610, middle),
        pupil(:ada, 770, back),
      ],
      hooks: hooks([(220, 430), (360, 450), (460, 400), (680, 420), (810, 410)]),
      start: 2,
      door: door(40),
    },
  },
  Puzzle {
    title: "Country Dancing",
    note: "Go back and forth between two hooks, and the shadows circle round the room. The trick is knowing when to stop.",
    par: 7,
    room: Room {
      seats: [
        pupil(:ben, 250, back),
        teacher(340, middle),
        truant(:ada, 420, front),
        truant(:cleo, 500, back),
        pupil(:gus, 540, front),
        pupil(:finn, 730, back),
      ],
      hooks: hooks([(140, 460), (320, 470), (440, 450), (540, 410), (650, 420)]),
      start: 2,
      door: door(50),
    },
  },
  Puzzle {
    title: "Long Division",
    note: "There’s only one truant, and the door is one move away. So why is the par seven?",
    par: 7,
    room: Room {
      seats: [
        teacher(320, middle),
        pupil(:gus, 400, back),
        truant(:dev, 420, front),
        pupil(:ben, 530, front),
        pupil(:ada, 620, back),
        pupil(:hana, 760, back),
      ],
      hooks: hooks([(150, 440), (260, 410), (360, 390), (570, 460), (700, 450)]),
      start: 3,
      door: door(20),
    },
  },
  Puzzle {
    title: "Assembly",
    note: "It’s a full house, with the door in the thick of it. A desk that loses its shadow can’t pass anything on.",
    par: 8,
    room: Room {
      seats: [
        pupil(:dev, 170, back),
        truant(:elif, 300, back),
        pupil(:cleo, 340, front),
        truant(:gus, 420, back),
        pupil(:hana, 500, front),
        teacher(640, middle),
        pupil(:ben, 760, back),
      ],
      hooks: hooks([(160, 430), (260, 470), (360, 450), (510, 440), (610, 460)]),
      start: 3,
      door: door(570),
    },
  },
  Puzzle {
    title: "Musical Chairs",
    note: "Some hooks here make three swaps at once. Work backward from the desks that can reach the door.",
    par: 10,
    room: Room {
      seats: [
        teacher(260, back),
        pupil(:dev, 400, back),
        pupil(:ben, 430, front),
        truant(:gus, 530, front),
        truant(:hana, 540, back),
        pupil(:finn, 620, middle),
        pupil(:elif, 700, back),
      ],
      hooks: hooks([(240, 400), (350, 470), (470, 410), (590, 440), (810, 460)]),
      start: 1,
      door: door(840),
    },
  },
  Puzzle {
    title: "The Last Bell",
    note: "Three truants are all that stand between you and the weekend. Leave none of them behind.",
    par: 11,
    room: Room {
      seats: [
        truant(:dev, 240, back),
        truant(:gus, 320, middle),
        pupil(:cleo, 400, back),
        pupil(:ada, 430, front),
        teacher(530, front),
        pupil(:finn, 570, back),
        truant(:elif, 780, back),
      ],
      hooks: hooks([(140, 450), (260, 440), (360, 400), (490, 420), (650, 410)]),
      start: 2,
      door: door(20),
    },
  },
]
