// The folders that the commands are tested on. Each list has the editions of one volume.

// `slots` is how long its cycle is. Each file is a path and its contents.
pub data Tree { name: Text, block_size: Int = 256, slots: Int, files: List<(Text, Text)> }

// The afternoon's edition changes the warning, makes it normal and withdraws the map.
pub const day: List<Tree> = [
  Tree {
    name: "am",
    slots: 65,
    files: [
      ("URGENCY", "critical warn\nbackground map\n"),
      ("warn/storm", "Signal 2. ".repeat(30)),
      ("map", "~".repeat(3000)),
    ],
  },
  Tree { name: "pm", slots: 4, files: [("warn/storm", "Signal 4! ".repeat(30))] },
]

pub const virac = "Virac: go to the sports center before noon. No boats may leave the port. "
  + "Keep away from the shore.\n"

pub const virac_later = "Virac: the sports center is full, so go to the college. "
  + "No boats may leave. Keep away from the shore.\n"

const naga = "Naga: the coliseum is open. The river road is closed.\n"

pub fn tides(days: Size) -> Text {
  lines = List.filled_by(
    days,
    at => "Day {at + 1}: high tide at {at + 6}:10, low tide at {at + 12}:25.\n",
  )
  lines.join("")
}

// Three levels, in blocks so small that the top folder takes three pages.
pub const coast: List<Tree> = [
  Tree {
    name: "v",
    block_size: 100,
    slots: 35,
    files: [
      ("URGENCY", "critical warn\nbackground tides\n"),
      ("warn/b1", "DRILL. Signal No. 3 over Albay. Evacuate now.\n"),
      ("roads", "The river road is closed.\n"),
      ("tides", tides(7)),
    ],
  },
]

// A warning, Daraga's advisory, the tides and these other files, in tiny blocks.
fn region(name: Str, slots: Int, others: [(Text, Text)]) -> Tree {
  common: List<(Text, Text)> = [
    ("URGENCY", "critical warn\nbackground tides\n"),
    ("warn/b1", "DRILL. Signal No. 2 over Albay.\n"),
    (
      "towns/daraga",
      "Daraga: go to the north central school. Bring water and food for three days.\n",
    ),
    ("tides", tides(8)),
  ]

  Tree { name, block_size: 64, slots, files: common + others }
}

const bulletin = "DRILL. Signal No. 3 over Albay and Catanduanes.\n"

// Edition b adds a bulletin, which moves every town's advisory. Edition c also changes Virac's, and
// withdraws Naga's.
pub const typhoon: List<Tree> = [
  region("a", slots: 84, others: [("towns/naga", naga), ("towns/virac", virac)]),
  region("b", slots: 108, others: [
    ("towns/naga", naga),
    ("towns/virac", virac),
    ("warn/b2", bulletin),
  ]),
  region("c", slots: 132, others: [("towns/virac", virac_later), ("warn/b2", bulletin)]),
]

const key = "Signal No. 1 is the weakest.\n"

// Edition b adds a warning in a new folder, changes Virac's advisory and withdraws Naga's.
pub const surge: List<Tree> = [
  region("a", slots: 108, others: [("towns/naga", naga), ("towns/virac", virac), ("warnkey", key)]),
  region("b", slots: 130, others: [
    ("towns/virac", virac_later),
    ("warn/surge/albay", "DRILL. A surge of 3 m. Lumikas na ngayon."),
    ("warnkey", key),
  ]),
]

const shelter = "Sto. Niño school is open. Bring water and food for three days.\n"
const map = List.filled_by(12, row => "{"~".repeat(3 + row).pad_end(29, '.')}\n").join("")

const roads = "Closed: the Daraga bridge, the coast road to Tiwi, the river road at Guinobatan, "
  + "and every trail on Mayon.\n"

// In edition a, the shelter has 64 bytes, the roads 107 and the map 360. Edition b changes the
// warning, shortens the roads, and withdraws the map and the drill.
pub const albay: List<Tree> = [
  Tree {
    name: "a",
    block_size: 64,
    slots: 90,
    files: [
      ("URGENCY", "critical albay/warning\nbackground albay/map\n"),
      ("albay/warning", "DRILL. Signal No. 2 over Albay.\n"),
      ("albay/shelter", shelter),
      ("albay/map", map),
      ("albay/drill", ""),
      ("albay/roads", roads),
    ],
  },
  Tree {
    name: "b",
    block_size: 64,
    slots: 21,
    files: [
      ("URGENCY", "critical albay/warning\n"),
      ("albay/warning", "DRILL. Signal No. 4 over Albay.\n"),
      ("albay/shelter", shelter),
      ("albay/roads", "Every road is closed.\n"),
    ],
  },
]

// These two lists of paths have the same 32-bit digest, and the warnings' page has another number.
pub const twin_indexes: List<Tree> = [
  Tree {
    name: "c",
    slots: 5,
    files: [("warnings/typhoon.txt", "Prepare.\n"), ("bulletins/6903.txt", "")],
  },
  Tree {
    name: "d",
    slots: 5,
    files: [("warnings/typhoon.txt", "Evacuate now.\n"), ("weather/25894.txt", "")],
  },
]
