// The gardens, in the order that they're played. A test checks that each can be won with three
// stars.
import ./flight { Flight }
import ./garden { Bough, Garden, Watcher }
import ./optics { Hue }
import ./plane { Spot }

pub const gardens: List<Garden> = [
  first_light,
  neighbor,
  hedge,
  long_day,
  west_wind,
  figure_of_eight,
]

fn through(guides: [(Int, Int)]) -> Flight { Flight { guides: guides.map(((x, y)) => Spot(x, y)) } }

fn admirer(name: Str, favorite: Hue, x: Int, y: Int) -> Watcher {
  Watcher { name, role: :admirer(favorite), perch: Spot(x, y) }
}

fn rival(name: Str, x: Int, y: Int) -> Watcher { Watcher { name, role: :rival, perch: Spot(x, y) } }

const left_loop = through([
  (370, 130), (235, 165), (215, 310), (320, 425), (450, 465),
  (570, 460), (680, 410), (735, 315), (700, 210), (550, 145),
])

const right_loop = through([
  (620, 130), (760, 160), (790, 300), (690, 420), (560, 462),
  (440, 462), (330, 420), (270, 330), (300, 220), (440, 150),
])

const long_swoop = through([
  (290, 120), (190, 170), (230, 320), (380, 440), (530, 490),
  (660, 480), (745, 410), (735, 310), (630, 215), (460, 145),
])

const steep_dive = through([
  (600, 110), (700, 150), (710, 310), (650, 440), (555, 492),
  (455, 486), (375, 425), (345, 325), (385, 215), (480, 135),
])

pub const single_loops = [left_loop, right_loop, long_swoop, steep_dive]

pub const double_swoop = through([
  (700, 140), (570, 200), (470, 400), (380, 465), (290, 450), (235, 375), (235, 260),
  (300, 140), (430, 200), (530, 400), (620, 465), (710, 450), (765, 375), (765, 260),
])

const first_light = Garden {
  name: "First Light",
  advice: "He flies by himself. When a sweeping heart reaches its admirer, hold Space or press the garden.",
  dives: 5,
  flight: left_loop,
  watchers: [
    admirer("Poppy", :orange, 110, 200),
    admirer("Fern", :green, 160, 410),
    admirer("Goldie", :gold, 890, 530),
  ],
}

const neighbor = Garden {
  name: "The Neighbor",
  haze: 0x5d7f58,
  advice: "A rival is watching. Keep your feathers folded while the fan is on him.",
  dives: 6,
  flight: right_loop,
  watchers: [
    admirer("Tansy", :gold, 100, 550),
    admirer("Ivy", :green, 810, 440),
    admirer("Clementine", :orange, 880, 190),
    rival("Rufus", 350, 540),
  ],
}

const hedge = Garden {
  name: "Behind the Hedge",
  haze: 0x37786b,
  advice: "Nobody sees through leaves. Flare while they hide you from a rival.",
  dives: 6,
  flight: long_swoop,
  watchers: [
    admirer("Saffron", :gold, 380, 235),
    admirer("Olive", :green, 150, 370),
    admirer("Bluebell", :blue, 220, 510),
    rival("Thorn", 100, 230),
    rival("Briar", 760, 550),
  ],
  boughs: [
    Bough { center: Spot(280, 210), radius: 40 },
    Bough { center: Spot(340, 490), radius: 34 },
    Bough { center: Spot(850, 400), radius: 38 },
  ],
}

const long_day = Garden {
  name: "The Long Day",
  haze: 0x6a6396,
  advice: "Red needs the sun behind her, and violet needs it opposite. Wait for the hour.",
  dives: 6,
  flight: steep_dive,
  watchers: [
    admirer("Ruby", :red, 270, 200),
    admirer("Primrose", :gold, 90, 400),
    admirer("Iris", :blue, 600, 250),
    admirer("Viola", :violet, 100, 550),
    rival("Rusty", 270, 540),
    rival("Flint", 910, 380),
  ],
  boughs: [
    Bough { center: Spot(800, 380), radius: 38 },
    Bough { center: Spot(520, 330), radius: 34 },
  ],
}

const west_wind = Garden {
  name: "West Wind",
  haze: 0x8a7150,
  advice: "The leaves are swaying, and cover comes and goes with them.",
  dives: 6,
  flight: left_loop,
  watchers: [
    admirer("Scarlet", :red, 90, 190),
    admirer("Honey", :gold, 870, 550),
    admirer("Sage", :green, 130, 470),
    admirer("Skye", :blue, 270, 510),
    rival("Gale", 90, 330),
    rival("Nettle", 630, 540),
  ],
  boughs: [
    Bough { center: Spot(170, 285), radius: 32, sway: 34 },
    Bough { center: Spot(750, 450), radius: 38, sway: 44 },
  ],
}

const figure_of_eight = Garden {
  name: "Figure of Eight",
  haze: 0x7d5373,
  advice: "He swoops twice in each dive, and three rivals are waiting for a slip.",
  dives: 7,
  flight: double_swoop,
  watchers: [
    admirer("Jade", :green, 500, 150),
    admirer("Indigo", :blue, 750, 550),
    admirer("Lilac", :violet, 150, 550),
    rival("Spike", 910, 500),
    rival("Burr", 130, 250),
    rival("Teasel", 480, 540),
  ],
  boughs: [
    Bough { center: Spot(670, 290), radius: 32, sway: 14 },
    Bough { center: Spot(100, 450), radius: 32, sway: 14 },
    Bough { center: Spot(620, 530), radius: 30, sway: 40 },
  ],
}
