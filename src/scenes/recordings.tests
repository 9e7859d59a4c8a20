// Made-up recordings, for the tests that run whole commands.
import json { Json }

// In `pixels`, each word is a row, and each character is a gray pixel.
pub data Screen {
  name: Text,
  pixels: Text,
  features: List<Text> = [],
  required: Bool = false,
  ending: Bool = false,
  buttons: List<Button> = [],
}

pub data Button is Json {
  role: Text,
  label: Text,
  to: Text?,
  x: Int,
  y: Int,
  width: Int,
  height: Int,
}

// A button in the top row. Of two at the same place, the later covers the earlier.
pub fn button(role: Text, label: Text, to: Text?, x: Int, width: Int = 1) -> Button {
  Button { role, label, to, x, y: 0, width, height: 1 }
}

// The pixels of a row of 8x8 squares, cut off at `width`. Each has its letter's gray over that of
// ".", as a checkerboard, or for a capital in an irregular pattern of its own.
pub fn squares(letters: Str, width: Size? = none) -> Text {
  var pixels = ""
  for y in 0..8 {
    for x in 0..(width else (8 * letters.size)) {
      bits = patterns.get(letters[x / 8]) else checkerboard
      pixels.push(if ((bits >> (63 - 8 * y - x % 8)) & 1) == 1 { letters[x / 8] } else { '.' })
    }

    pixels.push(' ')
  }

  pixels
}

// A pattern has a bit for each pixel of a square.
const checkerboard: u64 = 0xaa55aa55aa55aa55

const patterns: Map<u8, u64> = Map.of_pairs([
  ('B', 0xe4e6bc6b0cc56ffb),
  ('C', 0xccd5e12f294287bd),
  ('D', 0xa639d8db9a55f7f3),
  ('E', 0x65527bda90077065),
  ('F', 0xe8ba27dbd65d3fd1),
  ('I', 0x607591368fc28021),
  ('J', 0x8dd72b6c2d7e735b),
  ('M', 0x7e837c438369d8b8),
  ('P', 0x4825e903367ab8d1),
  ('Q', 0x8396966e5aab8ced),
  ('S', 0x02251f53703a52cb),
  ('T', 0x2e465deee3455284),
  ('U', 0xa1553f1089bfe7ba),
  ('X', 0xb27076f455dcc34f),
])

// The same pixels, but for a "#" at one point.
fn with_speck(pixels: Str, x: Int, y: Int) -> Text {
  at = y * (pixels.cut(' ').0.size + 1) + x
  "{pixels[..at]}#{pixels[at + 1..]}"
}

pub fn ppm_of(pixels: Str) -> List<u8> {
  rows = pixels.words().list()
  samples = rows.join("").bytes.flat_map(gray => List.filled(3, gray))
  concat(["P6\n{rows[0].size} {rows.size}\n255\n", samples])
}

// The files of the folder crm. A picture is named after the first screen that shows it.
pub fn files_of(screens: [Screen]) -> List<(Text, List<u8>)> {
  var pictures = Map<Text, Text>(), entries = List<Text>()
  for screen in screens {
    picture = pictures.get_or_insert(screen.pixels, "{screen.name}.ppm")
    entries.push(
      json.object()
        .put("name", screen.name)
        .put("picture", picture)
        .put("features", screen.features)
        .put("required", screen.required)
        .put("ending", screen.ending)
        .put("buttons", screen.buttons)
        .finish()
    )
  }

  var files = pictures.map((pixels, name) => ("crm/{name}", ppm_of(pixels)))
  files.push(("crm/tour.json", concat([`{"screens":[`, entries.join(","), "]}"])))
  files
}

// Most tests use this one. "plans" is a small change to "billing", which also shows a secret, in
// the gray "$".
pub const simple: List<Screen> = [home, billing, plans, done, help]

pub const home = Screen {
  name: "home",
  pixels: "h".repeat(66),
  buttons: [button("next", "Next", "billing", 0), button("link", "Help", "help", 1)],
}

pub const billing = Screen {
  name: "billing",
  pixels: "b".repeat(64) + "$b",
  features: ["billing"],
  buttons: [button("next", "Next", "plans", 0)],
}

pub const plans = Screen {
  name: "plans",
  pixels: "b".repeat(64) + "pb",
  features: ["plans"],
  buttons: [
    button("back", "Back", "billing", 0),
    button("link", "Invoices", "billing", 1),
    button("link", "Sign up", "done", 2),
  ],
}

pub const done = Screen { name: "done", pixels: home.pixels, required: true, ending: true }

pub const help = Screen {
  name: "help",
  pixels: home.pixels,
  buttons: [button("link", "Pay", "billing", 0)],
}

// Three dialogs over the billing page.
pub const dialogs: List<Screen> = [
  Screen {
    name: "home",
    pixels: squares("m..........."),
    buttons: [
      button("link", "Acme's prices", "billing", 8),
      button("link", "Help", none, 16),
      button("next", "Next", "teaser", 0),
    ],
  },
  Screen {
    name: "teaser",
    pixels: squares("mtutututnutu"),
    buttons: [button("next", "On to billing", "billing", 0)],
  },
  Screen {
    name: "billing",
    pixels: squares("mabcfghinopq"),
    features: ["billing"],
    buttons: [button("next", "Next", "upgrade", 0), button("back", "Back", "teaser", 8)],
  },
  Screen {
    name: "upgrade",
    pixels: squares("mabcfghinddq"),
    buttons: [
      button("back", "Back to billing", "billing", 8),
      button("next", "Next", "confirm", 0),
    ],
  },
  Screen {
    name: "confirm",
    pixels: with_speck(squares("mabcfghinddq"), 75, 3),
    buttons: [button("next", "Next", "sign-up", 0)],
  },
  Screen { name: "sign-up", pixels: squares("m..........."), required: true, ending: true },
]

// Pictures of 12x9, which have a whole square and three smaller ones.
pub const ragged: List<Screen> = [
  Screen {
    name: "home",
    pixels: squares("..", 12) + "............",
    buttons: [button("next", "Next", "plans", 0)],
  },
  Screen {
    name: "plans",
    pixels: squares("ab", 12) + "GGGGGGGGd.d.",
    features: ["billing"],
    buttons: [button("next", "Next", "invoice", 0)],
  },
  Screen {
    name: "invoice",
    pixels: squares("eb", 12) + "f.f.f.f.d.d.",
    features: ["billing"],
    buttons: [button("next", "Next", "edge", 0)],
  },
  Screen {
    name: "edge",
    pixels: squares(".b", 12) + "........d.d.",
    buttons: [button("next", "Next", "near", 0)],
  },
  Screen {
    name: "near",
    pixels: with_speck(squares("a.", 12), 0, 7) + "GGGGGGGG....",
    buttons: [button("next", "Next", "more", 0)],
  },
  Screen {
    name: "more",
    pixels: squares("e.", 12) + "f.f.f.f.d.d.",
    buttons: [button("next", "Next", "chart", 0)],
  },
  Screen {
    name: "chart",
    pixels: squares("wx", 12) + "y.y.y.y.z.z.",
    features: ["reports"],
    buttons: [button("next", "Next", "end", 0)],
  },
  Screen { name: "end", pixels: squares("..", 12) + "............", ending: true },
]

// Only links lead on from billing, and only a covered button leads to draft.
pub const unfinished: List<Screen> = [
  Screen {
    name: "home",
    pixels: squares("M..."),
    buttons: [
      button("link", "Old tour", "draft", 0),
      button("link", "Billing", "billing", 8),
      button("next", "Next", "contacts", 0),
    ],
  },
  Screen {
    name: "contacts",
    pixels: squares("MCD."),
    buttons: [button("back", "Back", "home", 8), button("next", "Next", "billing", 0)],
  },
  Screen {
    name: "billing",
    pixels: squares("MBEF"),
    features: ["billing"],
    buttons: [
      button("back", "Back", "contacts", 8),
      button("link", "Tax help", "tax-help", 16),
      button("next", "Next", "invoice", 0),
    ],
  },
  Screen {
    name: "tax-help",
    pixels: squares("MBTT"),
    buttons: [button("back", "Back", "billing", 8)],
  },
  Screen {
    name: "invoice",
    pixels: squares("MIJF"),
    features: ["billing"],
    buttons: [button("back", "Back", "billing", 8), button("link", "Upgrade", "upgrade", 16)],
  },
  Screen {
    name: "upgrade",
    pixels: squares("MIJU"),
    buttons: [button("back", "Back", "invoice", 8), button("next", "Next", "plans", 0)],
  },
  Screen {
    name: "plans",
    pixels: squares("MPQU"),
    buttons: [
      button("back", "Back", "upgrade", 8),
      button("link", "See billing", "billing", 16),
      button("next", "Next", "sign-up", 0),
    ],
  },
  Screen { name: "sign-up", pixels: squares("M..S"), required: true, ending: true },
  Screen {
    name: "draft",
    pixels: squares("MCDX"),
    buttons: [button("next", "Next", "contacts", 0)],
  },
]

// The recording that's trimmed for Acme and Zenith. Help shows a square of billing.
pub const clients: List<Screen> = [
  Screen {
    name: "home",
    pixels: "abababaacdcdcdccefefefee babababadcdcdcdcfefefefe ".repeat(4),
    buttons: [
      button("link", "Help", "help", 0),
      button("link", "Reports", "reports", 8),
      button("next", "Next", "billing", 16),
    ],
  },
  Screen {
    name: "billing",
    pixels: "abababaaghghghggijijijii babababahghghghgjijijiji ".repeat(4),
    features: ["billing"],
    buttons: [button("back", "Back", "home", 0), button("next", "Next", "plans", 16)],
  },
  Screen {
    name: "help",
    pixels: "abababaaghghghggklklklkk babababahghghghglklklklk ".repeat(4),
    buttons: [button("link", "See billing", "billing", 8)],
  },
  Screen {
    name: "reports",
    pixels: "abababaamnmnmnmmopopopoo babababanmnmnmnmpopopopo ".repeat(4),
    features: ["reports"],
    buttons: [button("back", "Back", "home", 0)],
  },
  Screen {
    name: "plans",
    pixels: "abababaaqrqrqrqqstststss babababarqrqrqrqtstststs ".repeat(4),
    features: ["plans"],
    buttons: [button("back", "Back", "billing", 0), button("link", "Buy", "sign-up", 16)],
  },
  Screen {
    name: "sign-up",
    pixels: "abababaauvuvuvuuwxwxwxww babababavuvuvuvuxwxwxwxw ".repeat(4),
    required: true,
    ending: true,
  },
]

// The master demo's recording, whose pictures have nothing in common.
pub const master: List<Screen> = [
  Screen {
    name: "home",
    pixels: "hfeccafhbfagchgc cdabcbgbeddgbedg efadagaghcadgbab ddfabcabhdgbgdbc "
      + "caaeceabgdcafbfb fhdgdagfagbddhef beebaagghfdbgdbg ffceceaacecbcaaa",
    buttons: [
      button("link", "Billing", "billing", 0),
      button("link", "Reports", "reports", 4),
      button("next", "Next", "billing", 8),
    ],
  },
  Screen {
    name: "billing",
    pixels: "hdgeafechecbebbg hcgcehfbaeccbcda dchhgbchebagebeb dcbbhhahaafdhdfh "
      + "dabaggbbdacbbafh habfbfahhcghcbfd hcddbbabbbfbahdf bdaedaheabgaehfd",
    features: ["billing"],
    buttons: [button("back", "Back", "home", 0), button("next", "Next", "reports", 8)],
  },
  Screen {
    name: "reports",
    pixels: "aeceacfgaebafhdg fhfggdbeehhhhgcf gafbcfaddfcbfhgd fbaghdfbhaedbdaf "
      + "abcfcbgggcffedfg cccaeaehgbeechhd cfcfaefacbhcfdcg ddgaafhfafghgdbc",
    features: ["reports"],
    buttons: [button("back", "Back", "billing", 0), button("next", "Next", "sign-up", 8)],
  },
  Screen {
    name: "sign-up",
    pixels: "bfedhcafdcaadfec fegabgdhhafccdgc gagceghcbheeffad ahebdadhbeeedacg "
      + "efffcacdbadaehff bbggcadcgfdfgacf eheeggbafdgefhfb gcbbfghaegbgedhc",
    required: true,
    ending: true,
    buttons: [button("back", "Back", "reports", 0)],
  },
]

// Billing forks to two plans, one of which has an = in its name. Help and faq lead only to each
// other.
pub const forked: List<Screen> = [
  Screen {
    name: "home",
    pixels: squares("ma"),
    buttons: [button("link", "Help", "help", 8), button("next", "Next", "billing", 0)],
  },
  Screen {
    name: "billing",
    pixels: squares("mb"),
    features: ["billing"],
    buttons: [button("next", "Pro", "plan=pro", 0), button("next", "Basic", "basic", 8)],
  },
  Screen { name: "basic", pixels: squares("mc"), buttons: [button("next", "Next", "sign-up", 0)] },
  Screen {
    name: "plan=pro",
    pixels: squares("md"),
    buttons: [button("next", "Next", "sign-up", 0)],
  },
  Screen { name: "help", pixels: squares("me"), buttons: [button("link", "More", "faq", 0)] },
  Screen { name: "faq", pixels: squares("mf"), buttons: [button("back", "Back", "help", 0)] },
  Screen { name: "sign-up", pixels: squares("mg"), required: true, ending: true },
]
