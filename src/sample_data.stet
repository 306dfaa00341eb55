// The members, pieces and jobs of a made-up cooperative.
import ../share/geometry { Rect }
import ../share/piece { PieceTitle, Side }
import ../share/posting { Note, RunLength, Title }
import ../share/sheet { Layout, Sheet }
import ./state { UserName }

pub table Member | full_name: UserName {
  ada            | "Ada Okafor"
  bram           | "Bram de Wit"
  celia          | "Celia Marsh"
  dov            | "Dov Perlman"
  esme           | "Esme Laurent"
  farid          | "Farid Haddad"
  greta          | "Greta Lindqvist"
  hiro           | "Hiro Tanabe"
  ines           | "Inês Carvalho"
}

pub table Design | title: PieceTitle        | width: Side | height: Side | may_turn: Bool {
  heron          | "Heron bookmark"         | 50          | 180          | false
  bindery        | "Bindery card"           | 85          | 55           | true
  poetry         | "Poetry night postcard"  | 148         | 105          | true
  ex_libris      | "Ex libris"              | 70          | 100          | false
  seeds          | "Seed packet tag"        | 45          | 90           | true
  zine_fair      | "Zine fair flyer"        | 105         | 148          | false
  gauge          | "Type gauge"             | 35          | 200          | true
  coaster        | "Ampersand coaster"      | 95          | 95           | false
  thanks         | "Thank-you note"         | 125         | 85           | true
  library        | "Library bookmark"       | 55          | 170          | true
  invitation     | "Open studio invitation" | 100         | 210          | true
}

// `plates_in` counts the days from today, so a job is in the past if that's negative.
pub data SampleJob {
  title: Title,
  note: Note = "",
  run_length: RunLength,
  plates_in: Int,
  sheet: Sheet,
}

pub const strip_beside = Layout {
  width: 640,
  height: 450,
  grain: :down,
  bleed: 3,
  cover: Rect { left: 15, top: 15, width: 400, height: 420 },
  spare: Rect { left: 425, top: 15, width: 200, height: 420 },
}

const strip_below = Layout {
  width: 520,
  height: 400,
  grain: :across,
  bleed: 3,
  cover: Rect { left: 15, top: 15, width: 490, height: 235 },
  spare: Rect { left: 15, top: 260, width: 490, height: 125 },
}

const corner = Layout {
  width: 700,
  height: 500,
  grain: :down,
  bleed: 2,
  cover: Rect { left: 15, top: 15, width: 410, height: 470 },
  spare: Rect { left: 435, top: 185, width: 250, height: 300 },
}

pub const jobs: List<SampleJob> = [
  SampleJob {
    title: "A Field Guide to Ditches",
    run_length: 1_200,
    plates_in: -61,
    sheet: Sheet {
      paper: "Munken Pure, 300 gsm",
      shade: :cream,
      inks: ["Black", "Green"],
      layout: strip_beside,
    },
  },
  SampleJob {
    title: "Bread and Bylaws",
    run_length: 800,
    plates_in: -40,
    sheet: Sheet {
      paper: "Recycled kraft, 280 gsm",
      shade: :kraft,
      inks: ["Warm Red", "Black"],
      layout: strip_below,
    },
  },
  SampleJob {
    title: "The Night Ferry",
    run_length: 2_000,
    plates_in: -12,
    sheet: Sheet {
      paper: "Invercote G, 260 gsm",
      shade: :white,
      inks: ["Reflex Blue", "Orange", "Teal"],
      layout: corner,
    },
  },
  SampleJob {
    title: "Salt Roads",
    note: "Uncoated, so go easy on heavy solids. Winners, please send me your PDFs the same evening.",
    run_length: 1_500,
    plates_in: 3,
    sheet: Sheet {
      paper: "Colorplan Natural, 270 gsm",
      shade: :cream,
      inks: ["Teal", "Warm Red", "Black"],
      layout: strip_beside,
    },
  },
  SampleJob {
    title: "Letters to a Young Compositor",
    run_length: 600,
    plates_in: 11,
    sheet: Sheet {
      paper: "Gmund Rose, 300 gsm",
      shade: :blush,
      inks: ["Violet", "Gold"],
      layout: strip_below,
    },
  },
]
