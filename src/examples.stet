// Finished scenarios that an instructor can start from. They stay on the server, since anything in
// share/ or site/ is sent to trainees too.
import ../share/plan { Brief, Depot, FieldReport, HiddenWeek, Plan, Quantity, Scoring, Supply }

pub type Example = flood | cholera

pub table Example.plan(self) -> Plan {
  :flood   => flood
  :cholera => cholera
}

fn week(demand: Quantity, report: FieldReport) -> HiddenWeek { HiddenWeek { demand, report } }

const flood = Plan {
  brief: Brief {
    title: "Floods in the Maren Delta",
    story: "The Maren has burst its banks, and your 60-bed field hospital stands on the only dry ground for miles. Gloves come by road from the coast, and are kept in a single container. In an ordinary week the wards use about 40 boxes.",
    supply: Supply { name: "Examination gloves", unit: "box", units: "boxes" },
    depot: Depot { storage_limit: 160, opening_stock: 100, delay: 2 },
    scoring: Scoring {
      starting_points: 1_000,
      per_unit_short: 2,
      per_unit_lost: 1,
      per_week_rewound: 20,
    },
  },
  weeks: [
    week(
      38,
      "The tents are up. So far it's mostly cuts, sprains and people who've lost their medicines.",
    ),
    week(
      44,
      "The water is still rising upstream. Two villages have been told to get ready to leave.",
    ),
    week(
      52,
      "The district clinic expects to be under water in about two weeks. It has as many beds as you do.",
    ),
    week(70, "The first buses arrive from upstream. The camp's latrines are already overflowing."),
    week(115, "The district clinic has closed, and its patients are on their way to you."),
    week(
      140,
      "Wound infections are up sharply. The head nurse wants every dressing changed twice a day.",
    ),
    week(120, "The river has peaked. Engineers hope to reopen the district clinic in two weeks."),
    week(75, "Families are starting to go home, and the wards are emptying."),
    week(45, "The district clinic has reopened and taken its patients back."),
    week(30, "This is your last week. The team is packing up."),
  ],
  closing_note: "The warning was in week 3's report. With a two-week delay, that was the moment to order for the surge, while the shelves still looked comfortable. The second trap is to keep ordering for the peak after week 7 says that it has passed.",
}

const cholera = Plan {
  brief: Brief {
    title: "Cholera at Tessel Crossing",
    story: "You run the stores of a treatment center beside a border camp of 20,000 people. Fluids are heavy, so they come by barge, and only one shed is cool enough to keep them. A quiet week takes about 20 cartons.",
    supply: Supply { name: "Intravenous fluids", unit: "carton", units: "cartons" },
    depot: Depot { storage_limit: 200, opening_stock: 110, delay: 3 },
    scoring: Scoring {
      starting_points: 1_000,
      per_unit_short: 2,
      per_unit_lost: 1,
      per_week_rewound: 15,
    },
  },
  weeks: [
    week(18, "A rumor says that thousands more people are about to cross. Nobody can confirm it."),
    week(
      22,
      "The rumor came to nothing. One borehole has broken, and some families are using the river.",
    ),
    week(
      26,
      "The laboratory confirms three cases of cholera. In other camps, cases have doubled weekly for a month.",
    ),
    week(50, "There are new cases in four of the camp's six blocks."),
    week(95, "A second ward has been opened. Chlorination starts this week."),
    week(170, "Every cot is taken. A vaccination team has arrived."),
    week(
      185,
      "Admissions are leveling off. The epidemiologist expects them to halve every week or two.",
    ),
    week(110, "The borehole is mended, and most of the camp has been vaccinated."),
    week(60, "The second ward has closed."),
    week(35, "There have been no new cases in three of the blocks."),
    week(25, "The ministry is preparing to take over the center."),
    week(20, "This is your last week before the handover."),
  ],
  closing_note: "An outbreak grows faster than a three-week barge can answer. Last week's use is the wrong guide: order for the week that the delivery will arrive in, and count what's already on the way.",
}
