// The scenario that most tests play. Its figures all differ, so that a mix-up changes the answer.
pub const gloves = Plan {
  brief: Brief {
    title: "Flood",
    story: "The river has burst its banks.",
    supply: Supply { name: "Gloves", unit: "box", units: "boxes" },
    depot: Depot { storage_limit: 100, opening_stock: 50, delay: 1 },
    scoring: Scoring {
      starting_points: 1_000,
      per_unit_short: 5,
      per_unit_lost: 2,
      per_week_rewound: 15,
    },
  },
  weeks: [
    HiddenWeek { demand: 20, report: "All is quiet." },
    HiddenWeek { demand: 35, report: "Buses are on their way." },
    HiddenWeek { demand: 90, report: "The wards are full." },
    HiddenWeek { demand: 45, report: "" },
  ],
  closing_note: "The buses were the warning.",
}

expect gloves.brief.supply.amount(0) == "0 boxes"
expect gloves.brief.supply.amount(1) == "1 box"
expect gloves.brief.supply.amount(1_200) == "1,200 boxes"
