// A scenario as its instructor writes it. A form shows the message that follows each `where`.

pub const max_quantity = 99_999
pub const min_weeks = 2
pub const max_weeks = 26

// A number of the scenario's units, such as boxes of gloves.
pub type Quantity = Int where 0 <= it <= max_quantity, "Enter a whole number from 0 to 99,999."

pub type StorageLimit = Int where 1 <= it <= max_quantity, "Enter a whole number from 1 to 99,999."
pub type Delay = Int where 0 <= it < max_weeks, "Enter a number of weeks from 0 to 25."
pub type Points = Int where 0 <= it <= 1_000_000, "Enter a whole number from 0 to 1,000,000."

// This can't be 0, or going further back wouldn't cost more.
pub type RewindPrice = Int where 1 <= it <= 1_000_000, "Enter a whole number from 1 to 1,000,000."

pub type Name = Text where not it.is_blank() and it.char_count() <= 80, "Enter up to 80 characters."

pub type UnitName = Text
  where not it.is_blank() and it.char_count() <= 20, "Enter up to 20 characters."

pub type Passage = Text where it.char_count() <= 2_000, "Keep it to 2,000 characters."
pub type FieldReport = Text where it.char_count() <= 400, "Keep it to 400 characters."

// What's being ordered, and the words for one and for several of its unit.
pub data Supply { name: Name, unit: UnitName, units: UnitName }

// The hospital's store. An order that's placed in week 1 arrives in week `1 + delay`.
pub data Depot { storage_limit: StorageLimit, opening_stock: Quantity, delay: Delay }
  where opening_stock <= storage_limit, "The opening stock has to fit within the storage limit."

pub data Scoring {
  starting_points: Points,
  per_unit_short: Points,
  per_unit_lost: Points,
  per_week_rewound: RewindPrice,
}

// All that a trainee is told before they start.
pub data Brief { title: Name, story: Passage, supply: Supply, depot: Depot, scoring: Scoring }

// A trainee reads the report before they order, and only learns the demand afterward.
pub data HiddenWeek { demand: Quantity, report: FieldReport }

// The weeks and the closing note are hidden from trainees until they reach them.
pub data Plan { brief: Brief, weeks: List<HiddenWeek>, closing_note: Passage }
  where min_weeks <= weeks.size <= max_weeks, "A scenario needs 2 to 26 weeks.",
    brief.depot.delay < weeks.size,
    "Shorten the delivery delay or add weeks, so that an order can arrive."

pub fn Plan.demand(self) -> List<Quantity> { @weeks.map(week => week.demand) }

// Gives words such as "1 box" and "1,200 boxes".
pub fn Supply.amount(self, quantity: Int) -> Text {
  "{quantity.with_commas()} {if quantity == 1 { @unit } else { @units }}"
}
