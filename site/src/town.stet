// The town's six stations, from the top of the hill to the bottom.

import json { Json }

pub table Station | label: Str | docks: Int {
  summit          | "Summit"   | 11
  abbey           | "Abbey"    | 11
  college         | "College"  | 12
  market          | "Market"   | 12
  mill            | "Mill"     | 13
  harbor          | "Harbor"   | 16
}

pub Station is Json

// How many stations a trip drops, which is negative if it climbs.
pub fn descent(from: Station, to: Station) -> Int { Int(to) - Int(from) }
