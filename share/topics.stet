// What a question can be about. The example is offered to whoever is writing one.

pub table Topic | label: Str     | example: Str {
  swell         | "Swell"        | "Is the northerly swell getting in? We'd like a quiet night."
  moorings      | "Moorings"     | "What state are the moorings in, and what did you pay?"
  holding       | "Holding"      | "Where did you find sand, and how deep was it?"
  water         | "Water & fuel" | "Where can we fill the tanks?"
  ashore        | "Ashore"       | "Where do you leave the dinghy, and is there anywhere to buy bread?"
  clearance     | "Customs"      | "What hours is customs keeping?"
  other         | "Other"        | "What would you like to know?"
}
