// The kinds of explanation that an engineer chooses from.
pub table Reason  | label: Str {
  duplicates      | "Duplicates removed"
  invalid_traffic | "Invalid traffic filtered"
  no_bid          | "No bid or no fill"
  timeouts        | "Timed out"
  day_boundary    | "Crossed midnight"
  retries         | "Retried or replayed"
  logging         | "Logging fault"
  outage          | "Outage"
  other           | "Other"
}
