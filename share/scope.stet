// Which senior audits the ranking counts.
import ./levels { Level }

pub table Period | title: Str      | days: Int? {
  month          | "Last 30 days"  | 30
  quarter        | "Last 90 days"  | 90
  year           | "Last 365 days" | 365
  ever           | "All time"      | none
}

// A line or a level that's none stands for all of them.
pub data Scope { period: Period = :quarter, line: Text? = none, level: Level? = none }
