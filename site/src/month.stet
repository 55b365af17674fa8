// The months of the year, and the run of them that a lease lasts.
import json { Json }

pub table Month | label: Str  | short_label: Str {
  january       | "January"   | "Jan"
  february      | "February"  | "Feb"
  march         | "March"     | "Mar"
  april         | "April"     | "Apr"
  may           | "May"       | "May"
  june          | "June"      | "Jun"
  july          | "July"      | "Jul"
  august        | "August"    | "Aug"
  september     | "September" | "Sep"
  october       | "October"   | "Oct"
  november      | "November"  | "Nov"
  december      | "December"  | "Dec"
}

// Both months are included.
pub data Term { first: Month, last: Month } where Int(first) <= Int(last)
pub Term is Json

pub const whole_year = Term { first: :january, last: :december }

pub fn Term.has(self, month: Month) -> Bool { Int(@first) <= Int(month) <= Int(@last) }

pub fn Term.length(self) -> Int {
  claim result == Month.all.count(month => @has(month))

  Int(@last) - Int(@first) + 1
}

// As in "September to December", or "May" for a single month.
pub fn Term.label(self) -> Text {
  if @first == @last { @first.label } else { "{@first.label} to {@last.label}" }
}

pub fn Term.short_label(self) -> Text {
  if @first == @last { @first.short_label } else { "{@first.short_label}–{@last.short_label}" }
}

// The words that follow a price.
pub fn Term.period(self) -> Text {
  if self == whole_year { "a year" } else { "for {@label()}" }
}
