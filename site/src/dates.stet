// A starting date is always shown with its weekday, since that's how a school's year is planned.
import locale
import time { Date }

pub fn short_day(day: Date) -> Text {
  "{locale.date(day, :short_weekday)}, {locale.date(day, :month_and_day)}"
}

pub fn long_day(day: Date) -> Text { locale.date(day, :full) }
