// Sunrise and sunset, from NOAA's general solar position formulas. They're good to a few minutes,
// which is less than a tall riverbank takes away.
import json { Json }
import time

const full_turn = 6.283185307179586

// The sun's center is this far from overhead when its upper edge touches the horizon.
const zenith_degrees = 90.833

pub type Degrees = Decimal(4)

// These ranges cover the Amazon basin. They catch a longitude that has lost its minus sign.
pub type Latitude = Degrees where -21 <= it <= 11, "Enter -21 to 11. South is negative."
pub type Longitude = Degrees where -82 <= it <= -42, "Enter -82 to -42. West is negative."

pub data Position is Json { latitude: Latitude, longitude: Longitude }

// The clock that the whole plan is written in. None of these has summer time.
pub table Zone | hours_behind_utc: Int | label: Str {
  western      | 5                     | "UTC−5: Peru, Colombia, Ecuador, Acre"
  central      | 4                     | "UTC−4: Amazonas, Rondônia, Bolivia"
  eastern      | 3                     | "UTC−3: Pará, Amapá"
}

pub Zone is Json

// Both are in minutes after midnight, and are rounded toward the shorter day.
pub data Daylight { sunrise: Int, sunset: Int }

pub fn Daylight.covers(self, minute: Int) -> Bool { @sunrise <= minute <= @sunset }

pub fn daylight(position: Position, date: time.Date, zone: Zone) -> Daylight {
  year_angle = full_turn * F64(date.day_of_year() - 1) / 365.0
  noon_utc = 720.0 - 4.0 * to_float(position.longitude) - sundial_lead(year_angle)
  noon = noon_utc - 60.0 * F64(zone.hours_behind_utc)
  half_day = half_day_minutes(to_float(position.latitude).to_radians(), declination(year_angle))
  Daylight {
    sunrise: (noon - half_day).ceil().to_int_clamped(0, 1440),
    sunset: (noon + half_day).floor().to_int_clamped(0, 1440),
  }
}

fn to_float(degrees: Degrees) -> F64 { F64(degrees.units) / 10_000.0 }

// The equation of time: how many minutes a sundial runs ahead of a clock.
fn sundial_lead(year_angle: F64) -> F64 {
  yearly = 0.001868 * year_angle.cos() - 0.032077 * year_angle.sin()
  twice_yearly = -0.014615 * (2.0 * year_angle).cos() - 0.040849 * (2.0 * year_angle).sin()
  229.18 * (0.000075 + yearly + twice_yearly)
}

// How far north of the equator the sun stands, in radians.
fn declination(year_angle: F64) -> F64 {
  yearly = -0.399912 * year_angle.cos() + 0.070257 * year_angle.sin()
  twice_yearly = -0.006758 * (2.0 * year_angle).cos() + 0.000907 * (2.0 * year_angle).sin()
  thrice_yearly = -0.002697 * (3.0 * year_angle).cos() + 0.00148 * (3.0 * year_angle).sin()
  0.006918 + yearly + twice_yearly + thrice_yearly
}

fn half_day_minutes(latitude: F64, sun: F64) -> F64 {
  height = zenith_degrees.to_radians().cos() / (latitude.cos() * sun.cos())
  4.0 * (height - latitude.tan() * sun.tan()).acos().to_degrees()
}
