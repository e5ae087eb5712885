// A quilt's days, which end at midnight in its time zone.
import time
import tzdata
import zone { Zone }
import ../share/plans { Plan }

pub fn day_at(plan: Plan, moment: Moment) -> time.Date {
  // Sewing and its rule both call this. The limits are the years 0 and 9999.
  claim if time.min_millis <= moment.ms() <= time.max_millis {
    tzdata.load(plan.time_zone) is some(there)
      and result == time.date(moment + 1s * there.offset_at(moment).seconds)
  }

  zone_of(plan).to_local(moment).date
}

pub fn next_midnight(plan: Plan, now: Moment) -> Moment {
  tomorrow = day_at(plan, now).plus_days(1) else panic("the calendar runs to the year 9999")
  zone_of(plan).start_of_day(tomorrow)
}

fn zone_of(plan: Plan) -> Zone {
  tzdata.load(plan.time_zone) else panic("a quilt is only started in a zone that exists")
}
