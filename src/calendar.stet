// Says what day it is in the administrator's time zone.
import settings
import time { Date }
import tzdata
import zone { Zone }

pub fn zone_from_settings() -> Zone {
  named = settings.parsed("TIME_ZONE", tzdata.load, "an IANA name, such as America/Los_Angeles")
  named else Zone.new_utc()
}

pub fn today() -> Date { settings.Given<Zone>.get().to_local(Clock.now()).date }
