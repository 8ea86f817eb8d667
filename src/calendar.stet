// Paydays are dates on the bureau's own calendar, which may be a day away from UTC's.
import settings
import time { Date }
import zone { Zone }

pub fn today(now: Moment) -> Date { settings.Given<Zone>.get().to_local(now).date }
