// The state of the interface, and what the user can do to it.
import time { YearMonth }

pub data App { start: YearMonth }
