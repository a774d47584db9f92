// How one job's stamps are written.
import ./dates { DateOrder }

pub data Dialect { order: DateOrder }
