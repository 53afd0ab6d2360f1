// The keys that the tests press, and the ways that they end the program.
import unix { SignalKind }

pub const up = "\x1b[A"
pub const down = "\x1b[B"
pub const right = "\x1b[C"
pub const left = "\x1b[D"

// `exit_code` is as a shell reports it once all is written. The last two give no time for that.
pub table WayOut | key: Str? | signal: SignalKind? | exit_code: Int? {
  q              | "q"       | none                | 0
  control_c      | "\x03"    | none                | 130
  sigterm        | none      | :term               | 143
  sighup         | none      | :hup                | 129
  sigint         | none      | :int                | 130
  sigquit        | none      | :quit               | 131
  sigkill        | none      | :kill               | none
  power_loss     | none      | none                | none
}

pub type Orderly = WayOut where it.exit_code is not none
pub type ByKey = WayOut where it.key is not none
pub type BySignal = WayOut where it.signal is not none and it.exit_code is not none
