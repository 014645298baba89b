// Why a render was given up.

pub table Kind | exit_code: u8 {
  broken       | 1  // a filter failed, or the system refused something
  mistake      | 2  // in the patch or on the command line
  starved      | 3
  runaway      | 4
}

pub data Failure { kind: Kind, message: Text }

pub fn broken(message: Str) -> Failure { Failure { kind: :broken, message } }
pub fn mistake(message: Str) -> Failure { Failure { kind: :mistake, message } }
pub fn interrupted() -> Failure { broken("interrupted") }
