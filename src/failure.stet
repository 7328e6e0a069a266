// Why a run stops early, and the exit code that it then has.
pub table Trouble | exit_code: u8 {
  bad_drawing     | 1
  unreadable      | 2
  same_file       | 2
  unwritable      | 3
}

pub data Failure { trouble: Trouble, message: Text }
