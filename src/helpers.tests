import ./conflicts
import ./profile_file
import ./state_table { StateTable }

pub fn compiled(text: Str) -> StateTable {
  state_table.compile(conflicts.check(profile_file.parse(text)))
}
