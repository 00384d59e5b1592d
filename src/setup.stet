// How every trial of a race is run and checked.

pub type Retries = Int where 0 <= it <= 10

// `check` is a shell line that takes the place of comparing outputs byte for byte.
pub data Setup {
  command: List<Text>,
  check: Text?,
  check_limit: Duration,
  memory_ceiling: Int?,
  retries: Retries = 0,
}
