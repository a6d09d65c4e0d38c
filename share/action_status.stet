// Where an action stands. One that isn't closed is set aside while its station or question is
// retired.

pub table ActionStatus | title: Str {
  open                 | "Open"
  waiting              | "Waiting"
  set_aside            | "Set aside"
  closed               | "Closed"
}
