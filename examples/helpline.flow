// This routing has two faults for the checker to find.
start {
  say "You've reached the helpline."
  hours {
    mon-fri 09:00-17:00 { include main-menu }
    fri, sat 22:00-02:00 { ring "Night shift" }
    otherwise { include closed }
  }
}

piece main-menu {
  menu "To talk, press 1 or stay on the line. For advice, press 2." {
    press 1 { include listeners }
    press 2 {
      menu "For housing, press 1. To go back, press star." {
        press 1 { ring "Housing team" { unanswered { hangup } } }
        press * { include main-menu }
        silence { include listeners }
      }
    }
    silence { include listeners }
  }
}
