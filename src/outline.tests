import ./samples { flow_of }

test "periods that route calls alike share an outline, which shows each piece once" {
  flow = flow_of(`
    approve "Voicemail"
    start {
      say "Hello"
      hours {
        mon-fri 09:00-17:00 { include main }
        otherwise { fallback "Voicemail" }
      }
    }
    piece main {
      menu "Main" {
        press 1, 2 { ring "Team" { unanswered { hangup } } }
        press * { include main }
      }
    }
    `)
  expect lines(flow, flow.periods()).join("\n") == `
    Mon-Thu 17:00-09:00; Fri 17:00 to Mon 09:00
      say "Hello"
      fallback "Voicemail" (approved)

    Mon-Fri 09:00-17:00
      say "Hello"
      include main
      menu "Main"
        press 1, 2:
          ring "Team"
            answered: a person
            unanswered:
              DEAD END at a.flow:11: the line hangs up on the caller
        press *:
          include main (shown above)
        silence:
          DEAD END at a.flow:10: this menu has no silence branch

    `
}
