// The backup closes five minutes after the team, while a call may still be ringing.
approve "Voicemail"
start { hours { daily 09:00-17:00 { include team } otherwise { fallback "Voicemail" } } }
piece team { ring "Team" { unanswered { include backup } } }
piece backup { hours { daily 09:00-17:05 { fallback "Voicemail" } } }
