// A call just before 17:00 rings the day team and then the evening team, which takes too long.
approve "Voicemail"
max-wait 3m
start { hours { daily 09:00-17:00 { include day } otherwise { include late } } }
piece day { ring "Day" 2m { unanswered { include late } } }
piece late { hours { daily 17:00-22:00 { include evening } otherwise { fallback "Voicemail" } } }
piece evening { ring "Evening" 1m30s { unanswered { fallback "Voicemail" } } }
